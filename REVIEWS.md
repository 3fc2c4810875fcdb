# Reviews

## 2027-01-07, at 7dd2ac8
I found one bug, of speed and memory, and no wrong answer.

### Bug: `place` takes over a minute and a half, and 7.5 GB, for 20,000 varied items
**Input.** There are 40 tags, t0 to t39, with no parents. The outcomes are caution and separate. There are 20 symmetric rules: t0 with t1 is separate, and t2 with t3, t4 with t5 and so on are caution. Each item and each member has five different tags, drawn at random. Place 20,000 items of size 1, in lots of four, at "separate". There are 1,000 groups, each with 20 members and room 100, and 1,000 new ones of room 100 are allowed.

**Right answer.** A plan within a few seconds, which is what the ticket "Keep a lot together" asks for 20,000 items among 1,000 groups. The job is small: only one rule is severe enough to keep anything apart, and with the other 19 left out, `place` returns the very same plan in 12 ms, in under 30 MB.

**What it did.** It returned that plan after 97 to 108 s, and peaked at 7.5 GB. It's as slow with no labels. Other inputs show it too:

| Input | Time | Memory |
|-|-|-|
| 20,000 items with three of 60 tags each, 30 rules, 1,000 groups of 20 such members | 35 s | 3.5 GB |
| 20,000 items with a tag of their own each, 10,000 rules that pair them off, 1,000 empty groups | 26 s | 4.0 GB |
| `clashes` of the first delivery above, at "separate" (0.2 s without the caution rules) | 46 s | 0.6 GB |

The earlier ticket, "Place a whole delivery", asked for that speed with 500 kinds, and README.md says that the rules are asked for each pair of kinds. With 500 kinds, I measured 40 to 85 ms, for no lots, one, 5,000 and 20,000. I count it as a bug because 40 tags and 20 rules are enough to cause it.

### For the owner to decide
These follow the tickets or README.md, but could hurt a user.
- **Labels can leave over an item that would have been placed.** Two groups have rooms 9 and 1, and nothing clashes. Sizes 3, 1, 3, 3 are all placed. Make the first two a lot, and the last item is left over. README.md warns only that lots may open more groups. Should it warn of this too?
- **A `lots` list of the wrong length ends the program,** with "The call doesn't meet the function's `require` clause", where a wrong name is a `Problem` that can be caught. This bears on the open question in NOTES.md, since a label on the item couldn't get out of step.
- **Left-over items take a lot of memory.** 20,000 acids and 1,000 groups that each hold a base give 20 million obstacles, in 1.7 s and 1.6 GB. There's no way to ask for the plan without them.
- **A program that says `must not panic` can't be released with the package,** as README.md says.

An exception for vinegar still lets [vinegar, nitric] share a group with [base]. The owner has already settled that.

### What I tried
I called the package from a separate project that had added it with `stet add`.
- I compared every call with a model that I wrote in Python, on 20,000 random definitions and deliveries, and found no difference. They had about 16,000 whole lots, 21,000 split ones and 67,000 obstacles, many ties, empty lists, amounts of zero and of the largest Int, and odd names and labels (empty, with a NUL or a newline, or differing only in case or Unicode form). The comparison included what's only tested: where single items go, and the order of reasons and of `lifted_by`.
- Unknown names, repeated names and cycles each gave the right `Problem`.
- A chain of 200,000 tags, a cycle as long, 2,000 stacked diamonds, and a million equal items in one lot each took under a second. Items that each need a new group took 0.3 s for 20,000, and 32 s for 200,000.
- README.md's three examples print what it says, and are proved under `must only panic explicitly`.
