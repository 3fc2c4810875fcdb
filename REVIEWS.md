# Reviews
The ticket "A varied stock takes minutes and gigabytes" mended the bugs in the two reviews of 2027-01-07, and settled their questions as the package behaves.

## 2027-01-07, at 7dd2ac8
I found one bug, of speed and memory, and no wrong answer.

### Bug: `place` takes over a minute and a half, and 7.5 GB, for 20,000 varied items
**Input.** There are 40 tags, t0 to t39, with no parents. The outcomes are caution and separate. There are 20 symmetric rules: t0 with t1 is separate, and t2 with t3, t4 with t5 and so on are caution. Each item and each member has five different tags, drawn at random. Place 20,000 items of size 1, in lots of four, at "separate". There are 1,000 groups, each with 20 members and room 100, and 1,000 new ones of room 100 are allowed.

**Right answer.** A plan within a few seconds, which is what the ticket "Keep a lot together" asks for 20,000 items among 1,000 groups. The job is small: only one rule is severe enough to keep anything apart, and with the other 19 left out, `place` returns the very same plan in 12 ms, in under 30 MB.

**What it did.** It returned that plan after 97 to 108 s, and peaked at 7.5 GB. It's as slow with no labels. Other inputs show it too:

| Input | Time | Memory |
|-|-|-|
| 20,000 items with three of 60 tags each, 30 rules, 1,000 groups of 20 such members | 35 s | 3.5 GB |
| 20,000 items with a tag of their own each, 10,000 rules that pair them off, 1,000 empty groups | 26 s | 4.0 GB |
| `clashes` of the first delivery above, at "separate" (0.2 s without the caution rules) | 46 s | 0.6 GB |

The earlier ticket, "Place a whole delivery", asked for that speed with 500 kinds, and README.md says that the rules are asked for each pair of kinds. With 500 kinds, I measured 40 to 85 ms, for no lots, one, 5,000 and 20,000. I count it as a bug because 40 tags and 20 rules are enough to cause it.

### For the owner to decide
These follow the tickets or README.md, but could hurt a user.
- **Labels can leave over an item that would have been placed.** Two groups have rooms 9 and 1, and nothing clashes. Sizes 3, 1, 3, 3 are all placed. Make the first two a lot, and the last item is left over. README.md warns only that lots may open more groups. Should it warn of this too?
- **A `lots` list of the wrong length ends the program,** with "The call doesn't meet the function's `require` clause", where a wrong name is a `Problem` that can be caught. This bears on the open question in NOTES.md, since a label on the item couldn't get out of step.
- **Left-over items take a lot of memory.** 20,000 acids and 1,000 groups that each hold a base give 20 million obstacles, in 1.7 s and 1.6 GB. There's no way to ask for the plan without them.
- **A program that says `must not panic` can't be released with the package,** as README.md says.

An exception for vinegar still lets [vinegar, nitric] share a group with [base]. The owner has already settled that.

### What I tried
I called the package from a separate project that had added it with `stet add`.
- I compared every call with a model that I wrote in Python, on 20,000 random definitions and deliveries, and found no difference. They had about 16,000 whole lots, 21,000 split ones and 67,000 obstacles, many ties, empty lists, amounts of zero and of the largest Int, and odd names and labels (empty, with a NUL or a newline, or differing only in case or Unicode form). The comparison included what's only tested: where single items go, and the order of reasons and of `lifted_by`.
- Unknown names, repeated names and cycles each gave the right `Problem`.
- A chain of 200,000 tags, a cycle as long, 2,000 stacked diamonds, and a million equal items in one lot each took under a second. Items that each need a new group took 0.3 s for 20,000, and 32 s for 200,000.
- README.md's three examples print what it says, and are proved under `must only panic explicitly`.

## 2027-01-07, a second look, at 1941158
I found three bugs, all of speed or memory, and no wrong answer. The bug above is still open.

### Bug: `matrix` and `clashes` take over four minutes when 50,000 products each have an exception
**Input.** The tags are acid, base and metal, and p0 to p49999 under acid. The only rule is heat (acid, base, separate, symmetric), and it's excepted for each product with base, as a list of approved products would be. The items are [p0] to [p49999], then [base] and [acid]. Ask for their `matrix`, or their `clashes` at "separate".

**Right answer.** Three classes, and one clash, within seconds. Merging items that behave alike is the spec's own job, and the ticket about vinegar says that "a rule with many exceptions stays quick". If the products share an "approved" tag with one exception, the verdicts are the same, and each call takes 10 ms.

**What it did.** It gave those answers, but `matrix` took 337 s and `clashes` 254 s, run side by side. Run alone, I stopped them at 200 s and 280 s. With 20,000 products each takes 21 s, and with 10,000, 4 to 5 s.

README.md does say that the time grows with the square of the number of different items. I count it as a bug because it also offers "any number of exceptions", and its only figure for a matrix is a second for 100,000 items.

### Bug: placing one item beside a large stock takes gigabytes
**Input.** Use that definition, with 200,000 products. Each is an existing member, in groups of 20 with room 5. Place a single [base] of size 1 at "separate", with no new groups.

**Right answer.** It goes to group 0, in memory that's in proportion to the stock. `joinable_groups` checks the same item against all of those groups in 0.1 s and 90 MB.

**What it did.** It placed the item, but twice the stock takes four times the memory, and README.md gives no warning of that:

| Products | 50,000 | 100,000 | 200,000 | 400,000 |
|-|-|-|-|-|
| Peak memory | 0.18 GB | 0.66 GB | 2.5 GB | 9.8 GB |

With the "approved" tag, 400,000 take 0.13 GB. Two other inputs use far more memory than they should:
- The matrix in the first bug had reached 177 MB when I stopped it. README.md's eight bytes for each pair of a class and a different item come to 1.2 MB.
- The order in which tags are declared matters, with no exceptions at all. Take a million products, each under three of 60 hazard tags, and 30 rules that pair the hazards off, one of them separate. Place 20,000 items of 500 products among 1,000 groups of 20 different ones. The program peaks at 0.3 GB if the hazards are declared before the products, and at 2.0 GB if they're declared after.

### Bug: `place` takes 10 to 20 s at the ticket's own size, with 500 kinds
**Input.** There are 500 tags in a tree, where the parent of t(i) is t((i - 1) / 4). There are 2,038 symmetric rules on random pairs of tags, of which 44 are separate and the rest caution. The delivery is 20,000 items of size 1, of 500 kinds that each have three random tags. There are 1,000 groups with room 100 and 20 members, and each member has three random tags of its own. Place it at "separate", with 100,000 new groups of room 100 allowed.

**Right answer.** A plan in "a few seconds at most", which the ticket "Place a whole delivery" asks for "20,000 items of 500 kinds among 1,000 groups of 20 members". With just the 44 severe rules, `place` returns the very same plan in 61 ms.

**What it did.** It took 11 s, or 15 s in lots of four, or 17 to 21 s with five tags to an item. A flat chart of 68 tags and 1,136 rules, with five tags to an item, took 10 to 12 s. If the members too are of the delivery's 500 kinds, it takes about half a second. So keeping a delivery to 500 kinds isn't enough to avoid the slowness that the first review found.

### For the owner to decide
- **An importer can't print or save an answer whole.** `"{verdict}"` doesn't compile in a project that has added the package, and nor does a `Reason`, `Clash`, `Placement`, `Plan` or `Definition`. A `Definition`, `Verdict` or `Plan` can't be written as JSON, nor a `Definition` read from it. A program that keeps its rules in a file has to copy them through types of its own. Should the package offer these?
- **A negative room ends the program,** as README.md says, with only "The value doesn't meet its type's `where` clause". One overfull shelf is enough, if its room is worked out as capacity less contents.

### What I tried
I called the package from a separate project that had added it with `stet add`.
- On 2,000 random definitions of 60 to 200 tags, with up to 300 rules and 900 exceptions crowded on a few tags and rules, I changed one thing and compared the answers. Shuffling the tags, rules and exceptions, repeating an item's tags, renaming lots and scaling every amount changed no verdict, class or placement. Lots of one and empty labels gave the plan for no labels, and `explain` agreed with `resolve`.
- For each of those, I placed three deliveries in a row, each onto the shelves that the last one left. No clash was added, and neither `joinable_groups` nor a second `place` found a home for any of 420,000 left-over items.
- 64 tasks that shared one rule set got the same plans as calls made in turn.
- These each took about two seconds or less: 500,000 rules with as many exceptions, a tag with 100,000 parents, a million items of 2,000 kinds, and `joinable_groups` over 400,000 members.
- The demo's output is right. README.md's times for the test catalogs are within a factor of two of mine. A `Problem` whose name has a newline or a control code is escaped in the log.
