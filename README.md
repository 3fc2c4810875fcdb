# interactions

This Stet package decides what happens when two tagged things meet, such as stored goods, game objects or plugins. You give it a hierarchy of tags, outcomes ranked by severity, rules for pairs of tags, and exceptions. It then says what any two items do to each other, finds the pairs in a group that must be kept apart, and plans where a delivery can safely go.

It's proved that the answers follow your rules, that no clash is missed, and that a plan adds no clash and overfills no group. Which of the safe groups a single item gets, what a refusal says, and the speed are only tested. [What's proved](#whats-proved) has the details.

## Getting started
In an empty folder, create a program and add the package to it. `stet add` takes a while the first time, since it proves parts of the package again. Expect one to two minutes.

```sh
stet new . tool empty
stet add PATH_TO_THIS_FOLDER local/interactions
```

Replace src/main.stet with this:

```stet
import local/interactions { Definition, Exception, Rule, RuleSet, Tag }

fn main() {
  rules = RuleSet.new(Definition {
    outcomes: ["caution", "separate"],  // The mildest comes first.
    tags: [
      Tag { name: "acid" },
      Tag { name: "vinegar", parents: ["acid"] },
      Tag { name: "base" },
      Tag { name: "metal" },
    ],
    rules: [
      Rule { name: "heat", first: "acid", second: "base", outcome: "separate" },
      Rule { name: "rust", first: "acid", second: "metal", outcome: "caution", direction: :one_way },
    ],
    exceptions: [Exception { rule: "heat", first: "vinegar", second: "base" }],
  })

  // An item is the list of its tags.
  if rules.resolve(["metal"], ["vinegar"]) is some(verdict) {
    Console.print("{verdict.outcome}, {verdict.actor.name} acts")  // caution, second acts
  }

  for clash in rules.clashes([["acid"], ["vinegar"], ["base"]], "separate") {
    Console.print("keep {clash.first} from {clash.second}")  // keep 0 from 2
  }

  shelves: List<List<List<Text>>> = [[["metal"]], [["base"], ["metal"]], [["base"]]]
  Console.print("{rules.joinable_groups(["vinegar"], shelves, "caution")}")  // [2]

  matrix = rules.matrix([["acid"], ["metal"], ["vinegar"]])
  Console.print("{matrix.members()}")  // [[0, 2], [1]]
}
```

Then run it:

```sh
stet run
```
```text
caution, second acts
keep 0 from 2
[2]
[[0, 2], [1]]
```

The vinegar rusts the metal, because it's an acid. The acid has to be kept from the base, but the vinegar has an exception. Of the three shelves, the vinegar can only join number 2, which has no metal. With no base around, the acid and the vinegar behave alike, so they share a class of the matrix.

demo/main.stet is a longer example. In this package's folder, build it with `stet build demo/main.stet -o tmp/demo`, and run `tmp/demo`.

## Before you rely on it
- **Write an exception's tags in the rule's order,** even if the rule is symmetric. One that's written backwards is accepted, and doesn't lift what you meant it to.
- **An exception covers the whole item.** One for vinegar also lets off a kit of vinegar and nitric acid, so list such a kit as several items. See [Writing an exception](#writing-an-exception).
- **A narrower rule doesn't beat a broader one.** The most severe rule wins, unless an exception lifts it.
- **A group that you're offered may already have a clash.** `joinable_groups` and `place` only avoid adding one. Use `clashes` to check what's there.
- **A plan may not be the best one.** Another may need fewer groups, or leave less over. [Keeping lots together](#keeping-a-lot-together) can make both worse.
- **Some costs grow with the square of the input.** Tens of thousands of items that all differ can take seconds and gigabytes. See [Speed](#speed).
- **A wrong name is a `Problem` that you can catch, but these mistakes cause a panic:**
  - You give a matrix a position or a class that's out of range.
  - A size, a room or `at_most` is negative. Give an overfull group a room of 0.
  - `lots` isn't empty, and doesn't have one label for each delivered item.
  - You ask for a matrix under more than 1,431,655,765 outcomes, which is what fits in its four bytes for a pair.
- **A program that says `must not panic` is refused,** since stet doesn't apply this package's claims there. One that says `must only panic explicitly` can make every call.

## Calls
| Call | What it returns |
|-|-|
| `RuleSet.new(definition)` | A checked rule set. It refuses an unknown or repeated name, and a tag that's its own ancestor. |
| `rules.resolve(a, b)` | The pair's `Verdict`, or none if no rule stands. It has the `outcome`, its `severity` (0 is the mildest), and the `actor`: `:first`, `:second` or `:both`. |
| `rules.explain(a, b)` | Each rule that applies, most severe first, with the tag that each item stands for and any exceptions that lift it that way round. |
| `rules.clashes(group, at_least)` | Each pair of positions whose outcome is `at_least` or worse, with its verdict, in order. |
| `rules.joinable_groups(newcomer, groups, at_least)` | The positions of the groups where the newcomer would clash with nobody. It doesn't look for clashes that a group already has. |
| `rules.place(delivery, groups, new_groups, at_least, lots)` | A `Plan` for a whole delivery: each item's group or what's in its way, and the room left in each group. `lots` labels the items to keep together, and can be left out. |
| `rules.matrix(items)` | A `Matrix`, in which items that get the same verdict with every item in the list share a class. |
| `matrix.between(i, j)`, `matrix.between_classes(c, d)` | A verdict, in constant time. A position that's out of range panics. |
| `matrix.class_of(i)`, `members()`, `class_count()`, `item_count()` | Which items are in which class. |

Each call that takes names fails with a `Problem` if one isn't in the definition. Names have to match exactly.

## How a pair is decided
1. An item has its own tags and all their ancestors. A tag can have several parents.
2. A rule applies if one item has its first tag and the other has its second. Under a symmetric rule (the default) both items act. Under a one-way rule, the one with the first tag does.
3. An exception lifts the one rule that it names, and only the way round that it fits. Its first tag goes with the item that has the rule's first tag, and its second with the item that has the rule's second.
4. If a rule fits a pair both ways round, each way is judged by itself, and the rule stands if either is left. Under a symmetric rule that stands, both items still act.
5. The most severe rule that's left wins. If several tie, an item acts if it does under any of them. It doesn't matter which rule is listed first, and a narrower rule doesn't beat a broader one: to be milder in one case, add an exception and a milder rule.

## Writing an exception
**The order of its tags matters,** even for a symmetric rule. Write them in the rule's order. An exception that's written backwards is accepted, and isn't turned round. Say that "heat" has `first: "acid", second: "base"`, and that vinegar and nitric are acids:

| Exception (first, second) | Items, in either order | Verdict |
|-|-|-|
| vinegar, base | [vinegar] with [base] | none |
| base, vinegar | [vinegar] with [base] | separate, since the exception is backwards |
| vinegar, base | [vinegar, base] with [nitric, base] | separate, since the nitric acid meets a base too |
| sealed, food | [acid, sealed] with [base, food] | none |
| sealed, food | [acid, food] with [base, sealed] | separate, since it isn't the acid that's sealed |

A symmetric rule with the very same tag on both sides, such as plugin with plugin, has only one way round. Its exceptions lift it in either order.

**An exception covers the whole item.** Tags can't tell whether [vinegar, nitric] is two substances or one that's described twice. So the exception for vinegar with base lets that item stand beside [base], and does the same for a tag that has both vinegar and nitric as parents. List a kit of several substances as several items.

## Placing a delivery
`joinable_groups` knows only one newcomer, so it would offer an acid and a base the same shelf. `place` plans them together. With no existing groups, it splits a stock from scratch. This example uses the rules above:

```stet
import local/interactions { DeliveredItem, Group, NewGroups, RuleSet }

fn unload(rules: RuleSet) {
  delivery = [
    DeliveredItem { tags: ["acid"], size: 3 },
    DeliveredItem { tags: ["base"], size: 2 },
    DeliveredItem { tags: ["acid"], size: 4 },
  ]
  shelves = [Group { members: [["metal"]], room: 10 }]  // The room that it has left.
  plan = rules.place(delivery, shelves, NewGroups { at_most: 1, room: 5 }, "caution")

  for item, placement in plan.placements {
    match placement {
      :in_group(group) => Console.print("item {item} goes to group {group}")
      :left_over(obstacles) => {
        Console.print("item {item} is left over")
        for obstacle in obstacles {
          Console.print("  group {obstacle.group}: {obstacle.member}, {obstacle.verdict.outcome}")
        }
      }
    }
  }

  Console.print("room left: {plan.rooms_left}")
}
```
```text
item 0 is left over
  group 0: delivered(1), separate
item 1 goes to group 0
item 2 goes to group 1
room left: [8, 1]
```

Sizes, rooms and `at_most` are of the type `Amount`, which is any Int from zero up.
1. The items that clash with the most others in the delivery go first, then the larger, and then the earlier. Equal items count one by one.
2. Each goes to the lowest-numbered group that has room for it and where it clashes with nobody, counting the items placed before it. An exact fit is allowed. An item of size zero needs no room, but still clashes.
3. If there's no such group, it opens a new one, if one is still allowed and the item fits in it. New groups are numbered on from the existing ones.
4. Otherwise it's left over, and the others are still placed.

Existing members never move, and a clash that a group already has doesn't bar it. No choice is ever taken back, so **a cleverer plan may need fewer groups, or leave less over.**

A left-over item has an `Obstacle` for each group of the finished plan that has room for it, in order, so an empty list means that none has. Each names the member with which the item clashes most severely, and their verdict, with the item as the first of the pair. The member is `:existing(position in its group)` or `:delivered(position in the delivery)`. In a tie, an existing member comes first, and then the lower position.

## Keeping a lot together
To keep the cartons of one batch or the goods of one order in one group, give `place` a label for each item, in the delivery's order. Items with the very same label are one lot, wherever they stand. A label is any text, and isn't declared anywhere. Give `""` for an item that's in no lot.

```stet
import local/interactions { DeliveredItem, Group, NewGroups, RuleSet }

fn unload_order(rules: RuleSet) {
  delivery = [
    DeliveredItem { tags: ["metal"], size: 3 },
    DeliveredItem { tags: ["metal"], size: 1 },
    DeliveredItem { tags: ["base"], size: 3 },
  ]
  shelves = [Group { members: [], room: 4 }, Group { members: [], room: 4 }]
  spare = NewGroups { at_most: 1, room: 6 }

  apart = rules.place(delivery, shelves, spare, "caution")
  Console.print("{apart.rooms_left}")  // [0, 1], since the items go to groups 0, 0 and 1

  together = rules.place(delivery, shelves, spare, "caution", lots: ["order 7", "", "order 7"])
  Console.print("{together.rooms_left}")  // [3, 4, 0], since they go to groups 2, 0 and 2
}
```

Labels don't change the order of the items' turns.
1. When the first of a lot's items has its turn, the whole lot goes to the lowest-numbered group that has room for the sum of its sizes, and where none of it clashes with anyone. An exact fit is allowed.
2. If there's no such group, the lot opens a new one, if one is still allowed and can take it. It does so even if its items would have fitted separately, so **keeping lots together may open more groups.**
3. Otherwise the lot isn't kept together, which isn't a failure. Each of its items is placed or left over at its own turn, as if it had no label. That's always so for a lot in which two items clash with each other.

**Lots may also leave more over,** even items that are in no lot. Say that two groups have rooms 9 and 1, and no new one is allowed. Items of sizes 3, 1, 3 and 3 are all placed. But if the first two are a lot, both go to the larger group, and the last item is left over.

## What's proved
The proofs cover each step from the definition and items that you give to the answers that you get. meaning.stet states what a definition means, and plan_meaning.stet what a plan has to be. They call none of the package's code.
- `RuleSet.new` accepts a definition just when no name is declared twice or used without being declared, and no tag is its own ancestor. The other calls that take names fail just when one is unknown.
- An item counts as having its own tags and all their ancestors, and no others.
- `resolve` gives the outcome of the most severe rule that applies and isn't lifted, or none if there's no such rule. Its actors are just the items that act at that severity.
- If a rule fits a pair one way round, and none of its exceptions fits that way, the pair gets that rule's outcome or a worse one.
- Swapping the two items swaps their roles in the verdict and changes nothing else in it.
- `explain` lists each way round that a rule fits, once and most severe first, with just the exceptions that lift that way. It lists nothing else.
- `matrix.between` gives the same verdict as `resolve` for every pair, and `between_classes` agrees with it.
- Two items share a class just when they get the same verdict with every item in the list. Classes are numbered in the order of their first items, and `members` lists just each class's items, in order.
- `clashes` lists every pair at or above the limit, once and in order, with the verdict that `resolve` gives, and no other pair.
- `joinable_groups` offers a group just when no rule at or above the limit stands between the newcomer and any member, in either direction. It lists each once, in order.
- `place` puts no item with an existing member or another item that it clashes with. What it puts in a group fits in the room that the group had, and the room left is just the difference.
- Each delivered item is in one of the plan's groups, or is left over. It's left over only if no group of the finished plan could take it, and nor could a new one that's still allowed. No more groups are opened than are allowed, and none of them is empty.
- If any group can take all of a lot when the first of its items has its turn, the lot ends up whole in the lowest-numbered such group. A new group counts, if one is still allowed.
- A left-over item has an obstacle for just the groups that have room for it, in order. The member that's named is in that group, clashes with the item, and has that verdict with it. Nobody there clashes with it more severely, and a tie is settled as described above.
- Each of these calls ends without a panic, unless it's given one of the arguments that "Before you rely on it" says will cause one. The proofs don't cover running out of memory, or how long a call takes.

## What's only tested
- In `place`, an item that has no label, or whose lot isn't kept together, waits for its turn, with the awkward items first. It takes the lowest-numbered group that it can, and opens a group only when no other will do. So it's also only tested that a delivery with no labels gets just the plan that "Placing a delivery" describes.
- A `Problem` blames the right name or cycle, and has the right text.
- `explain` gives equally severe reasons in the rules' order, and `lifted_by` keeps the definition's order and its repeats.
- The demo and a large catalog work (test/large.stet), and rules and exceptions don't slow the pairs that they don't fit (test/broad_tags.stet).
- Large deliveries are placed quickly (test/large_delivery.stet). Varied stocks take little time and memory, and mild rules and the order of the tags add little to either (test/costs.sh).

The tests also compare the answers with a separate, plain model of the spec, on random definitions that are valid and on damaged ones, and on random deliveries with and without lots. That's the check that meaning.stet and plan_meaning.stet say what was meant.

## Speed
| Call | Input | Takes about |
|-|-|-|
| `resolve` | 50,000 tags, 2,000 rules and 2,000 exceptions | 3 µs |
| `matrix` | 100,000 items in 2,000 classes, under those rules | 0.1 s, and then 50 ns for a lookup |
| `matrix`, `clashes` | 50,000 products that each have an exception | 50 ms |
| `clashes` | 20,000 items with 6.6 million clashes | 0.3 s and 0.5 GB |
| `place` | 20,000 items of 500 kinds among 1,000 groups of 20 members, in lots or not | 30 ms |
| `place` | The same, but each item and member has a different five of 40 tags, under 20 rules that all count | 0.7 s and 150 MB |
| `place` | One item beside 200,000 products that each have an exception | 0.1 s and 130 MB |

The time for one pair grows with the two items' tags and ancestors, and with the rules that apply to them. Any number of other rules can share a broad tag with them, and a rule can have any number of exceptions. Only `explain` looks through them all. Rules that are milder than `at_least` add little to a call, and the order in which tags are declared makes little difference.

**Some costs grow with the square of the input.** Here items are of one *kind* if they have the same tags, counting only those that rules and their exceptions mention. In a call with `at_least`, only the rules that are that severe count.
- **Pairs of kinds.** `matrix`, `clashes` and `place` compare each kind with all the others, but 64 at a time for each rule that fits it. If 100,000 acids and as many bases each have an exception, their matrix or clashes take about 3 s. It's as slow as a pair at a time if each kind comes under thousands of rules, as when every product has a rule of its own against a tag that they all have. Then 3,000 kinds take about a second, or three if each rule has its own outcome.
- **Kinds that clash, in `place`.** It keeps up to a bit for each pair of a delivered kind and any kind, and counts the delivered kinds that clash one by one. With five times the items and members of the 40-tag plan above, it takes 15 s and 2.3 GB.
- **Items times groups.** In `place`, each item or lot may try every group, and each group keeps up to a bit for each delivered kind. 20,000 items that each need a group of their own take 0.4 s. New groups cost nothing until they're opened.
- **Left-over items.** Each kind that's left over is compared with every member of each group that has room for it. A plan keeps about 80 bytes for each obstacle. If 20,000 items of 500 kinds have all 1,000 groups in their way, it takes 1 to 2 s and 1.6 GB. If nearly all the items and members differ, it takes 10 s and 3.4 GB.
- **Clashes.** `clashes` needs 70 to 100 bytes for each pair that it lists.
- **Classes.** A matrix keeps four bytes for each pair of classes. Making it takes a step and about eight bytes for each pair of a class and a kind, so 20,000 classes take 6 s and over 3 GB.

## Working on the package
Start at interactions.stet, which has the public calls and their claims. The other modules are private:

| Job | Modules |
|-|-|
| The types that callers see | definition, verdict, matrix, plans |
| Checking a definition, and numbering its names | names, hierarchy, cycles, numbering |
| Keeping the numbered rules and items | rulings, rulebook, exception_index, profiles |
| Deciding and explaining one pair | pairs, reasons |
| Deciding one item against many | crowd, crowd_index, ways, holders, rows, subsets |
| Sorting items into kinds | kinds, and roster for a list or stock for a plan |
| Classes, clashes and joinable groups | classes, groups |
| Plans | placing, obstacles |
| The terms that claims use | meaning, plan_meaning, rule_meaning, with lemmas in proofs/ |

To check a change, run `stet prove --thorough` and `stet test --thorough --scripts`. A proof that passes here can still fail in a project that has added the package. test/added_package.sh checks most of that with the usual tests. After changing a proof, check all of it with an empty cache, by running `STET_CACHE=$(mktemp -d) slow/added_package.sh`.
