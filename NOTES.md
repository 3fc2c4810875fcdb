# Notes

## Open questions about the spec
None.

## Rules that must always hold
1. An item has every one of its tags and their ancestors.
2. Swapping the two items swaps their roles and changes nothing else.
3. The most severe rule that applies wins, unless an exception lifts it. An exception lifts only the rule that it names, and only the way round that it fits, but it covers the whole item. A symmetric rule with the very same tag on both sides has only one way round.
4. The compact matrix gives the same answer as the rules for every pair, and items share a class just when they behave alike with the matrix's own items.
5. A group's clashes are all listed, each once, and nothing else is.
6. A newcomer is offered every group where it clashes with nobody, even one that already has a clash, and no other.
7. An unknown name, a name that's declared twice and a tag that's its own ancestor are refused, so a misspelling never makes a pair look safe. Every other definition is accepted, and every question about its names gets an answer.
8. A plan adds no clash to any group, and puts no more in a group than it has room for.
9. Each delivered item is placed once or left over, and is left over only if no group of the finished plan, and no new one that's still allowed, could take it. Each member that's named as in its way is in that group, and has that verdict with it.
10. A lot ends up whole in one group if, at its first turn, some group or an allowed new one could take all of it.
11. Rules that are too mild to count as a clash add little to the time or memory for a plan or a list of clashes, and the order in which tags are declared makes little difference to any call's.

## Other rules
- A name can be empty, and a tag, an outcome and a rule can share one.
- A tag may be declared before or after its parents, and repeating one on an item changes nothing.
- An item with no tags is allowed, and no rule applies to it.
- In a group, an item isn't paired with itself, but two equal items are a pair.
- `between(i, i)` is what happens when an item meets another just like it, and it counts when classes are merged.
- Equally severe reasons are in the rules' order. If a rule fits both ways, the way in which the first item has its first tag comes first, so swapping the items also swaps those two reasons.
- If a definition has several problems, its tags are blamed first, then its outcomes, its rules and its exceptions. An exception's tags are blamed before the rule that it names.
- If `place` or `joinable_groups` is given several unknown names, it blames the outcome first, then the delivery's or the newcomer's, and then the existing groups'.
- An importer can't print a verdict, a plan or a definition whole, or read or write one as JSON. It uses their fields.
