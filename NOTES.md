# Notes

## Open questions about the spec
None.

## Rules that must always hold
1. Swapping the two items swaps their roles and changes nothing else.
2. The most severe rule that applies wins, unless an exception names it. An exception lifts no other rule.
3. The compact matrix gives the same answer as the rules for every pair, and items share a class just when they behave alike with the matrix's own items.
4. A group's clashes are all listed, each once, and nothing else is.
5. A newcomer is offered every group where it clashes with nobody, even one that already has a clash, and no other.
6. A misspelled name is refused. It never makes a pair look safe.
7. An item has every one of its tags and their ancestors, and a tag that's its own ancestor is refused.
8. A valid definition is accepted, and every question about its names gets an answer.
9. An exception never hides a way round of a rule that it doesn't fit. A symmetric rule with the very same tag on both sides has only one way round.
10. An exception covers the whole item, whichever of its tags or their parents bring it under the rule.
11. A plan adds no clash to any group, and puts no more in a group than it has room for.
12. Each delivered item is placed once or left over, and is left over only if no group of the finished plan, and no new one that's still allowed, could take it.
13. Each member that's named as in the way is in that group, and has that verdict with the item.
14. A lot ends up whole in one group if, at its first turn, some group or an allowed new one could take all of it.
15. A delivery with no labels gets just the plan that placing its items one by one gives.
16. Rules that are too mild to count as a clash add little to the time or memory for a plan or a list of clashes.
17. The order in which tags are declared makes little difference to time or memory.
18. Many small calls on one large rule set stay quick.

## Other rules
- A tag may be declared before or after its parents, and repeating one on an item changes nothing.
- An item with no tags is allowed, and no rule applies to it.
- In a group, an item isn't paired with itself, but two equal items are a pair.
- `between(i, i)` is what happens when an item meets another just like it, and it counts when classes are merged.
- Classes are numbered from 0, in the order of their first items.
- `explain` lists a rule once for each way round that its tags fit, except that a symmetric rule with one tag on both sides is listed once.
- Equally severe reasons are in the rules' order. If a rule fits both ways, the way in which the first item has its first tag comes first, so swapping the items also swaps those two reasons.
- If `place` is given several unknown names, it blames the outcome first, then the delivery's, and then the existing groups'.
- No group can take a lot in which two items clash with each other (rule 11), so it isn't kept together.
- An importer can't print a verdict, a plan or a definition whole, or read or write one as JSON. It uses their fields.
