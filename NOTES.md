# Notes

## Open questions about the spec
- **How far does an exception reach?** It's taken to cover the whole item. If "vinegar with base" is excepted from "acid with base", an item tagged both vinegar and nitric acid is excepted too, and so is a tag with both as parents. That's what lets a tag such as "sealed" work, but a kit of several substances has to be listed as several items. The alternative is to keep the rule while the item is an acid by some tag that the exception doesn't cover.
- **Does an exception to a symmetric rule care which item plays which part?** It's taken to lift the rule for the pair. If both items are bases, and one is vinegar and the other nitric acid, the exception above lifts the rule, though the nitric acid meets a base too. An exception that's meant for a sealed acid beside a base that's food also lifts it for a sealed base beside an acid that's food. Use one-way rules where each direction has to be judged apart. The alternative is to match an exception's tags with the rule's in order, and lift only that way round. That reports more clashes, but an exception's order would then matter.
- **Can a newcomer "safely join" a group that already has a clash?** It's taken that it can, if it adds no clash of its own. The alternative is to leave such a group out.
- **What does "behave alike" compare?** It's taken to compare the answers against the items that the matrix was made for, and not against every item that could exist. That would give more classes, but a new item would never split one.

## Rules that must always hold
1. Swapping the two items swaps their roles and changes nothing else.
2. The most severe rule that applies wins, unless an exception names it. An exception lifts no other rule.
3. The compact matrix gives the same answer as the rules for every pair, and items that behave alike share a class.
4. A group's clashes are all listed, each once, and nothing else is.
5. A newcomer is offered every group where it clashes with nobody, and no other.
6. A misspelled name is refused. It never makes a pair look safe.
7. An item has every one of its tags and their ancestors, and a tag that's its own ancestor is refused.
8. A valid definition is accepted, and every question about its names gets an answer.

## Other rules
- A tag may be declared before or after its parents, and repeating one on an item changes nothing.
- An item with no tags is allowed, and no rule applies to it.
- In a group, an item isn't paired with itself, but two equal items are a pair.
- `between(i, i)` is what happens when an item meets another just like it, and it counts when classes are merged.
- Classes are numbered from 0, in the order of their first items.
- `explain` lists a rule once for each way round that its tags fit, except that a symmetric rule with one tag on both sides is listed once.
- Equally severe reasons are in the rules' order. If a rule fits both ways, the way in which the first item has its first tag comes first, so swapping the items also swaps those two reasons.
