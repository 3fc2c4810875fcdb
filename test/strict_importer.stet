// A program that has to prove its own guards can make every call, with any definition and items.
// `stet prove` fails here if a call requires something that an importer has no way to test.

must only panic explicitly

import interactions { Amount, Definition, DeliveredItem, Group, NewGroups, Rule, RuleSet, Tag }

pub fn make_every_call(
  definition: Definition,
  a: [Text],
  b: [Text],
  at_least: Str,
  amount: Amount,
) {
  rules = RuleSet.new(definition)
  items: List<List<Text>> = [a, b]
  _ = rules.resolve(a, b).map(verdict => verdict.swapped())
  _ = rules.explain(a, b)
  _ = rules.clashes(items, at_least)
  _ = rules.joinable_groups(a, [items], at_least)
  _ = rules.place(
    [DeliveredItem { tags: a, size: amount }],
    [Group { members: items, room: amount }],
    NewGroups { at_most: amount, room: amount },
    at_least,
  )

  delivery = items.map(tags => DeliveredItem { tags, size: amount })
  _ = rules.place(delivery, [], NewGroups { at_most: 1, room: amount }, at_least, lots: ["A", "A"])

  matrix = rules.matrix(items)
  _ = matrix.members()
  for item in 0..matrix.item_count() { _ = (matrix.class_of(item), matrix.between(0, item)) }
  for class in 0..matrix.class_count() { _ = matrix.between_classes(0, class) }
}

fn main() {
  definition = Definition {
    outcomes: ["caution"],
    tags: [Tag { name: "fuel" }],
    rules: [Rule { name: "fumes", first: "fuel", second: "fuel", outcome: "caution" }],
  }

  make_every_call(definition, ["fuel"], ["fuel"], "caution", 1)
}
