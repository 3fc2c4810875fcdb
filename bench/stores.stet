// Large random stores, and the calls that can be made on one.
import interactions { Definition, DeliveredItem, Exception, Group, NewGroups, Rule, RuleSet, Tag }
import random

pub data Store { definition: Definition, items: List<List<Text>> }

const hazard_count = 60

// Each item is a different product, under a few hazards. The rules all count as clashes. Most are
// between hazards, and many products have an exception to one, or a rule of their own. A seed gives
// the same rules between hazards at every size.
pub fn Store.new(seed: u64, size: Size) -> Store {
  var rng = random.new(seed)
  var definition = Definition {
    outcomes: ["caution", "separate", "isolate"],
    tags: List.filled_by(hazard_count, i => Tag { name: "hazard {i}" }),
    rules: List.filled_by(10 + rng.below(30), i => {
      (first, second) = (a_hazard(edit rng), a_hazard(edit rng))
      a_rule(edit rng, "rule {i}", first, second)
    }),
  }

  (common, parent_count) = (copy definition.rules, 2 + rng.below(4))
  for i in 0..size {
    name = "product {i}"
    parents = List.filled_by(parent_count, _ => a_hazard(edit rng))
    definition.tags.push(Tag { name, parents })
    Rule { name: rule, first, second, .. } = common[rng.below(common.size)]
    other = "product {rng.below(size)}"
    match rng.below(8) {
      0 => definition.exceptions.push(Exception { rule, first: name, second })
      1 => definition.exceptions.push(Exception { rule, first, second: name })
      2 => definition.exceptions.push(Exception { rule, first: name, second: other })
      3 => definition.rules.push(a_rule(edit rng, name, name, other))
      else => {}
    }
  }

  Store { definition, items: List.filled_by(size, i => ["product {i}"]) }
}

pub fn a_hazard(edit rng: random.Rng) -> Text { "hazard {rng.below(hazard_count)}" }

fn a_rule(edit rng: random.Rng, name: Str, first: Str, second: Str) -> Rule {
  Rule {
    name,
    first,
    second,
    outcome: if rng.below(2) == 0 { "separate" } else { "isolate" },
    direction: if rng.below(2) == 0 { :symmetric } else { :one_way },
  }
}

pub const group_size = 20

// `member` gives each member's tags, by its position among all the groups' members.
pub fn groups_of_twenty(count: Size, room: Size, member: fn(Int) -> List<Text>) -> List<Group> {
  List.filled_by(count, group => Group {
    members: List.filled_by(group_size, at => member(group_size * group + at)),
    room,
  })
}

// Places half of the items among groups of the other half, with as many new groups as it takes.
pub fn place_half(rules: RuleSet, items: [List<Text>]) {
  delivery = items[..items.size / 2].map(tags => DeliveredItem { tags, size: 1 })
  existing = items[items.size / 2..].chunks(20).map(members => Group { members, room: 100 })
  _ = rules.place(delivery, existing, NewGroups { at_most: items.size, room: 100 }, "separate")
}

// Adds thousands of mild rules between hazards, and one for each tag. Each has an exception.
pub fn with_mild_rules(take definition: Definition, seed: u64) -> Definition {
  var rng = random.new(~seed)
  names = definition.tags.map(tag => tag.name)
  for i, first in List.filled_by(5_000, _ => a_hazard(edit rng)) + names {
    (name, second) = ("mild {i}", a_hazard(edit rng))
    definition.rules.push(Rule { ..a_rule(edit rng, name, first, second), outcome: "caution" })
    definition.exceptions.push(Exception {
      rule: name,
      first: names[rng.below(names.size)],
      second,
    })
  }

  rng.shuffle(edit definition.rules)
  definition
}

// Gives each product an exception to each rule that it's on one chosen side of, so nothing clashes.
pub fn with_all_approved(take definition: Definition, seed: u64) -> Definition {
  var rng = random.new(~seed), products = Map<Text, List<Text>>()
  for tag in definition.tags[hazard_count..] {
    for name in tag.parents + [tag.name] { products.get_or_insert(name, []).push(tag.name) }
  }

  for Rule { name: rule, first, second, .. } in definition.rules {
    is_first = rng.below(2) == 0
    for product in products[if is_first { first } else { second }] {
      definition.exceptions.push(
        if is_first {
          Exception { rule, first: product, second }
        } else {
          Exception { rule, first, second: product }
        }
      )
    }
  }

  definition
}
