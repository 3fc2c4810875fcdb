// Random definitions and items.
import interactions { Definition, Exception, Rule, Tag }
import random

pub data World { definition: Definition, items: List<List<Text>> }

// The most that a world may have of each thing.
data Shape { tags: Size, parents: Size, item_tags: Size, exceptions: Size, outcomes: Size }

// With few tags, rules overlap and tie, and exceptions apply.
const crowded = Shape { tags: 8, parents: 2, item_tags: 3, exceptions: 5, outcomes: 4 }

// With more, a rule can hang on one tag that's far down a list of parents, or of an item's tags.
const wide = Shape { tags: 24, parents: 6, item_tags: 8, exceptions: 16, outcomes: 8 }

// Returns a crowded world for an even seed, and a wide one for an odd seed.
pub fn World.new(seed: u64) -> World {
  var rng = random.new(seed)
  shape = if seed % 2 == 0 { crowded } else { wide }
  tag_count = 1 + rng.below(shape.tags)
  outcomes = List.filled_by(1 + rng.below(shape.outcomes), i => "outcome {i}")

  // A tag's parents have lower numbers, which rules out a cycle. Most of a wide world's tags have
  // none, or every item would inherit nearly all of them.
  var tags = List.filled_by(tag_count, i => {
    is_root = i == 0 or (shape == wide and rng.below(3) > 0)
    Tag {
      name: "tag {i}",
      parents: if is_root { [] } else { some_tags(edit rng, i, shape.parents) },
    }
  })

  rng.shuffle(edit tags)
  rules = List.filled_by(1 + rng.below(8), i => Rule {
    name: "rule {i}",
    first: a_tag(edit rng, tag_count),
    second: a_tag(edit rng, tag_count),
    outcome: outcomes[rng.below(outcomes.size)],
    direction: if rng.below(3) == 0 { :symmetric } else { :one_way },
  })

  exceptions = List.filled_by(rng.below(shape.exceptions + 1), _ => Exception {
    rule: rules[rng.below(rules.size)].name,
    first: a_tag(edit rng, tag_count),
    second: a_tag(edit rng, tag_count),
  })

  items = List.filled_by(rng.below(10), _ => some_tags(edit rng, tag_count, shape.item_tags))
  World { definition: Definition { outcomes, tags, rules, exceptions }, items }
}

// Returns a world with a hundred more items. They're products, and a rule has anything from no
// exceptions for them to hundreds.
pub fn World.populous(seed: u64) -> World {
  var world = World(seed), rng = random.new(~seed)
  products = List.filled_by(80, i => "product {i}")
  tag_count = world.definition.tags.size
  for name in products {
    world.definition.tags.push(Tag { name, parents: some_tags(edit rng, tag_count, 4) })
  }

  for rule in world.definition.rules {
    for _ in 0..[0, 10, 100, 300][rng.below(4)] {
      var exception = Exception {
        rule: rule.name,
        first: products[rng.below(products.size)],
        second: products[rng.below(products.size)],
      }

      match rng.below(4) {
        0 => exception.first = rule.first
        1 => exception.second = rule.second
        else => {}
      }

      world.definition.exceptions.push(exception)
    }
  }

  world.items.append(List.filled_by(100, _ => [products[rng.below(products.size)]]))
  world
}

fn a_tag(edit rng: random.Rng, tag_count: Size) -> Text { "tag {rng.below(tag_count)}" }

fn some_tags(edit rng: random.Rng, tag_count: Size, at_most: Size) -> List<Text> {
  List.filled_by(rng.below(at_most + 1), _ => a_tag(edit rng, tag_count))
}
