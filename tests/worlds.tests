// Random definitions and items. They have few tags, so that rules overlap and tie, and exceptions
// apply.
import interactions { Definition, Exception, Rule, Tag }
import random

pub data World { definition: Definition, items: List<List<Text>> }

pub fn World.new(seed: u64) -> World {
  var rng = random.new(seed)
  tag_count = 1 + rng.below(8)
  outcomes = List.filled_by(1 + rng.below(4), i => "outcome {i}")

  // A tag's parents have lower numbers, which rules out a cycle.
  var tags = List.filled_by(tag_count, i => Tag {
    name: "tag {i}",
    parents: if i == 0 { [] } else { some_tags(edit rng, i, 2) },
  })

  rng.shuffle(edit tags)
  rules = List.filled_by(1 + rng.below(8), i => Rule {
    name: "rule {i}",
    first: a_tag(edit rng, tag_count),
    second: a_tag(edit rng, tag_count),
    outcome: outcomes[rng.below(outcomes.size)],
    direction: if rng.below(3) == 0 { :symmetric } else { :one_way },
  })

  exceptions = List.filled_by(rng.below(6), _ => Exception {
    rule: rules[rng.below(rules.size)].name,
    first: a_tag(edit rng, tag_count),
    second: a_tag(edit rng, tag_count),
  })

  items = List.filled_by(rng.below(10), _ => some_tags(edit rng, tag_count, 3))
  World { definition: Definition { outcomes, tags, rules, exceptions }, items }
}

fn a_tag(edit rng: random.Rng, tag_count: Size) -> Text { "tag {rng.below(tag_count)}" }

fn some_tags(edit rng: random.Rng, tag_count: Size, at_most: Size) -> List<Text> {
  List.filled_by(rng.below(at_most + 1), _ => a_tag(edit rng, tag_count))
}
