// Runs each call on a large catalog, checks that their answers agree, and prints their times.
import interactions { Definition, Exception, Rule, RuleSet, Tag }
import random
import ../bench/measure { check, report }

const family_count = 500
const product_count = 50_000
const rule_count = 2_000
const item_count = 100_000

// Families form a tree. Every product has a tag of its own, under one family, and there are two
// kinds of packaging that exceptions name.
fn catalog(edit rng: random.Rng) -> Definition {
  outcomes: List<Text> = ["note", "caution", "separate", "isolate"]
  var tags: List<Tag> = [Tag { name: "sealed" }, Tag { name: "chilled" }, Tag { name: "family 0" }]
  for i in 1..family_count {
    tags.push(Tag { name: "family {i}", parents: ["family {(i - 1) / 4}"] })
  }

  for i in 0..product_count {
    tags.push(Tag { name: "product {i}", parents: [a_family(edit rng)] })
  }

  rules = List.filled_by(rule_count, i => Rule {
    name: "rule {i}",
    first: a_family(edit rng),
    second: a_family(edit rng),
    outcome: outcomes[rng.below(outcomes.size)],
    direction: if rng.below(2) == 0 { :symmetric } else { :one_way },
  })

  exceptions = rules.map(rule => Exception {
    rule: rule.name,
    first: if rng.below(2) == 0 { "sealed" } else { "chilled" },
    second: rule.second,
  })

  Definition { outcomes, tags, rules, exceptions }
}

fn a_family(edit rng: random.Rng) -> Text { "family {1 + rng.below(family_count - 1)}" }

fn an_item(edit rng: random.Rng) -> List<Text> {
  var tags: List<Text> = ["product {rng.below(product_count)}"]
  if rng.below(2) == 0 { tags.push("sealed") }
  if rng.below(2) == 0 { tags.push("chilled") }
  tags
}

fn main() {
  var rng = random.new(1)
  definition = catalog(edit rng)
  items = List.filled_by(item_count, _ => an_item(edit rng))
  rules = report("rule set", () => RuleSet.new(definition))
  matrix = report("matrix", () => rules.matrix(items))
  Console.print("{item_count} items are in {matrix.class_count()} classes")

  pairs = List.filled_by(200_000, _ => (rng.below(item_count), rng.below(item_count)))
  resolved =
    report("200,000 resolves", () => pairs.map(((i, j)) => rules.resolve(items[i], items[j])))
  looked_up = report("200,000 lookups", () => pairs.map(((i, j)) => matrix.between(i, j)))
  check(resolved == looked_up, :wrong_answer("the matrix"))

  group = items[..3_000]
  clashes = report("clashes among 3,000", () => rules.clashes(group, "isolate"))
  var expected = 0
  for j in 0..group.size {
    for i in 0..j { expected += Int(matrix.between(i, j)?.outcome == "isolate") }
  }

  check(expected > 0 and clashes.size == expected, :wrong_answer("the number of clashes"))

  // Large groups are usually sound, and that mustn't take a look at every pair of items.
  sound = items.filter(item => item.size == 3)
  check(
    report("clashes among {sound.size}", () => rules.clashes(sound, "note")).is_empty(),
    :wrong_answer("a sound group"),
  )

  shelves = items.chunks(10).map(chunk => copy chunk)
  offered = report("10,000 groups", () => rules.joinable_groups(items[0], shelves, "separate"))
  var safe = List<Size>()
  for shelf in 0..shelves.size {
    if every i in 0..10 { (matrix.between(0, 10 * shelf + i)?.severity else 0) < 2 } {
      safe.push(shelf)
    }
  }

  check(not safe.is_empty() and offered == safe, :wrong_answer("the groups that are offered"))
}
