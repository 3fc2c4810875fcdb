// Checks what a cost may depend on. This draws a store from a seed, and compares two costs as the
// named check says, so the machine's speed doesn't matter. Given no name, it lists them all.
import interactions { Definition, DeliveredItem, Group, NewGroups, Rule, RuleSet, Tag }
import ./measure { best_time, check, peak_megabytes }
import ./stores {
  Store, group_size, groups_of_twenty, place_half, with_all_approved, with_mild_rules,
}

type Comparison = tag_order | stock_size | mild_rules | variety

// The memory is the process's peak so far.
data Cost { time: Duration, megabytes: Int }

fn Cost.of<E>(work: fn() fails E) -> Cost fails E {
  time = best_time(work)
  Cost { time, megabytes: peak_megabytes() }
}

// The call should cost about as much under the other rules as under the usual ones.
fn check_alike<E>(call: Str, usual: RuleSet, other: RuleSet, work: fn(RuleSet) fails E) {
  before = Cost.of(() => work(usual))
  after = Cost.of(() => work(other))
  Console.print(
    "{call}: {after.time} and {after.megabytes} MB, against {before.time} and {before.megabytes} MB"
  )

  check(after.time <= before.time * 4, :too_slow)
  check(after.megabytes <= before.megabytes * 5 / 4, :too_much_memory)
}

// No call costs more when the tags that it uses are declared last.
fn check_tag_order(seed: u64) {
  Store { definition, items } = Store(seed, 2_000)
  tags = definition.tags + List.filled_by(1_000_000, i => Tag { name: "unused {i}" })
  early = RuleSet.new(Definition { ..definition, tags })
  late = RuleSet.new(Definition { ..definition, tags: tags.reversed() })
  (few, shelves) = (items[..5], items.chunks(2).map(chunk => copy chunk))
  check_alike("resolve", early, late, rules => {
    _ = few.map(a => items.map(b => rules.resolve(a, b)))
  })

  check_alike("explain", early, late, rules => {
    _ = few.map(a => items.map(b => rules.explain(a, b)))
  })

  check_alike("joinable_groups", early, late, rules => {
    _ = few.map(item => rules.joinable_groups(item, shelves, "separate"))
  })

  check_alike("clashes", early, late, rules => { _ = rules.clashes(items[..1_000], "separate") })
  check_alike("matrix", early, late, rules => { _ = rules.matrix(items[..1_000]) })
  check_alike("place", early, late, rules => place_half(rules, items))
}

// Placing a few items takes memory in proportion to the stock that's there.
fn check_stock_size(seed: u64) {
  peaks = [50_000, 200_000].map(size => {
    Store { definition, items } = Store(seed, size)
    delivery = items[..20].map(tags => DeliveredItem { tags, size: 1 })
    existing = groups_of_twenty(size / group_size, 5, at => items[at])
    _ = RuleSet.new(definition)
      .place(delivery, existing, NewGroups { at_most: 0, room: 0 }, "separate")
    peak_megabytes()
  })

  Console.print("{peaks[1]} MB, against {peaks[0]} MB for a quarter of the stock")
  check(peaks[1] <= 5 * peaks[0], :too_much_memory)
}

// Rules that are too mild to count add little to a plan or a list of clashes.
fn check_mild_rules(seed: u64) {
  Store { definition, items } = Store(seed, 4_000)
  (plain, padded) = (RuleSet.new(definition), RuleSet.new(with_mild_rules(definition, seed)))
  check_alike("small calls", plain, padded, rules => {
    for few in items.chunks(10) {
      _ = rules.clashes(few, "separate")
      place_half(rules, few)
    }
  })

  check_alike("place", plain, padded, rules => place_half(rules, items))
  check_alike("clashes", plain, padded, rules => { _ = rules.clashes(items[..1_000], "separate") })
}

// A small answer about varied items costs far less than a verdict for each pair of them would.
fn check_variety(seed: u64) {
  Store { definition, items } = Store(seed, 20_000)
  var approved = with_all_approved(definition, seed)
  approved.rules.push(Rule {
    name: "mild",
    first: "hazard 0",
    second: "hazard 1",
    outcome: "caution",
  })

  (strict, lenient) = (RuleSet.new(definition), RuleSet.new(approved))

  one_item = Cost.of(() => { _ = items.map(other => strict.resolve(items[0], other)) })
  limit = one_item.time * items.size / 50
  for (call, Cost { time, megabytes }) in [
    ("place", Cost.of(() => place_half(strict, items))),
    ("place, all approved", Cost.of(() => place_half(lenient, items))),
    (
      "clashes",
      Cost.of(
        () => check(lenient.clashes(items, "separate").is_empty(), :wrong_answer("the clashes"))
      ),
    ),
    (
      "matrix",
      Cost.of(() => check(lenient.matrix(items).class_count() == 4, :wrong_answer("the classes"))),
    ),
  ] {
    Console.print("{call}: {time} and {megabytes} MB, where {limit} is allowed")
    check(time <= limit, :too_slow)
    check(megabytes <= 200, :too_much_memory)  // This is a byte for each pair.
  }
}

fn main() {
  if Env.args().is_empty() {
    for comparison in Comparison.all { Console.print(comparison.name) }
    return
  }

  [name, number] = Env.args() else panic("give a check's name and a seed")
  seed = number.to_u64() else panic("the seed isn't a number")
  match Comparison.from_name(name.utf8_lossy()) else panic("there's no such check") {
    :tag_order => check_tag_order(seed)
    :stock_size => check_stock_size(seed)
    :mild_rules => check_mild_rules(seed)
    :variety => check_variety(seed)
  }
}
