// Checks that a pair isn't slowed by rules and exceptions that don't fit it, even where they share
// a broad tag with it. Each time is compared with another, so the machine's speed doesn't matter.
import interactions { Definition, Exception, Rule, RuleSet, Tag }

// Returns the best of three times, which leaves out what else the machine was doing.
fn time_of<E>(work: fn() fails E) -> Duration fails E {
  var best = 1h
  for _ in 0..3 {
    start = Clock.monotonic()
    work()
    best = min(best, Clock.monotonic() - start)
  }

  best
}

fn is_within(factor: Int, usual: Duration, found: Duration, what: Str) -> Bool {
  is_quick = found <= usual * factor
  Console.print("{if is_quick { "ok" } else { "TOO SLOW" }}: {what}: {found} against {usual}")
  is_quick
}

// Each plugin has a tag of its own, under one that they all share.
fn plugins(count: Size) -> Definition {
  var tags = List.filled_by(count, i => Tag { name: "plugin {i}", parents: ["plugin"] })
  tags.insert(0, Tag { name: "plugin" })
  Definition { outcomes: ["warn", "refuse"], tags, rules: [] }
}

fn one_of_each(count: Size) -> List<List<Text>> { List.filled_by(count, i => ["plugin {i}"]) }

fn matrix_time(definition: Definition, items: [List<Text>]) -> Duration {
  rules = RuleSet.new(definition)
  time_of(() => { _ = rules.matrix(items) })
}

// A matrix of 2,000 plugins, each of which has a rule or an exception of its own.
fn is_large_matrix_quick() -> Bool {
  count = 2_000
  var narrow = plugins(count), broad = plugins(count), excepted = plugins(count)
  excepted.rules.push(Rule { name: "untried", first: "plugin", second: "plugin", outcome: "warn" })
  for i in 0..count {
    (name, next) = ("plugin {i}", "plugin {(i + 1) % count}")
    narrow.rules.push(Rule { name, first: name, second: next, outcome: "warn" })
    broad.rules.push(Rule { name, first: name, second: "plugin", outcome: "warn" })
    excepted.exceptions.push(Exception { rule: "untried", first: name, second: next })
  }

  items = one_of_each(count)
  usual = matrix_time(narrow, items)
  answers = [
    is_within(40, usual, matrix_time(broad, items), "2,000 rules on one tag"),
    is_within(40, usual, matrix_time(excepted, items), "2,000 exceptions to one rule"),
  ]
  not answers.has(false)
}

fn main() -> u8 {
  if is_large_matrix_quick() { 0 } else { 1 }
}
