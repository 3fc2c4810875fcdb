// Checks that a pair isn't slowed by rules and exceptions that don't fit it, even where they share
// a broad tag with it. Each time is compared with another, so the machine's speed doesn't matter.
import interactions { Definition, Direction, Exception, Rule, RuleSet, Tag }
import ../bench/measure { best_time }

fn is_within(factor: Int, usual: Duration, found: Duration, what: Str) -> Bool {
  is_quick = found <= usual * factor
  Console.print("{if is_quick { "ok" } else { "TOO SLOW" }}: {what}: {found} against {usual}")
  is_quick
}

// Each plugin has a tag of its own, under two that they all share.
fn plugins(count: Size) -> Definition {
  var tags = List.filled_by(count, i => Tag { name: "plugin {i}", parents: ["plugin"] })
  tags.insert(0, Tag { name: "plugin", parents: ["software"] })
  tags.insert(0, Tag { name: "software" })
  Definition { outcomes: ["warn", "refuse"], tags, rules: [] }
}

fn one_of_each(count: Size) -> List<List<Text>> { List.filled_by(count, i => ["plugin {i}"]) }

fn matrix_time(definition: Definition, items: [List<Text>]) -> Duration {
  rules = RuleSet.new(definition)
  best_time(() => { _ = rules.matrix(items) })
}

// A matrix of 2,000 plugins, each of which has a rule or an exception of its own.
fn is_large_matrix_quick() -> Bool {
  count = 2_000
  var narrow = plugins(count), broad = plugins(count), excepted = plugins(count)
  excepted.rules.push(Rule { name: "untried", first: "plugin", second: "plugin", outcome: "warn" })
  for i in 0..count {
    (name, next) = ("plugin {i}", "plugin {(i + 1) % count}")
    narrow.rules.push(Rule { name, first: name, second: next, outcome: "warn" })
    broad.rules.push(Rule { name, first: name, second: "plugin", outcome: "warn" })
    excepted.exceptions.push(Exception { rule: "untried", first: name, second: next })
  }

  items = one_of_each(count)
  usual = matrix_time(narrow, items)
  answers = [
    is_within(40, usual, matrix_time(broad, items), "2,000 rules on one tag"),
    is_within(40, usual, matrix_time(excepted, items), "2,000 exceptions to one rule"),
  ]
  not answers.has(false)
}

// What a definition is padded with, and which of its two tags is one that every item has.
type Padding = rules | exceptions
type BroadSide = first | second | neither

// The rule that fits every pair. Exceptions lift each of these kinds in its own way.
table Kind  | direction: Direction | second: Str {
  one_way   | :one_way             | "plugin"
  unordered | :symmetric           | "plugin"
  two_ways  | :symmetric           | "software"
}

type Call = resolve | matrix | clashes | joinable_groups

const installed_count = 100
const most_padding = 10_000

// One rule fits every pair. The padding fits none, since it names plugins that aren't installed.
fn padded(padding: Padding, side: BroadSide, kind: Kind, count: Size) -> RuleSet {
  var definition = plugins(installed_count + most_padding)
  untried = Rule {
    name: "untried",
    first: "plugin",
    second: kind.second,
    outcome: "warn",
    direction: kind.direction,
  }

  definition.rules.push(untried)

  // Without a rule each, matrix and clashes would treat the installed plugins as one.
  for name in List.filled_by(installed_count, i => "plugin {i}") {
    definition.rules.push(Rule { ..untried, name, first: name, second: name })
  }

  for i in 0..count {
    absent = "plugin {installed_count + i}"
    first: Text = if side == :first { "plugin" } else { absent }
    second: Text = if side == :second { "plugin" } else { absent }
    match padding {
      :rules => definition.rules.push(Rule { ..untried, name: absent, first, second })
      :exceptions => definition.exceptions.push(Exception { rule: "untried", first, second })
    }
  }

  RuleSet.new(definition)
}

// Times the call on every pair of the installed plugins.
fn call_time(rules: RuleSet, call: Call) -> Duration {
  items = one_of_each(installed_count)
  groups: List<List<List<Text>>> = items.map(item => [item])
  limits = ["warn", "refuse"]  // At the second, all the rules are too mild to be looked at.
  best_time(() => {
    match call {
      :resolve => { _ = items.map(a => items.map(b => rules.resolve(a, b))) }
      :matrix => { _ = rules.matrix(items) }
      :clashes => { _ = limits.map(limit => rules.clashes(items, limit)) }
      :joinable_groups => {
        for limit in limits {
          _ = items.map(item => rules.joinable_groups(item, groups, limit))
        }
      }
    }
  })
}

// A call that looks through the padding takes about a hundred times as long with all of it.
fn is_padding_free(padding: Padding, side: BroadSide, kind: Kind) -> Bool {
  light = padded(padding, side, kind, most_padding / 100)
  heavy = padded(padding, side, kind, most_padding)
  answers = Call.all.map(call => {
    what = "{call.name}, {kind.name} {padding.name}, broad side {side.name}"
    is_within(10, call_time(light, call), call_time(heavy, call), what)
  })

  not answers.has(false)
}

fn main() -> u8 {
  var answers: List<Bool> = [is_large_matrix_quick()]
  for padding in Padding.all {
    for side in BroadSide.all {
      for kind in Kind.all { answers.push(is_padding_free(padding, side, kind)) }
    }
  }

  if answers.has(false) { 1 } else { 0 }
}
