import interactions { Definition, Rule, RuleSet, Tag, Verdict }
import ./samples { caution, isolate, separate, symmetric, warehouse }

test "a symmetric rule applies in either order, to inherited tags too" {
  rules = RuleSet.new(warehouse())
  expect rules.resolve(["vinegar"], ["base"]) == separate(:both)
  expect rules.resolve(["base"], ["vinegar"]) == separate(:both)
  expect rules.resolve(["nitric acid"], ["fuel"]) == isolate(:both)
  expect rules.resolve(["fuel"], ["fuel"]) == caution(:both)
}

test "a one-way rule says which item acts" {
  rules = RuleSet.new(warehouse())
  expect rules.resolve(["acid"], ["metal"]) == separate(:first)
  expect rules.resolve(["metal"], ["acid"]) == separate(:second)
  expect separate(:first).swapped() == separate(:second)
}

test "a rule needs one tag from each item, and never passes up to a parent" {
  rules = RuleSet.new(warehouse())
  expect rules.resolve(["acid", "base"], ["food"]) is none
  expect rules.resolve(["acid"], ["fuel"]) is none
  expect rules.resolve([], []) is none
}

test "the most severe rule wins, and it alone decides the roles" {
  rules = RuleSet.new(warehouse())
  expect rules.resolve(["nitric acid"], ["base", "fuel", "metal"]) == isolate(:both)
  expect rules.resolve(["smelly", "metal"], ["food", "acid"]) == separate(:second)
}

test "both items act if rules tie in opposite directions" {
  rules = RuleSet.new(warehouse())
  expect rules.resolve(["smelly", "food"], ["smelly", "food"]) == caution(:both)
  expect rules.resolve(["acid"], ["metal", "base"]) == separate(:both)
}

test "an item with an unknown tag is refused" {
  rules = RuleSet.new(warehouse())
  expect rules.resolve(["asid"], ["base"]) fails :unknown(:tag, "asid")
  expect rules.resolve([], ["base", ""]) fails :unknown(:tag, "")
}

fn with_rule(rule: Rule) -> Definition {
  var definition = warehouse()
  definition.rules.push(rule)
  definition
}

test "a definition with an unknown or repeated name is refused" {
  expect RuleSet.new(with_rule(symmetric("x", "base", "caution"))) fails :unknown(:tag, "x")
  expect RuleSet.new(with_rule(symmetric("base", "x", "caution"))) fails :unknown(:tag, "x")
  expect RuleSet.new(with_rule(symmetric("base", "base", "x"))) fails :unknown(:outcome, "x")
  expect RuleSet.new(with_rule(symmetric("acid", "base", "caution"))) fails :duplicate(
    :rule,
    "acid with base",
  )
  expect RuleSet.new(Definition { outcomes: ["x", "x"], tags: [], rules: [] }) fails :duplicate(
    :outcome,
    "x",
  )
}

test "a definition can be empty" {
  expect RuleSet.new(Definition { outcomes: [], tags: [], rules: [] }).resolve([], []) is none
}

test "a name can be empty, and a tag, an outcome and a rule can share one" {
  rules = RuleSet.new(Definition {
    outcomes: [""],
    tags: [Tag { name: "" }],
    rules: [Rule { name: "", first: "", second: "", outcome: "" }],
  })

  expect rules.resolve([""], [""]) == Verdict { outcome: "", severity: 0, actor: :both }
}
