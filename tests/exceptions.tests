import interactions { RuleSet, Tag }
import ./samples { caution, isolate, separate, symmetric, warehouse_except }

test "an exception lifts its rule for its own tags only" {
  rules = RuleSet.new(warehouse_except("acid with base", "vinegar", "base"))
  expect rules.resolve(["vinegar"], ["base"]) is none
  expect rules.resolve(["base"], ["vinegar"]) is none
  expect rules.resolve(["acid"], ["base"]) == separate(:both)
  expect rules.resolve(["nitric acid"], ["base"]) == separate(:both)
}

test "an exception to a symmetric rule can have its tags in either order" {
  rules = RuleSet.new(warehouse_except("acid with base", "base", "vinegar"))
  expect rules.resolve(["vinegar"], ["base"]) is none
  expect rules.resolve(["base"], ["vinegar"]) is none
}

test "an exception leaves the rules that it doesn't name, whether milder or worse" {
  rules = RuleSet.new(warehouse_except("acid with base", "vinegar", "base"))
  expect rules.resolve(["vinegar", "smelly"], ["base", "food"]) == caution(:first)
  expect rules.resolve(["vinegar", "fuel"], ["base", "oxidizer"]) == isolate(:both)
}

test "a narrower rule that's milder only wins with an exception" {
  var definition = warehouse_except("acid with base", "vinegar", "base")
  definition.rules.push(symmetric("vinegar", "base", "caution"))
  expect RuleSet.new(definition).resolve(["vinegar"], ["base"]) == caution(:both)

  definition.exceptions.clear()
  expect RuleSet.new(definition).resolve(["vinegar"], ["base"]) == separate(:both)
}

test "an exception to a one-way rule lifts it in one direction" {
  rules = RuleSet.new(warehouse_except("smelly on food", "sealed", "food"))
  expect rules.resolve(["smelly", "sealed"], ["food"]) is none
  expect rules.resolve(["smelly", "food"], ["food", "sealed"]) == caution(:first)
  expect rules.resolve(["smelly", "food", "sealed"], ["smelly", "food"]) == caution(:second)
}

test "an exception covers the whole item" {
  rules = RuleSet.new(warehouse_except("acid with base", "vinegar", "base"))
  expect rules.resolve(["vinegar", "nitric acid"], ["base"]) is none
}

test "an exception covers a tag that inherits it from just one of its parents" {
  var definition = warehouse_except("acid with base", "vinegar", "base")
  definition.tags.push(Tag { name: "blend", parents: ["vinegar", "nitric acid"] })
  expect RuleSet.new(definition).resolve(["blend"], ["base"]) is none
}

test "an exception to a symmetric rule lifts it for the pair, even if the rule fits both ways" {
  rules = RuleSet.new(warehouse_except("acid with base", "vinegar", "base"))
  expect rules.resolve(["vinegar", "base"], ["nitric acid"]) == separate(:both)
  expect rules.resolve(["vinegar", "base"], ["nitric acid", "base"]) is none
}

test "an exception to a symmetric rule can't tie its tags to the rule's" {
  rules = RuleSet.new(warehouse_except("acid with base", "sealed", "food"))
  expect rules.resolve(["acid", "sealed"], ["base", "food"]) is none
  expect rules.resolve(["acid", "food"], ["base", "sealed"]) is none
}

test "an exception with an unknown name is refused" {
  expect RuleSet.new(warehouse_except("x", "acid", "base")) fails :unknown(:rule, "x")
  expect RuleSet.new(warehouse_except("acid with base", "x", "base")) fails :unknown(:tag, "x")
  expect RuleSet.new(warehouse_except("acid with base", "acid", "x")) fails :unknown(:tag, "x")
}
