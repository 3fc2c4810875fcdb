import interactions { RuleSet, Tag }
import ./samples { caution, isolate, one_way, separate, symmetric, warehouse_except }

test "an exception lifts its rule for its own tags only" {
  rules = RuleSet.new(warehouse_except("acid with base", "vinegar", "base"))
  expect rules.resolve(["vinegar"], ["base"]) is none
  expect rules.resolve(["base"], ["vinegar"]) is none
  expect rules.resolve(["acid"], ["base"]) == separate(:both)
  expect rules.resolve(["nitric acid"], ["base"]) == separate(:both)
}

test "an exception to a symmetric rule isn't turned round" {
  rules = RuleSet.new(warehouse_except("acid with base", "base", "vinegar"))
  expect rules.resolve(["vinegar"], ["base"]) == separate(:both)
  expect rules.resolve(["base"], ["vinegar"]) == separate(:both)

  // As written, it's for an acid that's also a base, beside a base that's also vinegar.
  expect rules.explain(["acid", "base"], ["vinegar", "base"]).map(reason => reason.lifted_by.size)
    == [1, 0]
}

test "an exception leaves the rules that it doesn't name, whether milder or worse" {
  rules = RuleSet.new(warehouse_except("acid with base", "vinegar", "base"))
  expect rules.resolve(["vinegar", "smelly"], ["base", "food"]) == caution(:first)
  expect rules.resolve(["vinegar", "fuel"], ["base", "oxidizer"]) == isolate(:both)
}

test "a narrower rule that's milder only wins with an exception" {
  var definition = warehouse_except("acid with base", "vinegar", "base")
  definition.rules.push(symmetric("vinegar", "base", "caution"))
  expect RuleSet.new(definition).resolve(["vinegar"], ["base"]) == caution(:both)

  definition.exceptions.clear()
  expect RuleSet.new(definition).resolve(["vinegar"], ["base"]) == separate(:both)
}

test "an exception to a one-way rule lifts it in one direction" {
  rules = RuleSet.new(warehouse_except("smelly on food", "sealed", "food"))
  expect rules.resolve(["smelly", "sealed"], ["food"]) is none
  expect rules.resolve(["smelly", "food"], ["food", "sealed"]) == caution(:first)
  expect rules.resolve(["smelly", "food", "sealed"], ["smelly", "food"]) == caution(:second)
}

test "an exception covers the whole item" {
  rules = RuleSet.new(warehouse_except("acid with base", "vinegar", "base"))
  expect rules.resolve(["vinegar", "nitric acid"], ["base"]) is none
}

test "an exception covers a tag that inherits it from just one of its parents" {
  var definition = warehouse_except("acid with base", "vinegar", "base")
  definition.tags.push(Tag { name: "blend", parents: ["vinegar", "nitric acid"] })
  expect RuleSet.new(definition).resolve(["blend"], ["base"]) is none
}

test "an exception to a symmetric rule leaves the way round that it doesn't fit" {
  rules = RuleSet.new(warehouse_except("acid with base", "vinegar", "base"))
  expect rules.resolve(["vinegar", "base"], ["nitric acid"]) == separate(:both)
  expect rules.resolve(["vinegar", "base"], ["nitric acid", "base"]) == separate(:both)
}

test "an exception to a symmetric rule ties its tags to the rule's" {
  rules = RuleSet.new(warehouse_except("acid with base", "sealed", "food"))
  expect rules.resolve(["acid", "sealed"], ["base", "food"]) is none
  expect rules.resolve(["acid", "food"], ["base", "sealed"]) == separate(:both)
}

test "a symmetric rule between a tag and its ancestor has two ways round" {
  var definition = warehouse_except("vinegar with acid", "sealed", "food")
  definition.rules.push(symmetric("vinegar", "acid", "caution"))
  rules = RuleSet.new(definition)
  expect rules.resolve(["vinegar", "sealed"], ["acid", "food"]) is none
  expect rules.resolve(["vinegar", "sealed"], ["vinegar", "food"]) == caution(:both)
}

test "a one-way rule with one tag on both sides has two ways round" {
  var definition = warehouse_except("metal on metal", "sealed", "metal")
  definition.rules.push(one_way("metal", "metal", "caution"))
  expect RuleSet.new(definition).resolve(["metal", "sealed"], ["metal"]) == caution(:second)
}

test "an exception with an unknown name is refused" {
  expect RuleSet.new(warehouse_except("x", "acid", "base")) fails :unknown(:rule, "x")
  expect RuleSet.new(warehouse_except("acid with base", "x", "base")) fails :unknown(:tag, "x")
  expect RuleSet.new(warehouse_except("acid with base", "acid", "x")) fails :unknown(:tag, "x")
}
