// An exception lifts only the rule that it names, and only the way round that it fits.
import interactions { Clash, Definition, Exception, Reason, RuleSet, Tag, Verdict }
import ./samples {
  caution, isolate, one_way, separate, symmetric, warehouse, warehouse_except, workshop,
}

fn rules_except(exceptions: [Exception]) -> RuleSet {
  RuleSet.new(Definition { ..warehouse(), exceptions })
}

fn no_heat(first: Str, second: Str) -> Exception {
  Exception { rule: "acid with base", first, second }
}

fn heat(first_as: Str, second_as: Str, lifted_by: [Exception]) -> Reason {
  Reason { rule: "acid with base", first_as, second_as, verdict: separate(:both), lifted_by }
}

fn expect_in_either_order(rules: RuleSet, a: [Text], b: [Text], verdict: Verdict?) {
  expect rules.resolve(a, b) == verdict
  expect rules.resolve(b, a) == verdict
}

test "an exception lifts its rule for its own tags only" {
  rules = rules_except([no_heat("vinegar", "base")])
  expect_in_either_order(rules, ["vinegar"], ["base"], none)
  expect rules.resolve(["acid"], ["base"]) == separate(:both)
  expect rules.resolve(["nitric acid"], ["base"]) == separate(:both)
}

test "an exception to a symmetric rule isn't turned round" {
  rules = rules_except([no_heat("base", "vinegar")])
  expect_in_either_order(rules, ["vinegar"], ["base"], separate(:both))
  expect rules.explain(["vinegar"], ["base"]) == [heat("acid", "base", [])]

  // As written, it's for an acid that's also a base, beside a base that's also vinegar.
  expect rules.explain(["acid", "base"], ["vinegar", "base"]).map(reason => reason.lifted_by.size)
    == [1, 0]
}

test "an exception leaves the rules that it doesn't name, whether milder or worse" {
  rules = rules_except([no_heat("vinegar", "base")])
  expect rules.resolve(["vinegar", "smelly"], ["base", "food"]) == caution(:first)
  expect rules.resolve(["vinegar", "fuel"], ["base", "oxidizer"]) == isolate(:both)
}

test "a narrower rule that's milder only wins with an exception" {
  var definition = warehouse_except("acid with base", "vinegar", "base")
  definition.rules.push(symmetric("vinegar", "base", "caution"))
  expect RuleSet.new(definition).resolve(["vinegar"], ["base"]) == caution(:both)

  definition.exceptions.clear()
  expect RuleSet.new(definition).resolve(["vinegar"], ["base"]) == separate(:both)
}

test "an exception to a one-way rule lifts it in one direction" {
  rules = RuleSet.new(warehouse_except("smelly on food", "sealed", "food"))
  expect rules.resolve(["smelly", "sealed"], ["food"]) is none
  expect rules.resolve(["smelly", "food"], ["food", "sealed"]) == caution(:first)
  expect rules.resolve(["smelly", "food", "sealed"], ["smelly", "food"]) == caution(:second)
}

test "an exception covers the whole item" {
  rules = rules_except([no_heat("vinegar", "base")])
  expect_in_either_order(rules, ["vinegar", "nitric acid"], ["base"], none)
}

test "an exception covers a tag that inherits it from just one of its parents" {
  var definition = warehouse_except("acid with base", "vinegar", "base")
  definition.tags.push(Tag { name: "blend", parents: ["vinegar", "nitric acid"] })
  expect RuleSet.new(definition).resolve(["blend"], ["base"]) is none
}

test "a symmetric rule that fits both ways round stands if either is left" {
  vinegar = no_heat("vinegar", "base")
  rules = rules_except([vinegar])
  expect_in_either_order(rules, ["vinegar", "base"], ["nitric acid", "base"], separate(:both))
  expect rules.explain(["vinegar", "base"], ["nitric acid", "base"])
    == [heat("acid", "base", [vinegar]), heat("base", "acid", [])]
  expect rules.resolve(["vinegar", "base"], ["vinegar", "base"]) is none
  expect rules.resolve(["vinegar", "base"], ["nitric acid"]) == separate(:both)
}

test "each way round can be lifted by an exception of its own" {
  (vinegar, nitric) = (no_heat("vinegar", "base"), no_heat("nitric acid", "base"))
  rules = rules_except([vinegar, nitric])
  expect_in_either_order(rules, ["vinegar", "base"], ["nitric acid", "base"], none)
  expect rules.explain(["vinegar", "base"], ["nitric acid", "base"])
    == [heat("acid", "base", [vinegar]), heat("base", "acid", [nitric])]
}

test "an exception's tags go with the rule's, in order" {
  rules = rules_except([no_heat("sealed", "food")])
  expect_in_either_order(rules, ["acid", "sealed"], ["base", "food"], none)
  expect_in_either_order(rules, ["acid", "food"], ["base", "sealed"], separate(:both))
}

test "a symmetric rule between a tag and its ancestor has two ways round" {
  var definition = warehouse_except("vinegar with acid", "sealed", "food")
  definition.rules.push(symmetric("vinegar", "acid", "caution"))
  rules = RuleSet.new(definition)
  expect rules.resolve(["vinegar", "sealed"], ["acid", "food"]) is none
  expect rules.resolve(["vinegar", "sealed"], ["vinegar", "food"]) == caution(:both)
}

test "a one-way rule with one tag on both sides has two ways round" {
  var definition = warehouse_except("metal on metal", "sealed", "metal")
  definition.rules.push(one_way("metal", "metal", "caution"))
  expect RuleSet.new(definition).resolve(["metal", "sealed"], ["metal"]) == caution(:second)
}

fn with_plugins_except(exception: Exception) -> RuleSet {
  var definition = Definition { ..warehouse(), exceptions: [exception] }
  definition.tags.push(Tag { name: "plugin" })
  for name in ["lint", "format"] { definition.tags.push(Tag { name, parents: ["plugin"] }) }
  definition.rules.push(symmetric("plugin", "plugin", "caution"))
  RuleSet.new(definition)
}

test "a symmetric rule with one tag on both sides is lifted in either order" {
  exception = Exception { rule: "plugin with plugin", first: "lint", second: "format" }
  rules = with_plugins_except(exception)
  expect_in_either_order(rules, ["lint"], ["format"], none)
  expect rules.resolve(["lint"], ["lint"]) == caution(:both)

  lifted = Reason {
    rule: "plugin with plugin",
    first_as: "plugin",
    second_as: "plugin",
    verdict: caution(:both),
    lifted_by: [exception],
  }

  expect rules.explain(["lint"], ["format"]) == [lifted]
  expect rules.explain(["format"], ["lint"]) == [lifted]
}

test "a way round that's left is a clash, and splits a class" {
  rules = rules_except([no_heat("vinegar", "base")])
  items: List<List<Text>> = [["vinegar", "base"], ["nitric acid", "base"], ["vinegar"], ["base"]]
  expect rules.clashes(items, "separate") == [
    Clash { first: 0, second: 1, verdict: separate(:both) },
    Clash { first: 1, second: 3, verdict: separate(:both) },
  ]
  expect rules.matrix(items).members() == [[0, 3], [1], [2]]
}

test "a way round that's left keeps a newcomer out" {
  rules = with_plugins_except(no_heat("vinegar", "base"))
  groups: List<List<List<Text>>> = [
    [["nitric acid", "base"]],
    [["vinegar", "base"]],
    [],
    [["lint"], ["format"]],
  ]
  expect rules.joinable_groups(["vinegar", "base"], groups, "caution") == [1, 2, 3]
}

// Five products make eight kinds, which are decided a pair at a time. Nine kinds are indexed.
test "products that each have an exception share a class, and keep their other clashes" {
  count: Size = each(5, 6)
  products = List.filled_by(count, at => "p{at}")
  var definition = workshop()
  for name in products {
    definition.tags.push(Tag { name, parents: ["acid"] })
    definition.exceptions.push(Exception { rule: "heat", first: name, second: "base" })
  }

  rules = RuleSet.new(definition)
  items: List<List<Text>> = (products + ["base", "metal", "acid"]).map(tag => [tag])
  (base, metal, acid) = (count, Size(count + 1), Size(count + 2))
  expect rules.matrix(items).members()
    == [List.filled_by(count, at => Size(at)), [base], [metal], [acid]]

  var clashes =
    List.filled_by(count, first => Clash { first, second: metal, verdict: caution(:first) })
  clashes.push(Clash { first: base, second: acid, verdict: separate(:both) })
  clashes.push(Clash { first: metal, second: acid, verdict: caution(:second) })
  expect rules.clashes(items, "caution") == clashes
}

test "an exception with an unknown name is refused" {
  expect RuleSet.new(warehouse_except("x", "acid", "base")) fails :unknown(:rule, "x")
  expect RuleSet.new(warehouse_except("acid with base", "x", "base")) fails :unknown(:tag, "x")
  expect RuleSet.new(warehouse_except("acid with base", "acid", "x")) fails :unknown(:tag, "x")
}
