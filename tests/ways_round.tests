// An exception lifts a rule only the way round that it fits.
import interactions { Clash, Definition, Exception, Reason, Rule, RuleSet, Tag, Verdict }
import ./samples { caution, separate }

fn rules_except(exceptions: [Exception]) -> RuleSet {
  RuleSet.new(Definition {
    outcomes: ["caution", "separate"],
    tags: [
      Tag { name: "acid" },
      Tag { name: "vinegar", parents: ["acid"] },
      Tag { name: "nitric", parents: ["acid"] },
      Tag { name: "base" },
      Tag { name: "sealed" },
      Tag { name: "food" },
      Tag { name: "plugin" },
      Tag { name: "lint", parents: ["plugin"] },
      Tag { name: "format", parents: ["plugin"] },
    ],
    rules: [
      Rule { name: "heat", first: "acid", second: "base", outcome: "separate" },
      Rule { name: "crowd", first: "plugin", second: "plugin", outcome: "caution" },
    ],
    exceptions,
  })
}

fn no_heat(first: Str, second: Str) -> Exception { Exception { rule: "heat", first, second } }

fn heat(first_as: Str, second_as: Str, lifted_by: [Exception]) -> Reason {
  Reason { rule: "heat", first_as, second_as, verdict: separate(:both), lifted_by }
}

fn expect_in_either_order(rules: RuleSet, a: [Text], b: [Text], verdict: Verdict?) {
  expect rules.resolve(a, b) == verdict
  expect rules.resolve(b, a) == verdict
}

test "a symmetric rule that fits both ways round stands if either is left" {
  vinegar = no_heat("vinegar", "base")
  rules = rules_except([vinegar])
  expect_in_either_order(rules, ["vinegar", "base"], ["nitric", "base"], separate(:both))
  expect rules.explain(["vinegar", "base"], ["nitric", "base"])
    == [heat("acid", "base", [vinegar]), heat("base", "acid", [])]
  expect rules.resolve(["vinegar", "base"], ["vinegar", "base"]) is none
}

test "each way round can be lifted by an exception of its own" {
  (vinegar, nitric) = (no_heat("vinegar", "base"), no_heat("nitric", "base"))
  rules = rules_except([vinegar, nitric])
  expect_in_either_order(rules, ["vinegar", "base"], ["nitric", "base"], none)
  expect rules.explain(["vinegar", "base"], ["nitric", "base"])
    == [heat("acid", "base", [vinegar]), heat("base", "acid", [nitric])]
}

test "an exception's tags go with the rule's, in order" {
  rules = rules_except([no_heat("sealed", "food")])
  expect_in_either_order(rules, ["acid", "sealed"], ["base", "food"], none)
  expect_in_either_order(rules, ["acid", "food"], ["base", "sealed"], separate(:both))
}

test "an exception that's written backwards is accepted, and the rule stands" {
  rules = rules_except([no_heat("base", "vinegar")])
  expect_in_either_order(rules, ["vinegar"], ["base"], separate(:both))
  expect rules.explain(["vinegar"], ["base"]) == [heat("acid", "base", [])]
}

test "a symmetric rule with one tag on both sides is lifted in either order" {
  exception = Exception { rule: "crowd", first: "lint", second: "format" }
  rules = rules_except([exception])
  expect_in_either_order(rules, ["lint"], ["format"], none)
  expect rules.resolve(["lint"], ["lint"]) == caution(:both)

  lifted = Reason {
    rule: "crowd",
    first_as: "plugin",
    second_as: "plugin",
    verdict: caution(:both),
    lifted_by: [exception],
  }

  expect rules.explain(["lint"], ["format"]) == [lifted]
  expect rules.explain(["format"], ["lint"]) == [lifted]
}

test "a way round that's left is a clash, and splits a class" {
  rules = rules_except([no_heat("vinegar", "base")])
  items: List<List<Text>> = [["vinegar", "base"], ["nitric", "base"], ["vinegar"], ["base"]]
  expect rules.clashes(items, "separate") == [
    Clash { first: 0, second: 1, verdict: separate(:both) },
    Clash { first: 1, second: 3, verdict: separate(:both) },
  ]
  expect rules.matrix(items).members() == [[0, 3], [1], [2]]
}

test "a way round that's left keeps a newcomer out" {
  rules = rules_except([no_heat("vinegar", "base")])
  groups: List<List<List<Text>>> = [
    [["nitric", "base"]],
    [["vinegar", "base"]],
    [],
    [["lint"], ["format"]],
  ]
  expect rules.joinable_groups(["vinegar", "base"], groups, "caution") == [1, 2, 3]
}

test "an item that's an acid twice over is still only one way round" {
  rules = rules_except([no_heat("vinegar", "base")])
  expect_in_either_order(rules, ["vinegar", "nitric"], ["base"], none)
}
