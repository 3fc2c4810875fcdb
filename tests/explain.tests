import interactions { Exception, Reason, RuleSet }
import ./model
import ./samples { caution, isolate, separate, warehouse, warehouse_except }
import ./worlds { World }

test "a reason says which item stands for which tag, even under a symmetric rule" {
  expect RuleSet.new(warehouse()).explain(["base"], ["vinegar"]) == [
    Reason {
      rule: "acid with base",
      first_as: "base",
      second_as: "acid",
      verdict: separate(:both),
      lifted_by: [],
    },
  ]
}

test "the most severe reason comes first, and those that lose are listed too" {
  reasons = RuleSet.new(warehouse()).explain(["metal", "fuel"], ["nitric acid", "fuel"])
  expect reasons.map(reason => (reason.rule, reason.verdict)) == [
    ("oxidizer with fuel", isolate(:both)),
    ("acid on metal", separate(:second)),
    ("fuel with fuel", caution(:both)),
  ]
}

test "a rule that's lifted in one direction is listed for each" {
  rules = RuleSet.new(warehouse_except("smelly on food", "sealed", "food"))
  reasons = rules.explain(["smelly", "food", "sealed"], ["smelly", "food"])
  expect reasons.map(reason => reason.verdict) == [caution(:first), caution(:second)]
  expect reasons[0].lifted_by
    == [Exception { rule: "smelly on food", first: "sealed", second: "food" }]
  expect reasons[1].lifted_by.is_empty()
}

test "explain refuses an unknown tag" {
  expect RuleSet.new(warehouse()).explain([], ["x"]) fails :unknown(:tag, "x")
}

test "the reasons that stand are the rules by which the model's items act" (seed: u64) {
  World { definition, items } = World(seed)
  rules = RuleSet.new(definition)
  for a in items {
    for b in items {
      standing = rules.explain(a, b).filter(reason => reason.lifted_by.is_empty())
      expect standing.first()?.verdict.outcome == rules.resolve(a, b)?.outcome
      for rule in definition.rules {
        actors =
          standing.filter(reason => reason.rule == rule.name).map(reason => reason.verdict.actor)
        expect actors.any(actor => actor != :second) == model.acts(definition, rule, a, b)
        expect actors.any(actor => actor != :first) == model.acts(definition, rule, b, a)
      }
    }
  }
}
