import interactions { Definition, Exception, Reason, RuleSet }
import ./model
import ./samples { caution, isolate, separate, warehouse, warehouse_except }
import ./worlds { World }

test "a reason says which item stands for which tag, even under a symmetric rule" {
  expect RuleSet.new(warehouse()).explain(["base"], ["vinegar"]) == [
    Reason {
      rule: "acid with base",
      first_as: "base",
      second_as: "acid",
      verdict: separate(:both),
      lifted_by: [],
    },
  ]
}

test "the most severe reason comes first, and those that lose are listed too" {
  reasons = RuleSet.new(warehouse()).explain(["metal", "fuel"], ["nitric acid", "fuel"])
  expect reasons.map(reason => (reason.rule, reason.verdict)) == [
    ("oxidizer with fuel", isolate(:both)),
    ("acid on metal", separate(:second)),
    ("fuel with fuel", caution(:both)),
  ]
}

test "a rule that's lifted in one direction is listed for each" {
  rules = RuleSet.new(warehouse_except("smelly on food", "sealed", "food"))
  reasons = rules.explain(["smelly", "food", "sealed"], ["smelly", "food"])
  expect reasons.map(reason => reason.verdict) == [caution(:first), caution(:second)]
  expect reasons[0].lifted_by
    == [Exception { rule: "smelly on food", first: "sealed", second: "food" }]
  expect reasons[1].lifted_by.is_empty()
}

test "a symmetric rule is listed for each way round that its two tags fit" {
  reasons = RuleSet.new(warehouse()).explain(["acid", "base"], ["vinegar", "base"])
  expect reasons.map(reason => (reason.rule, reason.first_as, reason.second_as))
    == [("acid with base", "acid", "base"), ("acid with base", "base", "acid")]
}

test "every exception that lifts a rule is listed, in order, and no other" {
  sealed = Exception { rule: "acid with base", first: "sealed", second: "base" }
  weak = Exception { rule: "acid with base", first: "vinegar", second: "base" }
  backwards = Exception { rule: "acid with base", first: "base", second: "vinegar" }
  unmet = Exception { rule: "acid with base", first: "food", second: "base" }
  unrelated = Exception { rule: "acid on metal", first: "sealed", second: "base" }
  exceptions: List<Exception> = [sealed, unmet, unrelated, backwards, weak]
  rules = RuleSet.new(Definition { ..warehouse(), exceptions })
  expect rules.explain(["vinegar", "sealed"], ["base"]).map(reason => reason.lifted_by)
    == [[sealed, weak]]
}

test "an exception that's given twice is listed twice" {
  var definition = warehouse_except("acid with base", "vinegar", "base")
  definition.exceptions.push(copy definition.exceptions[0])
  expect RuleSet.new(definition).explain(["vinegar"], ["base"])[0].lifted_by
    == definition.exceptions
}

test "explain refuses an unknown tag" {
  expect RuleSet.new(warehouse()).explain([], ["x"]) fails :unknown(:tag, "x")
}

test "the reasons that stand are the rules by which the model's items act" (seed: u64) {
  World { definition, items } = World(seed)
  rules = RuleSet.new(definition)
  for a in items {
    for b in items {
      standing = rules.explain(a, b).filter(reason => reason.lifted_by.is_empty())
      expect standing.first()?.verdict.outcome == rules.resolve(a, b)?.outcome
      for rule in definition.rules {
        actors =
          standing.filter(reason => reason.rule == rule.name).map(reason => reason.verdict.actor)
        expect actors.any(actor => actor != :second) == model.acts(definition, rule, a, b)
        expect actors.any(actor => actor != :first) == model.acts(definition, rule, b, a)
      }
    }
  }
}

test "every pair gets the model's reasons, in its order" (seed: u64) {
  World { definition, items } = World(seed)
  rules = RuleSet.new(definition)
  for a in items {
    for b in items {
      expect rules.explain(a, b) == model.explain(definition, a, b)
    }
  }
}
