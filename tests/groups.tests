import interactions { Clash, RuleSet }
import ./model
import ./samples { caution, isolate, separate, warehouse, warehouse_except, workshop }
import ./worlds { World }

test "a group's clashes are the pairs at the given outcome or a worse one" {
  rules = RuleSet.new(warehouse())
  shelf: List<List<Text>> = [["metal"], ["fuel"], ["food"], ["nitric acid"], ["smelly"]]
  corrosion = Clash { first: 0, second: 3, verdict: separate(:second) }
  fire = Clash { first: 1, second: 3, verdict: isolate(:both) }
  taint = Clash { first: 2, second: 4, verdict: caution(:second) }
  expect rules.clashes(shelf, "caution") == [corrosion, fire, taint]
  expect rules.clashes(shelf, "separate") == [corrosion, fire]
  expect rules.clashes(shelf, "isolate") == [fire]
}

test "an item doesn't clash with itself, but two equal items can" {
  rules = RuleSet.new(warehouse())
  expect rules.clashes([], "caution").is_empty()
  expect rules.clashes([["fuel"]], "caution").is_empty()
  expect rules.clashes([["fuel"], ["fuel"], ["fuel"]], "caution").map(it => (it.first, it.second))
    == [(0, 1), (0, 2), (1, 2)]
}

test "an exception for one item doesn't hide another's clash" {
  rules = RuleSet.new(warehouse_except("acid with base", "sealed", "base"))
  expect rules.clashes([["acid", "sealed"], ["acid"], ["base"]], "caution")
    == [Clash { first: 1, second: 2, verdict: separate(:both) }]
}

test "clashes refuses an unknown name, even with nothing to compare" {
  rules = RuleSet.new(warehouse())
  expect rules.clashes([], "x") fails :unknown(:outcome, "x")
  expect rules.clashes([["x"]], "caution") fails :unknown(:tag, "x")
}

test "a random group has the model's clashes" (seed: u64) {
  World { definition, items } = World(seed)
  rules = RuleSet.new(definition)
  for limit, outcome in definition.outcomes {
    var expected = List<Clash>()
    for first in 0..items.size {
      for second in first + 1..items.size {
        verdict = model.resolve(definition, items[first], items[second]) else continue
        if verdict.severity >= limit { expected.push(Clash { first, second, verdict }) }
      }
    }

    expect rules.clashes(items, outcome) == expected
  }
}

test "a newcomer can join the groups where it harms nobody, and nobody harms it" {
  rules = RuleSet.new(warehouse())
  shelves: List<List<List<Text>>> = [[["food"], ["base"]], [], [["metal"]], [["smelly"], ["fuel"]]]
  expect rules.joinable_groups(["vinegar"], shelves, "separate") == [1, 3]
  expect rules.joinable_groups(["nitric acid"], shelves, "isolate") == [0, 1, 2]
  expect rules.joinable_groups(["food"], shelves, "caution") == [0, 1, 2]
  expect rules.joinable_groups(["food"], [], "caution").is_empty()
}

test "a clash that a group already has doesn't keep a newcomer out" {
  rules = RuleSet.new(warehouse())
  expect rules.joinable_groups(["food"], [[["acid"], ["base"]]], "caution") == [0]
}

test "joinable_groups refuses an unknown name, even in a group that's ruled out" {
  rules = RuleSet.new(warehouse())
  expect rules.joinable_groups([], [], "x") fails :unknown(:outcome, "x")
  expect rules.joinable_groups(["x"], [], "caution") fails :unknown(:tag, "x")
  expect rules.joinable_groups(["acid"], [[["base"], ["x"]]], "caution") fails :unknown(:tag, "x")
}

test "joinable_groups blames an unknown outcome first, and then the newcomer" {
  rules = RuleSet.new(workshop())
  expect rules.joinable_groups(["asid"], [[["bass"]]], "severe") fails :unknown(:outcome, "severe")
  expect rules.joinable_groups(["asid"], [[["bass"]]], "caution") fails :unknown(:tag, "asid")
}

test "a group is offered just when joining it adds no clash" (seed: u64) {
  World { definition, items } = World(seed)
  rules = RuleSet.new(definition)
  shelves = items.chunks(3).map(chunk => copy chunk)
  for outcome in definition.outcomes {
    for newcomer in items {
      var expected = List<Size>()
      for at, shelf in shelves {
        joined = shelf + [newcomer]
        if rules.clashes(joined, outcome) == rules.clashes(shelf, outcome) { expected.push(at) }
      }

      expect rules.joinable_groups(newcomer, shelves, outcome) == expected
    }
  }
}
