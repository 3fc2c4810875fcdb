import interactions { RuleSet }
import sim
import tasks
import ./model
import ./samples { caution, separate, symmetric, warehouse, warehouse_except, workshop }
import ./worlds { World }

test "items that behave alike share a class, whatever their tags" {
  rules = RuleSet.new(warehouse())
  matrix = rules.matrix([["vinegar"], ["metal"], ["nitric acid"], ["base"], ["food"], [], ["acid"]])
  expect matrix.item_count() == 7 and matrix.class_count() == 4
  expect matrix.members() == [[0, 2, 6], [1], [3], [4, 5]]
  expect matrix.class_of(6) == 0
  expect matrix.between(1, 6) == separate(:second)
  expect matrix.between_classes(0, 2) == separate(:both)
  expect matrix.between(0, 2) is none
}

test "one more item can tell two others apart" {
  rules = RuleSet.new(warehouse())
  expect rules.matrix([["vinegar"], ["nitric acid"], ["fuel"]]).members() == [[0], [1], [2]]
}

test "an exception splits a class" {
  rules = RuleSet.new(warehouse_except("acid with base", "sealed", "base"))
  expect rules.matrix([["acid"], ["acid", "sealed"], ["base"], []]).members() == [[0], [1, 3], [2]]
}

test "items that get the same verdicts from different rules share a class" {
  var definition = warehouse()
  definition.rules.push(symmetric("metal", "base", "separate"))
  definition.rules.push(symmetric("food", "base", "separate"))
  expect RuleSet.new(definition).matrix([["metal"], ["food"], ["base"]]).members() == [[0, 1], [2]]
}

test "an item that clashes with its own kind has a class of its own" {
  matrix = RuleSet.new(warehouse()).matrix([["fuel"], ["food"]])
  expect matrix.class_count() == 2 and matrix.between(0, 0) == caution(:both)
}

test "a matrix can be empty, but can't have an unknown tag" {
  rules = RuleSet.new(warehouse())
  expect rules.matrix([]).members().is_empty()
  expect rules.matrix([["acid"], ["x"]]) fails :unknown(:tag, "x")
}

test "a class or an item that's out of range is the caller's mistake" {
  matrix = RuleSet.new(workshop()).matrix([["acid"], ["acid"], ["base"]])
  expect matrix.class_count() == 2 and matrix.between(0, 2) == separate(:both)

  sim.allow_panics(3)
  expect tasks.isolated(() => matrix.between_classes(0, 2)) fails tasks.StopReport { .. }
  expect tasks.isolated(() => matrix.between(0, 3)) fails tasks.StopReport { .. }
  expect tasks.isolated(() => matrix.class_of(3)) fails tasks.StopReport { .. }
}

test "a random matrix has the model's verdicts, in as few classes as can be" (seed: u64) {
  World { definition, items } = World(seed)
  matrix = RuleSet.new(definition).matrix(items)
  expected = items.map(a => items.map(b => model.resolve(definition, a, b)))
  for i in 0..items.size {
    for j in 0..items.size {
      expect matrix.between(i, j) == expected[i][j]
      expect (matrix.class_of(i) == matrix.class_of(j)) == (expected[i] == expected[j])
    }
  }

  members = matrix.members()
  expect members.map(class => class[0]).is_sorted()
    and members.sum(class => class.size) == items.size
  for item in 0..items.size { expect members[matrix.class_of(item)].has(item) }
}
