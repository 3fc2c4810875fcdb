// Random worlds have short lists. Here a list is long, and each of its entries decides an answer.
import interactions { Definition, Exception, Rule, RuleSet, Tag }
import ./samples { one_way, symmetric }

const length = 300

fn numbered(word: Str) -> List<Text> { List.filled_by(length, i => "{word} {i}") }

// Each hazard harms one victim, with an outcome of its own.
fn hazards() -> Definition {
  Definition {
    outcomes: numbered("outcome"),
    tags: (numbered("hazard") + numbered("victim")).map(name => Tag { name }),
    rules: List.filled_by(length, i => one_way("hazard {i}", "victim {i}", "outcome {i}")),
  }
}

fn expect_every_hazard(definition: Definition, item: [Text]) {
  rules = RuleSet.new(definition)
  matrix = rules.matrix(numbered("victim").map(name => [name]) + [copy item])
  for i in 0..length {
    expect rules.resolve(item, ["victim {i}"])?.outcome == "outcome {i}"
    expect matrix.between(length, i)?.outcome == "outcome {i}"
  }
}

test "every one of an item's tags counts" { expect_every_hazard(hazards(), numbered("hazard")) }

test "every one of a tag's parents counts" {
  var definition = hazards()
  definition.tags.push(Tag { name: "mixture", parents: numbered("hazard") })
  expect_every_hazard(definition, ["mixture"])
}

test "every one of a long line of ancestors counts" {
  var definition = hazards()
  for i in 1..length { definition.tags[i - 1].parents.push("hazard {i}") }
  expect_every_hazard(definition, ["hazard 0"])
}

test "every one of a rule's exceptions counts" {
  var definition = hazards()
  definition.rules = [symmetric("hazard 0", "hazard 1", "outcome 0")]
  definition.exceptions = numbered("victim")
    .map(first => Exception { rule: "hazard 0 with hazard 1", first, second: "hazard 1" })

  rules = RuleSet.new(definition)
  expect rules.resolve(["hazard 0"], ["hazard 1"]) is not none
  for tag in numbered("victim") {
    expect rules.resolve(["hazard 0", tag], ["hazard 1"]) is none
  }
}

test "a tag is never taken for another, however far apart they're declared" {
  tags = List.filled_by(5_000, i => Tag { name: "{i}" })
  rules = RuleSet.new(Definition {
    outcomes: ["harm"],
    tags: tags + [Tag { name: "absent" }],
    rules: [one_way("0", "2500", "harm")] + tags.map(tag => one_way("absent", tag.name, "harm")),
  })

  for Tag { name, .. } in tags {
    expect (rules.resolve(["0"], [name]) is not none) == (name == "2500")
  }
}
