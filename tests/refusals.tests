// A definition is refused just when something's wrong with it, and the problem says what.
import interactions { Definition, Exception, Problem, RuleSet, Tag }
import random
import ./model
import ./samples { workshop }
import ./worlds { World }

fn problem_with(definition: Definition) -> Problem? {
  _ = RuleSet.new(definition) catch problem { return problem }
  none
}

fn expect_fair_answer(definition: Definition) {
  match problem_with(definition) {
    none => expect model.name_problems(definition).is_empty() and not model.has_cycle(definition)
    some(:tag_cycle(names)) => expect model.is_cycle(definition, names)
    some(problem) => expect model.name_problems(definition).has(problem)
  }
}

// Changes one name, or adds a parent. The result may still be valid.
fn damage(edit definition: Definition, edit rng: random.Rng) {
  tag = rng.below(definition.tags.size)
  rule = rng.below(definition.rules.size)
  outcome = rng.below(definition.outcomes.size)
  tag_name = a_name(definition.tags.map(each => each.name), edit rng)
  rule_name = a_name(definition.rules.map(each => each.name), edit rng)
  outcome_name = a_name(definition.outcomes, edit rng)
  var exception = Exception {
    rule: definition.rules[rule].name,
    first: definition.tags[tag].name,
    second: definition.tags[tag].name,
  }

  match rng.below(16) {
    0 => definition.tags[tag].name = tag_name
    1 => definition.outcomes[outcome] = outcome_name
    2 => definition.rules[rule].name = rule_name
    3 => definition.rules[rule].first = tag_name
    4 => definition.rules[rule].second = tag_name
    5 => definition.rules[rule].outcome = outcome_name
    6 => exception.rule = rule_name
    7 => exception.first = tag_name
    8 => exception.second = tag_name
    else => {
      edit parents = definition.tags[tag].parents
      parents.insert(rng.below(parents.size + 1), tag_name)
    }
  }

  definition.exceptions.insert(rng.below(definition.exceptions.size + 1), exception)
}

// Returns one of the names, which is sometimes misspelled.
fn a_name(names: [Text], edit rng: random.Rng) -> Text {
  name = names[rng.below(names.size)]
  match rng.below(8) {
    0 => name.upper_ascii()
    1 => "{name} "
    else => name
  }
}

fn damaged(seed: u64) -> Definition {
  var definition = World(seed).definition, rng = random.new(~seed)
  for _ in 0..=rng.below(3) { damage(edit definition, edit rng) }
  definition
}

test "a damaged definition is refused just when the model finds a problem" (seed: u64) {
  expect_fair_answer(damaged(seed))
}

test "the damaged definitions have every kind of problem, and some have none" {
  var answers = Map<Text, Int>()
  for seed in 0..1000 {
    answers.increment(match problem_with(damaged(u64(seed))) {
      none => "none"
      some(:unknown(kind, _)) => "unknown {kind.name}"
      some(:duplicate(kind, _)) => "duplicate {kind.name}"
      some(:tag_cycle(names)) => if names.size == 1 { "own parent" } else { "longer cycle" }
    })
  }

  expect answers.size == 9 and answers.all((_, count) => count >= 10)
}

test "each hierarchy of three tags is refused just when it has a cycle" {
  choices: List<List<Text>> = [
    [],
    ["a"],
    ["b"],
    ["c"],
    ["a", "b"],
    ["b", "a"],
    ["a", "c"],
    ["c", "a"],
    ["b", "c"],
    ["c", "b"],
    ["a", "a"],
    ["a", "b", "c"],
    ["c", "b", "a"],
  ]

  for a in choices {
    for b in choices {
      for c in choices {
        tags: List<Tag> = [
          Tag { name: "a", parents: a },
          Tag { name: "b", parents: b },
          Tag { name: "c", parents: c },
        ]
        expect_fair_answer(Definition { outcomes: [], tags, rules: [] })
      }
    }
  }
}

test "of several problems, a cycle is blamed first, then an outcome, and then an exception's tag" {
  var definition = workshop()
  definition.exceptions.push(Exception { rule: "hot", first: "acid", second: "bass" })
  expect RuleSet.new(definition) fails :unknown(:tag, "bass")

  definition.outcomes.push("caution")
  expect RuleSet.new(definition) fails :duplicate(:outcome, "caution")

  definition.tags[2] = Tag { name: "metal", parents: ["metal"] }
  expect RuleSet.new(definition) fails :tag_cycle(["metal"])
}
