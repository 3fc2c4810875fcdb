import interactions { Definition, Exception, Rule, RuleSet, Tag }
import ./model
import ./worlds { World }

test "every pair gets the model's verdict" (seed: u64) {
  World { definition, items } = World(seed)
  rules = RuleSet.new(definition)
  for a in items {
    for b in items {
      expect rules.resolve(a, b) == model.resolve(definition, a, b)
    }
  }
}

test "the order of the tags, rules and exceptions changes nothing" (seed: u64) {
  World { definition, items } = World(seed)
  rules = RuleSet.new(definition)
  reordered = RuleSet.new(Definition {
    outcomes: definition.outcomes,
    tags: definition.tags.reversed(),
    rules: definition.rules.reversed(),
    exceptions: definition.exceptions.reversed(),
  })

  for a in items {
    for b in items {
      expect rules.resolve(a, b) == reordered.resolve(a.reversed(), b)
    }
  }
}

// Gives each tag more rules, and each rule more exceptions, all about tags that no item has.
fn padded(take definition: Definition, count: Size) -> Definition {
  unused = List.filled_by(count, i => "unused {i}")
  exceptions = definition.rules.flat_map(rule => unused.map(second => Exception {
    rule: rule.name,
    first: rule.first,
    second,
  }))

  rules = definition.tags.flat_map(tag => unused.map(second => Rule {
    name: "{tag.name} with {second}",
    first: tag.name,
    second,
    outcome: definition.outcomes[0],
  }))

  definition.tags.append(unused.map(name => Tag { name }))
  definition.rules.append(rules)
  definition.exceptions.append(exceptions)
  definition
}

// Short lists are tried in turn, and long ones are looked up, so this tries both and a mix.
test "rules and exceptions for other tags change nothing, however many" (seed: u64) {
  World { definition, items } = World(seed)
  expected = items.map(a => items.map(b => model.resolve(definition, a, b)))
  for count in [10, 150] {
    rules = RuleSet.new(padded(definition, count))
    expect items.map(a => items.map(b => rules.resolve(a, b))) == expected
  }
}

fn severity(rules: RuleSet, a: [Text], b: [Text]) -> Int { rules.resolve(a, b)?.severity else -1 }

test "a new rule never makes a pair safer, and an exception never makes it worse" (seed: u64) {
  World { definition, items } = World(seed)
  rules = RuleSet.new(definition)
  strict = RuleSet.new(Definition { ..definition, exceptions: [] })
  fewer = RuleSet.new(Definition {
    ..definition,
    rules: definition.rules[1..],
    exceptions: definition.exceptions.filter(each => each.rule != definition.rules[0].name),
  })

  for a in items {
    for b in items {
      expect severity(fewer, a, b) <= severity(rules, a, b) <= severity(strict, a, b)
    }
  }
}

test "a rule between two tags is as strict when it's symmetric as when it's one-way" (seed: u64) {
  World { definition, items } = World(seed)
  var directed = copy definition
  for edit rule in directed.rules {
    if rule.first != rule.second { rule.direction = :one_way }
  }

  (rules, directed_rules) = (RuleSet.new(definition), RuleSet.new(directed))
  for a in items {
    for b in items {
      expect severity(rules, a, b) == severity(directed_rules, a, b)
    }
  }
}

test "the random worlds have every kind of answer, and exceptions that matter" {
  var answers = Map<Text, Int>()
  for seed in 0..100 {
    World { definition, items } = World(u64(seed))
    rules = RuleSet.new(definition)
    strict = RuleSet.new(Definition { ..definition, exceptions: [] })
    for a in items {
      for b in items {
        answers.increment(
          if rules.resolve(a, b) is some(found) { found.actor.name } else { "none" }
        )
        if rules.resolve(a, b) != strict.resolve(a, b) { answers.increment("excepted") }
      }
    }
  }

  for kind in ["first", "second", "both", "none", "excepted"] { expect answers[kind] >= 100 }
}
