// With this many items, rules are applied to sets of bits, and long lists of exceptions are
// indexed. The answers are compared with ones that are worked out a pair at a time.
import interactions { Clash, DeliveredItem, Group, NewGroups, RuleSet }
import ./plan_model
import ./worlds { World }

test "a large random group has the clashes that its pairs have" {
  World { definition, items } = World.populous(u64(each(0..12)))
  rules = RuleSet.new(definition)
  var pairs = List<Clash>()
  for first in 0..items.size {
    for second in first + 1..items.size {
      verdict = rules.resolve(items[first], items[second]) else continue
      pairs.push(Clash { first, second, verdict })
    }
  }

  for limit, outcome in definition.outcomes {
    expect rules.clashes(items, outcome) == pairs.filter(pair => pair.verdict.severity >= limit)
  }
}

test "a large random matrix has its pairs' verdicts, in as few classes as can be" {
  World { definition, items } = World.populous(u64(each(0..12)))
  rules = RuleSet.new(definition)
  matrix = rules.matrix(items)
  expected = items.map(a => items.map(b => rules.resolve(a, b)))
  for i in 0..items.size {
    for j in 0..items.size {
      expect matrix.between(i, j) == expected[i][j]
      expect (matrix.class_of(i) == matrix.class_of(j)) == (expected[i] == expected[j])
    }
  }
}

test "a large random delivery gets the model's plan" {
  set_time_limit(120s)
  World { definition, items } = World.populous(u64(each(0..12)))
  delivery = items[..40].map(tags => DeliveredItem { tags, size: 1 })
  existing = items[40..70].chunks(3).map(members => Group { members, room: 4 })
  spare = NewGroups { at_most: 1, room: 4 }
  lots = List.filled_by(delivery.size, at => "lot {at / 2}")
  limit = definition.outcomes.size / 3
  expect RuleSet.new(definition).place(delivery, existing, spare, definition.outcomes[limit], lots)
    == plan_model.place(definition, delivery, existing, spare, limit, lots)
}
