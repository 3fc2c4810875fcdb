fn one_way(first: Size, second: Size, severity: Size = 1) -> Rule {
  Rule { tags: TagPair { first, second }, direction: :one_way, severity, exceptions: [] }
}

test "an item's ways are those of the severe rules whose other tag someone has" {
  for_nobody = List.filled(each(0, 20), one_way(0, 9))
  book = Rulebook.new([one_way(0, 1), one_way(2, 0), one_way(0, 1, severity: 0)] + for_nobody, 10)
  others = Holders.of([Profile.of([1, 2, 3, 4])])
  expect ways_between(book, [0], others, 1)
    == [Way { rule: 0, is_first: true }, Way { rule: 1, is_first: false }]
}

test "exceptions are found from either side, whether they're few or many" {
  approved = List.filled_by(each(2, 50), at => Size(at))
  rule = Rule {
    ..one_way(0, 1),
    exceptions: approved.map(at => TagPair { first: 10 + at, second: 1 }),
  }

  others = Holders.of(List.filled_by(60, at => Profile.of([0, 10 + at])) + [Profile.of([1])])
  as_target =
    Exemptions.new(rule, rule.exceptions, Way { rule: 0, is_first: false }, others, others, 61)
  expect as_target.of_item([1], others).list() == approved

  as_actor =
    Exemptions.new(rule, rule.exceptions, Way { rule: 0, is_first: true }, others, others, 61)
  expect as_actor.of_item([0, 10], others).list() == [60]
  expect as_actor.of_item([0, 69], others).is_empty()
}
