test "exceptions for tags that nobody has aren't gone through" {
  exceptions = List.filled_by(50, at => TagPair { first: 10 + at, second: 1 })
    + List.filled_by(50, at => TagPair { first: 0, second: 10 + at })
  rule = Rule {
    tags: TagPair { first: 0, second: 1 },
    direction: :one_way,
    severity: 1,
    exceptions,
  }

  expect ExceptionIndex.of(rule).among(rule, [0, 1, 20])
    == [TagPair { first: 0, second: 20 }, TagPair { first: 20, second: 1 }]
}
