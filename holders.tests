test "each tag's holders are found, whether they're few or many" {
  holders = Holders.of(List.filled_by(200, at => Profile.of([at % 2, 10 + at])))
  expect [0, 10, 5].map(tag => holders.count(Size(tag))) == [100, 1, 0]

  var found = BitSet.new()
  holders.add_to(edit found, [209, 5, 13])
  expect found.list() == [3, 199]
  holders.add_to(edit found, [1])
  expect found.list() == List.filled_by(100, i => Size(2 * i + 1))
}
