test "a subset has the same positions in either form" (numbers: List<u8>, others: List<u8>) {
  step = each(1, 100)
  (positions, rest) = (numbers.map(n => Size(Int(n) * step)), others.map(n => Size(Int(n) * step)))
  var grown = Subset.sparse([])
  for at in positions { grown.add(at, 256 * step) }
  for subset in [grown, Subset.of(BitSet.of(positions))] {
    expect Set.of(subset.list()) == Set.of(positions)
    expect rest.all(at => subset.has(at) == positions.has(at))

    var bits = BitSet.of(rest)
    subset.add_to(edit bits)
    expect Set.of(bits.list()) == Set.of(rest + positions)
  }
}

test "only close positions are kept as bits" {
  expect Subset.of(BitSet.of(List.filled_by(100, i => Size(10 * i)))) is :dense(_)
  expect Subset.of(BitSet.of(List.filled_by(100, i => Size(100 * i)))) is :sparse(_)
  expect Subset.of(BitSet.of([1_000_000])) is :sparse(_)
}
