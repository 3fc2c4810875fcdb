// The lemmas that the obstacles are proved with.
part of obstacles

// If a group bars a kind, one of its listed members clashes with that kind.
proof fn barred_by_member(stock: Stock, layout: Layout, kind: Size, group: Size, listed: [Member]) {
  require lists_members(stock, layout.group_of, group, listed)
  claim if placing.is_barred(stock, layout.group_of, group, kind) {
    any member in listed { stock.part(kind, stock.kind_of(group, member)) }
  }

  prove every at in 0..stock.delivered.size {
    if is_in(layout.group_of, at, group) { listed.has(:delivered(at)) }
  }

  prove if group < stock.existing.size {
    every at, other in stock.existing[group] {
      listed.has(:existing(at)) and stock.kind_of(group, :existing(at)) == other
    }
  }
}

// A row that's worked out for a kind has the rulings that the kind was placed by.
proof fn row_is_for_kind(stock: Stock, kind: Size, row: Row) {
  require kind < stock.delivered_count
  require is_row_of(
    stock.book.rules,
    stock.kinds.profiles[kind].tags,
    stock.kinds.profiles,
    stock.limit,
    row,
  )
  claim is_row_for(stock, kind, row)
}
