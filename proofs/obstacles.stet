// The lemmas that the obstacles are proved with.
part of obstacles

// If a group bars a kind, one of its listed members clashes with that kind.
proof fn barred_by_member(kinds: Kinds, layout: Layout, kind: Size, group: Size, listed: [Member]) {
  require lists_members(kinds, layout.group_of, group, listed)
  claim if placing.is_barred(kinds, layout.group_of, group, kind) {
    any member in listed { kinds.part(kind, kinds.of_member(group, member)) }
  }

  prove every at in 0..kinds.delivered.size {
    if is_in(layout.group_of, at, group) { listed.has(:delivered(at)) }
  }

  prove if group < kinds.existing.size {
    every at, other in kinds.existing[group] {
      listed.has(:existing(at)) and kinds.of_member(group, :existing(at)) == other
    }
  }
}

// A row that's worked out for a kind has the rulings that the kind was placed by.
proof fn row_is_for_kind(book: Rulebook, kinds: Kinds, kind: Size, row: Row) {
  require kinds.are_under(book) and kind < kinds.delivered_count
  require is_row_of(book.rules, kinds.profiles[kind].tags, kinds.profiles, kinds.limit, row)
  claim is_row_for(kinds, kind, row)
}
