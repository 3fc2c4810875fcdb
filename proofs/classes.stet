// The lemmas about merging kinds into classes.
part of classes

// If two kinds share a row, then any other row's cell for one of them is right for the other.
proof fn columns_agree(
  rules: [Rule],
  profiles: [Profile],
  p: Size,
  example: Size,
  q: Size,
  row: [Cell],
  shared: [Cell],
) {
  require p < profiles.size and example < profiles.size and q < profiles.size
  require is_right_row(rules, profiles, p, row)
  require is_right_row(rules, profiles, example, shared)
    and is_right_row(rules, profiles, q, shared)
  claim is_right_cell(rules, profiles, p, q, row[example])
}

// If every severity counts, a row has each pair's own ruling.
proof fn row_is_right(rules: [Rule], profiles: [Profile], p: Size, row: Row) {
  require p < profiles.size <= Size.max_items()
    and is_row_of(rules, profiles[p].tags, profiles, any_severity, row)
  claim every q, other in profiles {
    is_right_ruling(rules, profiles[p].tags, other.tags, row.ruling(q))
  }

  claim every q in 0..profiles.size {
    if row.ruling(q) is some(ruling) {
      any rule in rules { rule.severity == ruling.severity }
    }
  }
}

// If two kinds have the same rulings, the cells for one are right for the other.
proof fn twins_share_cells(
  rules: [Rule],
  profiles: [Profile],
  p: Size,
  rulings: Row,
  twin: Size,
  same: Row,
  cells: [Cell],
) {
  require p < profiles.size <= Size.max_items()
    and is_row_of(rules, profiles[p].tags, profiles, any_severity, rulings)
  require twin < profiles.size
    and is_row_of(rules, profiles[twin].tags, profiles, any_severity, same)
  require is_right_row(rules, profiles, twin, cells)
    and every at: Size { rulings.ruling(at) == same.ruling(at) }
  claim is_right_row(rules, profiles, p, cells)

  // The twin's cells and its row are both right, so they say the same.
  row_is_right(rules, profiles, twin, same)
}

// No pair has two right cells.
proof fn cell_is_unique(
  rules: [Rule],
  profiles: [Profile],
  p: Int,
  q: Int,
  one: Cell,
  other: Cell,
) {
  require is_right_cell(rules, profiles, p, q, one) and is_right_cell(rules, profiles, p, q, other)
  claim one == other
}

// Some item tells apart any two that are in different classes.
pub proof fn some_item_tells_apart(classes: Classes, i: Size, j: Size) {
  require i < classes.class_of.size and j < classes.class_of.size
  claim if classes.class_of[i] != classes.class_of[j] {
    any k in 0..classes.class_of.size { classes.of_items(i, k) != classes.of_items(j, k) }
  }
}
