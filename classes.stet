// Merges items that behave alike into classes, and keeps one ruling for each pair of classes. Each
// item is the list of its tags' numbers.
part proofs/classes

import ./crowd { Crowd }
import ./kinds { is_numbered_in_order }
import ./profiles { Profile, is_nondecreasing }
import ./roster { Roster }
import ./rows { Row, is_row_of }
import ./rule_meaning { are_below, is_right_ruling }
import ./rulebook { Rulebook }
import ./rulings { Actor, Rule, Ruling, any_severity }

// A `Ruling?` packed into four bytes, since there's one for every pair.
type Cell = u32

// The most outcomes that fit in a cell, which has three values for each and one for none.
pub const max_outcomes = Int(u32.max_value()) / 3

fn pack(ruling: Ruling?) -> Cell {
  proved require if ruling is some(given) { given.severity < max_outcomes }
  claim never panics
  claim unpack(result) == ruling

  Ruling { severity, actor } = ruling else return 0
  u32(1 + 3 * severity + Int(actor))
}

fn unpack(cell: Cell) -> Ruling? {
  if cell == 0 { return none }
  Ruling { severity: (Int(cell) - 1) / 3, actor: Actor.all[(Int(cell) - 1) % 3] }
}

// Classes are numbered in the order of their first items.
pub type Classes { pub readonly class_of: List<Size>, cells: List<List<Cell>> }
  claim every class in @class_of { class < @cells.size }
  claim every row in @cells { row.size == @cells.size }
  claim is_numbered_in_order(@class_of, @cells.size)
  // No two classes could be merged.
  claim every d in 0..@cells.size {
    every c in 0..d { rows_differ(@cells[c], @cells[d]) }
  }

pub fn Classes.new(book: Rulebook, items: [List<Size>]) -> Classes {
  proved require are_below(book.rules, max_outcomes)
    and every item in items { is_nondecreasing(item) }
  claim never panics
  claim every outcome_count: Size {
    if are_below(book.rules, outcome_count) { result.is_below(outcome_count) }
  }

  claim result.class_of.size == items.size
  claim every i in 0..items.size {
    every j in 0..items.size {
      is_right_ruling(book.rules, items[i], items[j], result.of_items(i, j))
    }
  }

  roster = Roster.of(items)
  Classes { class_of, cells } = merge(book, roster.kinds.profiles)
  prove every at, kind in roster.kind_of {
    every lower in 0..class_of[kind] {
      any earlier in 0..at { class_of[roster.kind_of[earlier]] == lower }
    }
  } by {
    prove any before in 0..kind { class_of[before] == lower }
  }

  Classes { class_of: roster.kind_of.map(kind => class_of[kind]), cells }
}

// Sorts kinds into classes. A kind's row has its rulings with every kind, and equal rows
// make one class. Only rows need comparing, since each column is a row with its roles swapped.
fn merge(book: Rulebook, profiles: [Profile]) -> Classes {
  proved require are_below(book.rules, max_outcomes)
  claim never panics
  claim every outcome_count: Size {
    if are_below(book.rules, outcome_count) { result.is_below(outcome_count) }
  }

  claim result.class_of.size == profiles.size
  claim every p in 0..profiles.size {
    every q in 0..profiles.size {
      is_right_cell(
        book.rules,
        profiles,
        p,
        q,
        result.cells[result.class_of[p]][result.class_of[q]],
      )
    }
  }

  (rows, class_of, examples) = distinct_rows(book, profiles)
  prove every p in 0..profiles.size {
    every q in 0..profiles.size {
      is_right_cell(book.rules, profiles, p, q, rows.keys()[class_of[p]][examples[class_of[q]]])
    }
  } by {
    columns_agree(
      book.rules,
      profiles,
      p,
      examples[class_of[q]],
      q,
      rows.keys()[class_of[p]],
      rows.keys()[class_of[q]],
    )
  }

  prove every c in 0..rows.size {
    is_right_row(book.rules, profiles, examples[c], rows.keys()[c])
  }

  prove every row in rows.keys() { row.size == profiles.size }
  prove every row in rows.keys() {
    every cell in row {
      if unpack(cell) is some(ruling) {
        any rule in book.rules { rule.severity == ruling.severity }
      }
    }
  }

  // A row loses nothing when it's cut down to one column for each class.
  prove every c in 0..rows.size {
    every q in 0..profiles.size { rows.keys()[c][examples[class_of[q]]] == rows.keys()[c][q] }
  } by {
    prove is_right_cell(book.rules, profiles, examples[c], q, rows.keys()[c][examples[class_of[q]]])
    cell_is_unique(
      book.rules,
      profiles,
      examples[c],
      q,
      rows.keys()[c][examples[class_of[q]]],
      rows.keys()[c][q],
    )
  }

  prove every example in examples { example < profiles.size }
  cells = rows.keys().map(row => examples.map(example => row[example]))
  prove every c in 0..rows.size {
    every q in 0..profiles.size { cells[c][class_of[q]] == rows.keys()[c][q] }
  }

  prove every d in 0..rows.size {
    every c in 0..d { rows_differ(cells[c], cells[d]) }
  } by {
    prove rows.keys()[c] != rows.keys()[d]
    prove any q in 0..profiles.size { rows.keys()[c][q] != rows.keys()[d][q] }
    prove any q in 0..profiles.size { cells[c][class_of[q]] != cells[d][class_of[q]] }
  }

  Classes { class_of, cells }
}

// Returns the different rows, which of them each kind has, and the first kind to have each.
fn distinct_rows(book: Rulebook, profiles: [Profile]) -> (Set<List<Cell>>, List<Size>, List<Size>) {
  proved require are_below(book.rules, max_outcomes)
  claim never panics
  claim result.1.size == profiles.size and is_numbered_in_order(result.1, result.0.size)
  claim are_rows_of(book.rules, profiles, result.0.keys(), result.1)
  claim result.2.size == result.0.size and are_examples_of(result.1, result.2)

  crowd = Crowd.new(book, profiles, any_severity, askers: profiles)
  var seen = Map<u64, Size>()
  var rows = Set<List<Cell>>(), class_of = List<Size>(), examples = List<Size>()
  for number in 0..profiles.size {
    invariant class_of.size == number and examples.size == rows.size
    invariant is_numbered_in_order(class_of, rows.size)
    invariant are_rows_of(book.rules, profiles, rows.keys(), class_of)
    invariant are_examples_of(class_of, examples)
    invariant every _, earlier in seen { earlier < number }

    // Writing a row out takes a step for every kind, so it's skipped for one that has been seen.
    rulings = crowd.row(profiles[number])
    twin = copy seen.get_or_insert(rulings.fingerprint(), number)
    if twin < number and rulings.matches(crowd.row(profiles[twin])) {
      prove is_right_row(book.rules, profiles, number, rows.keys()[class_of[twin]]) by {
        twins_share_cells(
          book.rules,
          profiles,
          number,
          rulings,
          twin,
          crowd.row(profiles[twin]),
          rows.keys()[class_of[twin]],
        )
      }

      class_of.push(class_of[twin])
      continue
    }

    proof row_is_right(book.rules, profiles, number, rulings)
    row = cells_of(rulings, profiles.size)
    if rows.add(row) { examples.push(number) }
    class_of.push(rows.position(row) else panic("it was just added"))
  }

  (rows, class_of, examples)
}

fn cells_of(row: Row, count: Size) -> List<Cell> {
  proved require every at in 0..count {
    if row.ruling(at) is some(ruling) { ruling.severity < max_outcomes }
  }

  claim never panics
  claim result.size == count and every at, cell in result { unpack(cell) == row.ruling(at) }

  List.filled_by(count, at => pack(row.get(at)))
}

pub fn Classes.count(self) -> Size { @cells.size }

pub fn Classes.ruling(self, first: Size, second: Size) -> Ruling? {
  require first < @count() and second < @count()

  unpack(@cells[first][second])
}

// The claims above are written in these terms, which are never compiled.

pub spec fn Classes.of_items(self, i: Int, j: Int) -> Ruling? {
  require 0 <= i < @class_of.size and 0 <= j < @class_of.size

  unpack(@cells[@class_of[i]][@class_of[j]])
}

// Whether every severity in the table is that of one of this many outcomes.
pub spec fn Classes.is_below(self, outcome_count: Int) -> Bool {
  every row in @cells {
    every cell in row {
      if unpack(cell) is some(ruling) { ruling.severity < outcome_count }
    }
  }
}

spec fn rows_differ(one: [Cell], other: [Cell]) -> Bool {
  any column in 0..min(one.size, other.size) { one[column] != other[column] }
}

spec fn is_right_cell(rules: [Rule], profiles: [Profile], p: Int, q: Int, cell: Cell) -> Bool {
  0 <= p < profiles.size
    and 0 <= q < profiles.size
    and is_right_ruling(rules, profiles[p].tags, profiles[q].tags, unpack(cell))
}

spec fn is_right_row(rules: [Rule], profiles: [Profile], p: Int, row: [Cell]) -> Bool {
  row.size == profiles.size
    and every q in 0..row.size { is_right_cell(rules, profiles, p, q, row[q]) }
}

spec fn are_rows_of(
  rules: [Rule],
  profiles: [Profile],
  rows: [List<Cell>],
  class_of: [Size],
) -> Bool {
  every p, class in class_of {
    class < rows.size and is_right_row(rules, profiles, p, rows[class])
  }
}

spec fn are_examples_of(class_of: [Size], examples: [Size]) -> Bool {
  every class, example in examples { example < class_of.size and class_of[example] == class }
}
