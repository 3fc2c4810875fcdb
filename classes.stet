// Merges items that behave alike into classes, and keeps one ruling for each pair of classes. Each
// item is the list of its tags' numbers.
import ./roster { Roster }
import ./rulebook { Actor, Profile, Rule, Rulebook, Ruling, is_right_ruling }

// A `Ruling?` packed into four bytes, since there's one for every pair.
type Cell = u32

fn pack(ruling: Ruling?) -> Cell {
  claim unpack(result) == ruling

  Ruling { severity, actor } = ruling else return 0
  u32(1 + 3 * severity + Int(actor))
}

fn unpack(cell: Cell) -> Ruling? {
  if cell == 0 { return none }
  Ruling { severity: (Int(cell) - 1) / 3, actor: Actor.all[(Int(cell) - 1) % 3] }
}

// Classes are numbered in the order of their first items.
pub type Classes { pub readonly class_of: List<Size>, cells: List<List<Cell>> }

pub fn Classes.new(book: Rulebook, items: [List<Size>]) -> Classes {
  roster = Roster.of(items)

  // A profile's row has its rulings with every profile, and equal rows make one class. Only rows
  // need comparing, since each column is a row with its roles swapped.
  var rows = Set<List<Cell>>(), class_of_profile = List<Size>(), examples = List<Size>()
  for number, profile in roster.profiles {
    row = roster.profiles.map(other => pack(book.decide(profile, other)))
    if rows.add(row) { examples.push(number) }
    class_of_profile.push(rows.position(row) else panic("it was just added"))
  }

  Classes {
    class_of: roster.profile_of.map(profile => class_of_profile[profile]),
    cells: rows.map(row => examples.map(example => row[example])),
  }
}

pub fn Classes.count(self) -> Size { @cells.size }

pub fn Classes.ruling(self, first: Size, second: Size) -> Ruling? { unpack(@cells[first][second]) }
