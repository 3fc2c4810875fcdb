// The verdicts for every pair in a list of items, as a table with a row and a column for each
// class.
import ./classes { Classes }
import ./names { Names }
import ./verdict { Verdict, ruling_in }

// Two items share a class if they get the same verdict with every item in the list, themselves
// included. A matrix doesn't need the rule set that made it.
pub type Matrix { classes: Classes, outcomes: Names }
  claim @classes.is_below(@outcomes.all.size)

pub fn of(take classes: Classes, outcomes: Names) -> Matrix {
  proved require classes.is_below(outcomes.all.size)

  Matrix { classes, outcomes }
}

pub fn Matrix.item_count(self) -> Size { @classes.class_of.size }

pub fn Matrix.class_count(self) -> Size { @classes.count() }

// Classes are numbered from 0, in the order of their first items.
pub fn Matrix.class_of(self, item: Size) -> Size {
  require item < @item_count()
  claim never panics
  claim terminates

  @classes.class_of[item]
}

// Returns each class's items, in order.
pub fn Matrix.members(self) -> List<List<Size>> {
  claim never panics
  claim terminates

  var members = List.filled(@class_count(), List<Size>())
  for item, class in @classes.class_of { members[class].push(item) }
  members
}

// Returns the verdict for the items at these positions. If the two are the same, that's what
// happens when the item meets another just like it.
pub fn Matrix.between(self, first: Size, second: Size) -> Verdict? {
  require first < @item_count() and second < @item_count()
  claim never panics
  claim terminates
  claim ruling_in(result) == @classes.of_items(first, second)
  claim if result is some(found) { found.outcome == @outcomes.name(found.severity) }

  @between_classes(@class_of(first), @class_of(second))
}

// Returns the verdict for any item of the first class with any item of the second.
pub fn Matrix.between_classes(self, first: Size, second: Size) -> Verdict? {
  require first < @class_count() and second < @class_count()
  claim never panics
  claim terminates

  verdict.of(try @classes.ruling(first, second), @outcomes)
}
