// The verdicts for every pair in a list of items, as a table with a row and a column for each
// class.
import ./classes { Classes, some_item_tells_apart }
import ./names { Names }
import ./verdict { Verdict, ruling_in }

// Two items share a class if they get the same verdict with every item in the list, themselves
// included. A matrix doesn't need the rule set that made it.
pub type Matrix { classes: Classes, outcomes: Names }
  claim @classes.is_below(@outcomes.all.size)

pub fn of(take classes: Classes, outcomes: Names) -> Matrix {
  proved require classes.is_below(outcomes.all.size)

  Matrix { classes, outcomes }
}

pub fn Matrix.item_count(self) -> Size { @classes.class_of.size }

pub fn Matrix.class_count(self) -> Size { @classes.count() }

// Classes are numbered from 0, in the order of their first items.
pub fn Matrix.class_of(self, item: Size) -> Size {
  require item < @item_count()
  claim never panics
  claim terminates
  claim every lower in 0..result {
    any earlier in 0..item { @classes.class_of[earlier] == lower }
  }

  @classes.class_of[item]
}

// Returns each class's items, in order.
pub fn Matrix.members(self) -> List<List<Size>> {
  claim never panics
  claim terminates
  claim result.size == @class_count()
  claim every item in 0..@item_count() { result[@class_of(item)].has(item) }
  claim every class, items in result {
    not items.is_empty()
      and (every item in items { item < @item_count() and @class_of(item) == class })
      and every i in 1..items.size { items[i - 1] < items[i] }
  }

  var members = List.filled(@class_count(), List<Size>())
  for item, class in @classes.class_of {
    invariant every c, items in members {
      (every each in items { each < item and @classes.class_of[each] == c })
        and every i in 1..items.size { items[i - 1] < items[i] }
    }

    members[class].push(item)
  }

  members
}

// Returns the verdict for the items at these positions. If the two are the same, that's what
// happens when the item meets another just like it.
pub fn Matrix.between(self, first: Size, second: Size) -> Verdict? {
  require first < @item_count() and second < @item_count()
  claim never panics
  claim terminates
  claim ruling_in(result) == @classes.of_items(first, second)
  claim if result is some(found) { found.outcome == @outcomes.name(found.severity) }

  @between_classes(@class_of(first), @class_of(second))
}

// Returns the verdict for any item of the first class with any item of the second.
pub fn Matrix.between_classes(self, first: Size, second: Size) -> Verdict? {
  require first < @class_count() and second < @class_count()
  claim never panics
  claim terminates

  verdict.of(try @classes.ruling(first, second), @outcomes)
}

// Two items share a class just when no item in the list can tell them apart.
pub proof fn alike_items_share_a_class(matrix: Matrix, i: Size, j: Size) {
  require i < matrix.item_count() and j < matrix.item_count()
  claim (matrix.class_of(i) == matrix.class_of(j))
    == every k in 0..matrix.item_count() { matrix.between(i, k) == matrix.between(j, k) }

  some_item_tells_apart(matrix.classes, i, j)
}

// Two classes have the verdict of any two of their items.
pub proof fn classes_answer_for_their_items(matrix: Matrix, i: Size, j: Size) {
  require i < matrix.item_count() and j < matrix.item_count()
  claim matrix.class_of(i) < matrix.class_count()
  claim matrix.between_classes(matrix.class_of(i), matrix.class_of(j)) == matrix.between(i, j)
}
