// A list of items, by kind.
import bitset { BitSet }
import ./kinds { Kinds, Sorter, is_numbered_in_order }
import ./profiles { is_nondecreasing }

pub type Roster { pub readonly kinds: Kinds, pub readonly kind_of: List<Size> }
  claim every kind in @kind_of { kind < @kinds.count() }
  claim is_numbered_in_order(@kind_of, @kinds.count())

pub fn Roster.of(items: [List<Size>]) -> Roster {
  proved require every item in items { is_nondecreasing(item) }
  claim never panics
  claim result.kind_of.size == items.size
  claim every profile in result.kinds.profiles { items.has(profile.tags) }
  claim every i in 0..items.size { result.tags(i) == items[i] }

  var sorter = Sorter.new()
  kind_of = sorter.sort(items)
  Roster { kinds: sorter.kinds(), kind_of }
}

// Returns the positions of each kind's items.
pub fn Roster.items_of_each(self) -> List<List<Size>> {
  claim never panics
  claim @has_items(result)

  var items = List.filled(@kinds.count(), List<Size>())
  for at, kind in @kind_of { items[kind].push(at) }
  items
}

// Returns the positions of these kinds' items, in order, from `start` on.
pub fn Roster.items_of_any(self, items_of: [List<Size>], kinds: [Size], start: Size) -> List<Size> {
  proved require @has_items(items_of) and every kind in kinds { kind < items_of.size }
  claim never panics
  claim every at in result { at < @kind_of.size and kinds.has(@kind_of[at]) }
  claim every at, kind in @kind_of {
    if at >= start and kinds.has(kind) { result.has(at) }
  }

  claim every i in 1..result.size { result[i - 1] < result[i] }

  var found = BitSet.new()
  for done, kind in kinds {
    invariant every at: Size {
      found.has(at) == (start <= at < @kind_of.size and kinds[..done].has(@kind_of[at]))
    }

    spec before = found
    for count, item in items_of[kind] {
      invariant every at: Size {
        found.has(at) == (before.has(at) or (at >= start and items_of[kind][..count].has(at)))
      }

      if item >= start { found.add(item) }
    }
  }

  found.list()
}

pub spec fn Roster.has_items(self, items: [List<Size>]) -> Bool {
  items.size == @kinds.count()
    and (every at, kind in @kind_of { items[kind].has(at) })
    and every kind, listed in items {
      every at in listed { at < @kind_of.size and @kind_of[at] == kind }
    }
}

pub spec fn Roster.tags(self, item: Int) -> [Size] {
  require 0 <= item < @kind_of.size

  @kinds.profiles[@kind_of[item]].tags
}
