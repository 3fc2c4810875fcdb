// Sorts items into kinds. Two items are of one kind if they have the same tags. A large stock has
// far fewer kinds than items, so work that's done for each pair of kinds stays small.
import ./profiles { Profile, is_nondecreasing }

// Kinds are numbered from 0, in the order of their first items, and each has a profile of its tags.
pub type Kinds { pub readonly profiles: List<Profile> }

pub fn Kinds.count(self) -> Size { @profiles.size }

// The tags of each kind that has been seen so far. They're only kept until all items are sorted.
pub type Sorter { seen: Set<List<Size>> }
  claim every tags in @seen.keys() { is_nondecreasing(tags) }

pub fn Sorter.new() -> Sorter {
  claim result.count() == 0

  Sorter { seen: Set() }
}

pub fn Sorter.count(self) -> Size { @seen.size }

// Returns each item's kind, and adds those that are new. An item is the list of its tags' numbers.
pub fn Sorter.sort(edit self, items: [List<Size>]) -> List<Size> {
  proved require every item in items { is_nondecreasing(item) }
  claim never panics
  claim are_kinds_of(@tags(), items, result)
  claim @count() >= (old self).count()
  claim every kind, tags in @tags() {
    if kind < (old self).count() { tags == (old self).tags()[kind] } else { items.has(tags) }
  }

  claim if (old self).count() == 0 { is_numbered_in_order(result, @count()) }

  var found = List<Size>()
  for tags in items {
    @seen.add(tags)
    found.push(@seen.position(tags) else panic("it was just added"))
  }

  found
}

pub fn Sorter.kinds(self) -> Kinds {
  claim never panics
  claim result.count() == @count()
  claim every kind, profile in result.profiles { profile.tags == @tags()[kind] }

  Kinds { profiles: List.filled_by(@seen.size, kind => Profile.of(@seen.key_at(kind))) }
}

// The claims above are written in these terms, which are never compiled.

// Whether each item has just the tags of the kind that's listed for it.
pub spec fn Kinds.describe(self, items: [List<Size>], kind_of: [Size]) -> Bool {
  kind_of.size == items.size
    and every at, kind in kind_of { kind < @profiles.size and @profiles[kind].tags == items[at] }
}

// The same while they're being sorted, when the kinds are only lists of tags.
pub spec fn are_kinds_of(tags: [List<Size>], items: [List<Size>], kind_of: [Size]) -> Bool {
  kind_of.size == items.size
    and every at, kind in kind_of { kind < tags.size and tags[kind] == items[at] }
}

pub spec fn Sorter.tags(self) -> [List<Size>] { @seen.keys() }

// Whether each number below `count` is used, and is first used before any higher one is.
pub spec fn is_numbered_in_order(numbers: [Size], count: Int) -> Bool {
  (every number in 0..count {
    any each in numbers { each == number }
  })
    and every at, number in numbers {
      every lower in 0..number {
        any earlier in 0..at { numbers[earlier] == lower }
      }
    }
}
