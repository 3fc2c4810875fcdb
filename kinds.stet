// Sorts items into kinds. Two items are of one kind if they have the same tags. A large stock has
// far fewer kinds than items, so work that's done for each pair of kinds stays small.
import ./profiles { Profile, is_nondecreasing }

// Kinds are numbered from 0, in the order of their first items, and each has a profile of its tags.
pub type Kinds { pub readonly profiles: List<Profile>, seen: Set<List<Size>> }
  claim @profiles.size == @seen.size
  claim every kind, profile in @profiles { profile.tags == @seen.keys()[kind] }

pub fn Kinds.new() -> Kinds {
  claim result.count() == 0

  Kinds { profiles: [], seen: Set() }
}

pub fn Kinds.count(self) -> Size { @profiles.size }

// Returns each item's kind, and adds those that are new. An item is the list of its tags' numbers.
pub fn Kinds.add_all(edit self, items: [List<Size>]) -> List<Size> {
  proved require every item in items { is_nondecreasing(item) }
  claim never panics
  claim @describe(items, result)
  claim @count() >= (old self).count()
  claim every kind, profile in old @profiles { @profiles[kind].tags == profile.tags }
  claim every kind in (old self).count()..@count() { items.has(@profiles[kind].tags) }
  claim if (old self).count() == 0 { is_numbered_in_order(result, @count()) }

  var found = List<Size>()
  for tags in items {
    if @seen.add(tags) { @profiles.push(Profile.of(tags)) }
    found.push(@seen.position(tags) else panic("it was just added"))
  }

  found
}

// The claims above are written in these terms, which are never compiled.

// Whether each item has just the tags of the kind that's listed for it.
pub spec fn Kinds.describe(self, items: [List<Size>], kind_of: [Size]) -> Bool {
  kind_of.size == items.size
    and every at, kind in kind_of { kind < @profiles.size and @profiles[kind].tags == items[at] }
}

// Whether each number below `count` is used, and is first used before any higher one is.
pub spec fn is_numbered_in_order(numbers: [Size], count: Int) -> Bool {
  (every number in 0..count {
    any each in numbers { each == number }
  })
    and every at, number in numbers {
      every lower in 0..number {
        any earlier in 0..at { numbers[earlier] == lower }
      }
    }
}
