// A list of items, with those that have the same tags folded into one profile. A large stock has
// far fewer profiles than items, so work that's done for each pair of profiles stays small.
import bitset { BitSet }
import ./profiles { Profile, is_nondecreasing }

pub type Roster { pub readonly profiles: List<Profile>, pub readonly profile_of: List<Size> }
  claim every profile in @profile_of { profile < @profiles.size }
  claim is_numbered_in_order(@profile_of, @profiles.size)

pub fn Roster.of(items: [List<Size>]) -> Roster {
  proved require every item in items { is_nondecreasing(item) }
  claim never panics
  claim result.profile_of.size == items.size
  claim every profile in result.profiles { items.has(profile.tags) }
  claim every i in 0..items.size { result.tags(i) == items[i] }

  var distinct = Set<List<Size>>()
  profile_of = number_each(edit distinct, items)
  Roster { profiles: distinct.keys().map(tags => Profile.of(tags)), profile_of }
}

// Returns the positions of each profile's items.
pub fn Roster.items_of_each(self) -> List<List<Size>> {
  claim never panics
  claim @has_items(result)

  var items = List.filled(@profiles.size, List<Size>())
  for at, profile in @profile_of { items[profile].push(at) }
  items
}

// Returns the positions of these profiles' items, in order, from `start` on.
pub fn Roster.items_of_any(
  self,
  items_of: [List<Size>],
  profiles: [Size],
  start: Size,
) -> List<Size> {
  proved require @has_items(items_of) and every profile in profiles { profile < items_of.size }
  claim never panics
  claim every at in result { at < @profile_of.size and profiles.has(@profile_of[at]) }
  claim every at, profile in @profile_of {
    if at >= start and profiles.has(profile) { result.has(at) }
  }

  claim every i in 1..result.size { result[i - 1] < result[i] }

  var found = BitSet.new()
  for done, profile in profiles {
    invariant every at: Size {
      found.has(at) == (start <= at < @profile_of.size and profiles[..done].has(@profile_of[at]))
    }

    spec before = found
    for count, item in items_of[profile] {
      invariant every at: Size {
        found.has(at) == (before.has(at) or (at >= start and items_of[profile][..count].has(at)))
      }

      if item >= start { found.add(item) }
    }
  }

  found.list()
}

// Returns each item's position in `distinct`, and adds those that it doesn't have yet.
pub fn number_each(edit distinct: Set<List<Size>>, items: [List<Size>]) -> List<Size> {
  claim never panics
  claim are_positions_in(distinct.keys(), items, result)
  claim distinct.size >= old distinct.size
  claim every at, tags in distinct.keys() {
    if at < old distinct.size { tags == (old distinct).keys()[at] } else { items.has(tags) }
  }

  claim if old distinct.size == 0 { is_numbered_in_order(result, distinct.size) }

  var numbers = List<Size>()
  for tags in items {
    distinct.add(tags)
    numbers.push(distinct.position(tags) else panic("it was just added"))
  }

  numbers
}

pub spec fn are_positions_in(distinct: [List<Size>], items: [List<Size>], numbers: [Size]) -> Bool {
  numbers.size == items.size
    and every i, number in numbers { number < distinct.size and distinct[number] == items[i] }
}

pub spec fn Roster.has_items(self, items: [List<Size>]) -> Bool {
  items.size == @profiles.size
    and (every at, profile in @profile_of { items[profile].has(at) })
    and every profile, listed in items {
      every at in listed { at < @profile_of.size and @profile_of[at] == profile }
    }
}

pub spec fn Roster.tags(self, item: Int) -> [Size] {
  require 0 <= item < @profile_of.size

  @profiles[@profile_of[item]].tags
}

// Whether each number below `count` is used, and is first used before any higher one is.
pub spec fn is_numbered_in_order(numbers: [Size], count: Int) -> Bool {
  (every number in 0..count {
    any each in numbers { each == number }
  })
    and every at, number in numbers {
      every lower in 0..number {
        any earlier in 0..at { numbers[earlier] == lower }
      }
    }
}
