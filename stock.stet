// A delivery and the existing groups' members, by kind, and which of those kinds clash. The rules
// are asked once for each kind, however many items there are.
import ./crowd { Crowd }
import ./kinds { Kinds, Sorter, are_kinds_of }
import ./plans { DeliveredItem, Group, Member }
import ./profiles { Profile, is_nondecreasing }
import ./rule_meaning { clash_of, must_part }
import ./rulebook { Rulebook }
import ./rulings { Rule, Ruling }
import ./subsets { Subset }

pub type Stock {
  pub readonly book: read Rulebook,
  pub readonly kinds: Kinds,
  // The kind of each delivered item. These kinds have the lowest numbers.
  pub readonly delivered: List<Size>,
  // The kind of each member of each existing group.
  pub readonly existing: List<List<Size>>,
  // How many different kinds the delivery has.
  pub readonly delivered_count: Size,
  // The lowest severity that's a clash.
  pub readonly limit: Size,
  // For each kind, the delivered kinds that it clashes with.
  opponents: List<Subset>,
}
  claim @delivered_count <= @kinds.count()
  claim every kind in @delivered { kind < @delivered_count }
  claim every group in @existing {
    every kind in group { kind < @kinds.count() }
  }
  claim are_opponents_of_each(@book.rules, @kinds.profiles, @delivered_count, @limit, @opponents)

// Each item is the list of its tags' numbers, and `limit` is the lowest severity that's a clash.
pub fn Stock.new(
  book: Rulebook,
  delivery: [List<Size>],
  members: [List<List<Size>>],
  limit: Size,
) -> Stock {
  proved require every item in delivery { is_nondecreasing(item) }
  proved require every group in members {
    every item in group { is_nondecreasing(item) }
  }

  claim never panics
  claim identical(result.book, book) and result.limit == limit
  claim result.stands_for(delivery, members)

  var sorter = Sorter.new(), existing = List<List<Size>>()
  delivered = sorter.sort(delivery)
  delivered_count = sorter.count()
  for at, group in members {
    // Sorting more members leaves the kinds of the earlier items as they were.
    invariant existing.size == at and delivered_count <= sorter.count()
    invariant are_kinds_of(sorter.tags(), delivery, delivered)
    invariant every done in 0..at { are_kinds_of(sorter.tags(), members[done], existing[done]) }

    existing.push(sorter.sort(group))
  }

  kinds = sorter.kinds()
  opponents = opponents_of_each(book, kinds.profiles, delivered_count, limit)
  Stock { book, kinds, delivered, existing, delivered_count, limit, opponents }
}

// Returns the delivered kinds that each kind clashes with.
fn opponents_of_each(
  book: Rulebook,
  profiles: [Profile],
  delivered_count: Size,
  limit: Size,
) -> List<Subset> {
  proved require delivered_count <= profiles.size
  claim never panics
  claim are_opponents_of_each(book.rules, profiles, delivered_count, limit, result)

  crowd = Crowd.new(book, profiles[..delivered_count], limit, askers: profiles)
  var opponents = List<Subset>()
  for done, profile in profiles {
    invariant opponents.size == done

    row = crowd.row(profile)
    prove every kind in 0..delivered_count {
      row.opponents.has(kind) == must_part(book.rules, profiles[kind].tags, profile.tags, limit)
    }

    opponents.push(Subset.of(row.opponents))
  }

  opponents
}

// Returns the delivered kinds that this kind clashes with.
pub fn Stock.opponents_of(self, other: Size) -> read Subset {
  proved require @has(other)
  claim every kind: Size { result.has(kind) == @part(kind, other) }
  claim result.is_in_order()

  @opponents[other]
}

pub fn Stock.kind_of(self, group: Size, member: Member) -> Size {
  proved require @has_member(group, member)
  claim @has(result)

  match member {
    :existing(at) => @existing[group][at]
    :delivered(at) => @delivered[at]
  }
}

// The claims above are written in these terms, which are never compiled.

pub spec fn Stock.has(self, kind: Int) -> Bool { kind < @kinds.count() }

spec fn are_opponents(
  rules: [Rule],
  profile: Profile,
  delivered: [Profile],
  limit: Int,
  found: Subset,
) -> Bool {
  opaque

  found.is_in_order() and every kind: Size {
    found.has(kind)
      == (kind < delivered.size and must_part(rules, delivered[kind].tags, profile.tags, limit))
  }
}

spec fn are_opponents_of_each(
  rules: [Rule],
  profiles: [Profile],
  delivered_count: Size,
  limit: Int,
  opponents: [Subset],
) -> Bool {
  opaque

  delivered_count <= profiles.size
    and opponents.size == profiles.size
    and every other, found in opponents {
      are_opponents(rules, profiles[other], profiles[..delivered_count], limit, found)
    }
}

pub spec fn Stock.has_member(self, group: Int, member: Member) -> Bool {
  match member {
    :existing(at) => 0 <= group < @existing.size and at < @existing[group].size
    :delivered(at) => at < @delivered.size
  }
}

// The clash between a delivered kind and any other, by the rules.
pub spec fn Stock.ruling(self, kind: Int, other: Int) -> Ruling? {
  opaque

  if 0 <= kind < @delivered_count and 0 <= other < @kinds.count() {
    clash_of(@book.rules, @kinds.profiles[kind].tags, @kinds.profiles[other].tags, @limit)
  } else {
    none
  }
}

pub spec fn Stock.part(self, kind: Int, other: Int) -> Bool { @ruling(kind, other) is not none }

// Whether there's a kind for each of these items and members.
pub spec fn Stock.is_for(self, delivery: [DeliveredItem], existing: [Group]) -> Bool {
  @delivered.size == delivery.size
    and @existing.size == existing.size
    and every number, group in existing { @existing[number].size == group.members.size }
}

// Whether each of these items and members has the tags of its kind.
pub spec fn Stock.stands_for(self, delivery: [List<Size>], members: [List<List<Size>>]) -> Bool {
  @kinds.describe(delivery, @delivered)
    and @existing.size == members.size
    and every number, group in members { @kinds.describe(group, @existing[number]) }
}

// Two delivered kinds clash in both orders, or in neither.
pub proof fn parting_is_mutual(stock: Stock, kind: Int, other: Int) {
  about stock.ruling(kind, other)

  require 0 <= kind < stock.delivered_count and 0 <= other < stock.delivered_count

  claim stock.part(kind, other) == stock.part(other, kind)
}
