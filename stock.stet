// Sorts a delivery and the existing groups' members into kinds, and works out which kinds clash.
// Items are of one kind if they have the same tags, so the rules are asked once for each kind,
// however many items there are.
import ./crowd { Crowd }
import ./pairs
import ./plans { DeliveredItem, Group, Member }
import ./profiles { Profile, is_nondecreasing }
import ./roster { are_positions_in, number_each }
import ./rule_meaning { are_below, is_right_clash, must_part }
import ./rulebook { Rulebook }
import ./rulings { Rule, Ruling }
import ./subsets { Subset }

pub type Stock {
  // The kind of each delivered item. These kinds have the lowest numbers.
  pub readonly delivered: List<Size>,
  // The kind of each member of each existing group.
  pub readonly existing: List<List<Size>>,
  // Each kind's tags.
  pub readonly profiles: List<Profile>,
  // How many different kinds the delivery has.
  pub readonly delivered_count: Size,
  // The lowest severity that's a clash.
  pub readonly limit: Size,
  // For each kind, the delivered kinds that it clashes with.
  opponents: List<Subset>,
  // A row for each delivered kind, and a column for every kind. It would be far too large to keep.
  clashes: ProofOnly<List<List<Ruling?>>>,
}
  claim @delivered_count == @clashes.size and @delivered_count <= @profiles.size
  claim @opponents.size == @profiles.size and are_opponents_in(@clashes, @opponents)
  claim every kind in @delivered { kind < @clashes.size }
  claim every row in @clashes { row.size == @profiles.size }
  claim every group in @existing {
    every kind in group { kind < @profiles.size }
  }
  claim every a in 0..@clashes.size {
    every b in 0..@clashes.size { (@clashes[a][b] is none) == (@clashes[b][a] is none) }
  }

// Each item is the list of its tags' numbers, and `limit` is the lowest severity that's a clash.
pub fn Stock.new(
  book: Rulebook,
  delivery: [List<Size>],
  members: [List<List<Size>>],
  limit: Size,
) -> Stock {
  proved require every item in delivery { is_nondecreasing(item) }
  proved require every group in members {
    every item in group { is_nondecreasing(item) }
  }

  claim never panics
  claim result.are_under(book)
  claim result.follow(book.rules, delivery, members, limit)
  claim every count: Size {
    if are_below(book.rules, count) { result.are_below(count) }
  }

  var distinct = Set<List<Size>>(), existing = List<List<Size>>()
  delivered = number_each(edit distinct, delivery)
  delivered_count = distinct.size
  for at, group in members {
    invariant existing.size == at and delivered_count <= distinct.size
    invariant every tags in distinct.keys() { is_nondecreasing(tags) }
    invariant are_positions_in(distinct.keys(), delivery, delivered)
    invariant every done in 0..at {
      are_positions_in(distinct.keys(), members[done], existing[done])
    }

    existing.push(number_each(edit distinct, group))
  }

  profiles = distinct.keys().map(tags => Profile.of(tags))
  opponents = opponents_of_each(book, profiles, delivered_count, limit)
  spec clashes = profiles[..delivered_count].map(profile => row_of(book, profile, profiles, limit))
  prove every row in clashes { row.size == profiles.size }
  prove every kind, row in clashes {
    every other, clash in row {
      (clash is not none) == must_part(book.rules, profiles[kind].tags, profiles[other].tags, limit)
    }
  }

  prove every kind, row in clashes {
    every other, clash in row {
      is_right_clash(book.rules, distinct.keys()[kind], distinct.keys()[other], limit, clash)
    }
  }

  prove every row in clashes {
    every clash in row {
      if clash is some(ruling) {
        any rule in book.rules { rule.severity == ruling.severity }
      }
    }
  }

  Stock {
    delivered,
    existing,
    profiles,
    delivered_count,
    limit,
    opponents,
    clashes: proof_only(clashes),
  }
}

// Returns the delivered kinds that each kind clashes with.
fn opponents_of_each(
  book: Rulebook,
  profiles: [Profile],
  delivered_count: Size,
  limit: Size,
) -> List<Subset> {
  proved require delivered_count <= profiles.size
  claim never panics
  claim result.size == profiles.size
  claim every other, found in result {
    are_opponents(book.rules, profiles[other], profiles[..delivered_count], limit, found)
  }

  crowd = Crowd.new(book, profiles[..delivered_count], limit, askers: profiles)
  var opponents = List<Subset>()
  for done, profile in profiles {
    invariant opponents.size == done

    row = crowd.row(profile)
    prove every kind in 0..delivered_count {
      row.opponents.has(kind) == must_part(book.rules, profiles[kind].tags, profile.tags, limit)
    }

    opponents.push(Subset.of(row.opponents))
  }

  opponents
}

// Only proofs call this.
fn row_of(book: Rulebook, profile: Profile, others: [Profile], limit: Size) -> List<Ruling?> {
  claim never panics
  claim result.size == others.size
  claim every at, other in others {
    is_right_clash(book.rules, profile.tags, other.tags, limit, result[at])
  }

  others.map(other => pairs.clash(book, profile, other, limit))
}

// Returns the delivered kinds that this kind clashes with.
pub fn Stock.opponents_of(self, other: Size) -> read Subset {
  proved require @has(other)
  claim every kind: Size { result.has(kind) == @part(kind, other) }
  claim result.is_in_order()

  @opponents[other]
}

pub fn Stock.kind_of(self, group: Size, member: Member) -> Size {
  proved require @has_member(group, member)
  claim @has(result)

  match member {
    :existing(at) => @existing[group][at]
    :delivered(at) => @delivered[at]
  }
}

// The claims above are written in these terms, which are never compiled.

pub spec fn Stock.has(self, kind: Int) -> Bool { kind < @profiles.size }

spec fn are_opponents(
  rules: [Rule],
  profile: Profile,
  delivered: [Profile],
  limit: Int,
  found: Subset,
) -> Bool {
  opaque

  found.is_in_order() and every kind: Size {
    found.has(kind)
      == (kind < delivered.size and must_part(rules, delivered[kind].tags, profile.tags, limit))
  }
}

spec fn are_opponents_in(clashes: [List<Ruling?>], opponents: [Subset]) -> Bool {
  opaque

  every other, found in opponents {
    found.is_in_order() and every kind: Size {
      found.has(kind)
        == (kind < clashes.size and other < clashes[kind].size and clashes[kind][other] is not none)
    }
  }
}

// Whether the kinds clash just as the rules say of their profiles.
pub spec fn Stock.are_under(self, book: Rulebook) -> Bool {
  opaque

  every kind in 0..@delivered_count {
    every other, profile in @profiles {
      is_right_clash(book.rules, @profiles[kind].tags, profile.tags, @limit, @ruling(kind, other))
    }
  }
}

pub spec fn Stock.has_member(self, group: Int, member: Member) -> Bool {
  match member {
    :existing(at) => 0 <= group < @existing.size and at < @existing[group].size
    :delivered(at) => at < @delivered.size
  }
}

pub spec fn Stock.ruling(self, kind: Int, other: Int) -> Ruling? {
  if 0 <= kind < @clashes.size and 0 <= other < @clashes[kind].size {
    @clashes[kind][other]
  } else {
    none
  }
}

pub spec fn Stock.part(self, kind: Int, other: Int) -> Bool { @ruling(kind, other) is not none }

// Whether every severity in the table is below the count.
pub spec fn Stock.are_below(self, count: Int) -> Bool {
  every row in @clashes {
    every clash in row {
      if clash is some(ruling) { ruling.severity < count }
    }
  }
}

// Whether there's a kind for each of these items and members.
pub spec fn Stock.is_for(self, delivery: [DeliveredItem], existing: [Group]) -> Bool {
  @delivered.size == delivery.size
    and @existing.size == existing.size
    and every number, group in existing { @existing[number].size == group.members.size }
}

// Whether each delivered item's kind clashes with the others' just as the rules say of the items.
pub spec fn Stock.follow(
  self,
  rules: [Rule],
  delivery: [List<Size>],
  members: [List<List<Size>>],
  limit: Int,
) -> Bool {
  @delivered.size == delivery.size
    and @existing.size == members.size
    and (every number, group in members { @existing[number].size == group.size })
    and every at, item in delivery {
      (every other_at, other in delivery {
        is_right_clash(rules, item, other, limit, @ruling(@delivered[at], @delivered[other_at]))
      })
        and every number, group in members {
          every position, member in group {
            is_right_clash(
              rules,
              item,
              member,
              limit,
              @ruling(@delivered[at], @existing[number][position]),
            )
          }
        }
    }
}
