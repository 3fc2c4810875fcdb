// Says what's in the way of each item that a finished layout leaves over.
part proofs/obstacles

import ./crowd { Crowd }
import ./names { Names }
import ./placing { Layout, fits_nowhere, is_in }
import ./plan_meaning { are_for_groups_with_room, comes_before }
import ./plans { Amount, DeliveredItem, Member, Obstacle, Placement }
import ./rows { Row, is_row_of }
import ./rule_meaning { are_below }
import ./rulebook { Rulebook }
import ./rulings { Ruling }
import ./stock { Stock }
import ./verdict { ruling_in }

pub fn placements(
  stock: Stock,
  delivery: [DeliveredItem],
  layout: Layout,
  outcomes: Names,
) -> List<Placement> {
  proved require delivery.size == stock.delivered.size and is_layout_of(stock, layout)
  proved require are_below(stock.book.rules, outcomes.all.size)
  proved require every at, item in delivery {
    if layout.group_of[at] is none { fits_nowhere(stock, layout, stock.delivered[at], item.size) }
  }

  claim never panics
  claim are_placements_of(layout, result)
  claim have_right_obstacles(stock, delivery, layout, outcomes.all.keys(), result)

  // Items of one kind meet the same obstacles, so they're found once, for the kind's smallest item.
  smallest = smallest_left_over(stock, delivery, layout)
  by_kind = obstacles_by_kind(stock, smallest, layout, outcomes)
  var found = List<Placement>()
  for at, item in delivery {
    found.push(match layout.group_of[at] {
      some(group) => :in_group(group)
      none => :left_over(with_room_for(item.size, by_kind[stock.delivered[at]], layout.rooms))
    })
  }

  found
}

// Returns what's in the way of an item of each kind, with that kind's size if it has one.
fn obstacles_by_kind(
  stock: Stock,
  sizes: [Amount?],
  layout: Layout,
  outcomes: Names,
) -> List<List<Obstacle>> {
  proved require sizes.size == stock.delivered_count and is_layout_of(stock, layout)
  proved require are_below(stock.book.rules, outcomes.all.size)
  proved require every kind, wanted in sizes {
    if wanted is some(size) { fits_nowhere(stock, layout, kind, size) }
  }

  claim never panics
  claim result.size == sizes.size
  claim every kind, wanted in sizes {
    if wanted is some(size) {
      are_obstacles(stock, layout, outcomes.all.keys(), kind, size, result[kind])
    }
  }

  var found = List.filled(sizes.size, List<Obstacle>())
  if sizes.all(size => size is none) { return found }
  members = members_of_each(stock, layout)
  profiles = stock.kinds.profiles
  crowd = Crowd.new(stock.book, profiles, stock.limit, askers: profiles[..sizes.size])
  for kind, wanted in sizes {
    size = wanted else continue
    row = crowd.row(profiles[kind])
    proof row_is_for_kind(stock, kind, row)
    found[kind] = obstacles_to(stock, kind, row, size, members, layout, outcomes)
  }

  found
}

// Narrows the obstacles of a smaller item down to those of one with this size.
fn with_room_for(size: Amount, obstacles: [Obstacle], rooms: [Amount]) -> List<Obstacle> {
  proved require any smaller: Amount {
    smaller <= size and are_for_groups_with_room(obstacles, rooms, smaller)
  }

  claim never panics
  claim are_for_groups_with_room(result, rooms, size)
  claim every obstacle in result { obstacles.has(obstacle) }

  obstacles.filter(obstacle => rooms[obstacle.group] >= size)
}

// Returns each group's members, in the order that settles a tie.
fn members_of_each(stock: Stock, layout: Layout) -> List<List<Member>> {
  proved require is_layout_of(stock, layout)
  claim never panics
  claim are_members(stock, layout, result)

  var members = stock.existing.map(group => List.filled_by(group.size, at => Member.existing(at)))
  members.grow_to(layout.rooms.size, [])
  prove every number, listed in members {
    every member: Member {
      if has_member(stock, layout.group_of[..0], number, member) { listed.has(member) }
    }
  } by {
    if member is :existing(at) { prove listed[at] == member }
  }

  for at, placed in layout.group_of {
    invariant every number, listed in members {
      lists_members(stock, layout.group_of[..at], number, listed)
    }

    if placed is some(group) { members[group].push(:delivered(at)) }
  }

  members
}

// Returns the size of each kind's smallest item that's left over, if it has one.
fn smallest_left_over(stock: Stock, delivery: [DeliveredItem], layout: Layout) -> List<Amount?> {
  proved require delivery.size == stock.delivered.size and is_layout_of(stock, layout)
  claim never panics
  claim result.size == stock.delivered_count
  claim every at, item in delivery {
    if layout.group_of[at] is none {
      result[stock.delivered[at]] is some(size) and size <= item.size
    }
  }

  claim every kind, least in result {
    if least is some(size) {
      any at, item in delivery {
        layout.group_of[at] is none and stock.delivered[at] == kind and item.size == size
      }
    }
  }

  var smallest = List<Amount?>.filled(stock.delivered_count, none)
  for at, item in delivery {
    kind = stock.delivered[at]
    if layout.group_of[at] is none {
      smallest[kind] = min(smallest[kind] else item.size, item.size)
    }
  }

  smallest
}

// Returns what's in the way of such an item, in each group that has room for it.
fn obstacles_to(
  stock: Stock,
  kind: Size,
  row: Row,
  size: Amount,
  members: [List<Member>],
  layout: Layout,
  outcomes: Names,
) -> List<Obstacle> {
  proved require kind < stock.delivered_count
    and is_row_for(stock, kind, row)
    and are_below(stock.book.rules, outcomes.all.size)
  proved require are_members(stock, layout, members) and fits_nowhere(stock, layout, kind, size)
  claim never panics
  claim are_obstacles(stock, layout, outcomes.all.keys(), kind, size, result)

  var found = List<Obstacle>()
  for group, room in layout.rooms {
    invariant every obstacle in found {
      is_obstacle(stock, layout, outcomes.all.keys(), kind, obstacle)
    }

    proof barred_by_member(stock, layout, kind, group, members[group])
    if room >= size and worst_among(stock, kind, row, group, members[group]) is some(worst) {
      found.push(Obstacle {
        group,
        member: worst.member,
        verdict: verdict.of(worst.ruling, outcomes),
      })
    }
  }

  found
}

data Opponent { member: Member, ruling: Ruling }

// Returns the first of the group's members with which this kind clashes most severely.
fn worst_among(stock: Stock, kind: Size, row: Row, group: Size, members: [Member]) -> Opponent? {
  proved require kind < stock.delivered_count and is_row_for(stock, kind, row)
  proved require every member in members { stock.has_member(group, member) }
  proved require is_in_order(members)
  claim never panics
  claim is_worst_among(stock, kind, group, members, result)

  var worst: Opponent? = none
  for member in members {
    ruling = row.get(stock.kind_of(group, member)) else continue
    if worst is some(found) and found.ruling.severity >= ruling.severity { continue }
    worst = Opponent { member, ruling }
  }

  worst
}

// The claims above are written in these terms, which are never compiled.

spec fn is_row_for(stock: Stock, kind: Int, row: Row) -> Bool {
  every other in 0..stock.kinds.count() { row.ruling(other) == stock.ruling(kind, other) }
}

// Whether the layout has all the items and the existing groups, and each item's group.
pub spec fn is_layout_of(stock: Stock, layout: Layout) -> Bool {
  layout.group_of.size == stock.delivered.size
    and stock.existing.size <= layout.rooms.size
    and every placed in layout.group_of {
      if placed is some(group) { group < layout.rooms.size }
    }
}

// Whether each item is where the layout has it.
pub spec fn are_placements_of(layout: Layout, found: [Placement]) -> Bool {
  found.size == layout.group_of.size and every at, placement in found {
    match placement {
      :in_group(group) => layout.group_of[at] == group
      :left_over(_) => layout.group_of[at] is none
    }
  }
}

pub spec fn have_right_obstacles(
  stock: Stock,
  delivery: [DeliveredItem],
  layout: Layout,
  outcomes: [Text],
  found: [Placement],
) -> Bool {
  found.size <= delivery.size
    and found.size <= stock.delivered.size
    and every at, placement in found {
      if placement is :left_over(obstacles) {
        are_obstacles(stock, layout, outcomes, stock.delivered[at], delivery[at].size, obstacles)
      }
    }
}

pub spec fn are_obstacles(
  stock: Stock,
  layout: Layout,
  outcomes: [Text],
  kind: Int,
  size: Int,
  found: [Obstacle],
) -> Bool {
  are_for_groups_with_room(found, layout.rooms, size)
    and every obstacle in found { is_obstacle(stock, layout, outcomes, kind, obstacle) }
}

pub spec fn is_obstacle(
  stock: Stock,
  layout: Layout,
  outcomes: [Text],
  kind: Int,
  obstacle: Obstacle,
) -> Bool {
  opaque

  Obstacle { group, member, verdict: found } = obstacle
  has_member(stock, layout.group_of, group, member)
    and stock.ruling(kind, stock.kind_of(group, member)) == ruling_in(found)
    and outcomes.get(found.severity) == found.outcome
    and every other: Member {
      if has_member(stock, layout.group_of, group, other) {
        not beats(other, stock.ruling(kind, stock.kind_of(group, other)), member, found.severity)
      }
    }
}

// Whether a member with this clash should be named ahead of a rival with this severity.
pub spec fn beats(member: Member, clash: Ruling?, rival: Member, severity: Int) -> Bool {
  clash is some(ruling)
    and (ruling.severity > severity
      or (ruling.severity == severity and comes_before(member, rival)))
}

spec fn is_worst_among(
  stock: Stock,
  kind: Int,
  group: Size,
  members: [Member],
  worst: Opponent?,
) -> Bool {
  require every member in members { stock.has_member(group, member) }

  match worst {
    none => every other in members { not stock.part(kind, stock.kind_of(group, other)) }
    some(Opponent { member, ruling }) => members.has(member)
      and stock.ruling(kind, stock.kind_of(group, member)) == ruling
      and every other in members {
        not beats(other, stock.ruling(kind, stock.kind_of(group, other)), member, ruling.severity)
      }
  }
}

spec fn are_members(stock: Stock, layout: Layout, members: [List<Member>]) -> Bool {
  members.size == layout.rooms.size
    and every group, listed in members { lists_members(stock, layout.group_of, group, listed) }
}

spec fn lists_members(stock: Stock, group_of: [Size?], group: Int, listed: [Member]) -> Bool {
  is_in_order(listed)
    and (every member in listed { has_member(stock, group_of, group, member) })
    and every member: Member {
      if has_member(stock, group_of, group, member) { listed.has(member) }
    }
}

pub spec fn has_member(stock: Stock, group_of: [Size?], group: Int, member: Member) -> Bool {
  stock.has_member(group, member) and if member is :delivered(at) { is_in(group_of, at, group) }
}

spec fn is_in_order(members: [Member]) -> Bool {
  every j in 0..members.size {
    every i in 0..j { comes_before(members[i], members[j]) }
  }
}
