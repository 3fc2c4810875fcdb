// Says what's in the way of each item that a finished layout leaves over.
import ./kinds { Kinds }
import ./names { Names }
import ./placing { Layout }
import ./plans { Amount, DeliveredItem, Member, Obstacle, Placement }
import ./rulebook { Ruling }
import ./verdict

pub fn placements(
  kinds: Kinds,
  delivery: [DeliveredItem],
  layout: Layout,
  outcomes: Names,
) -> List<Placement> {
  proved require delivery.size == kinds.delivered.size and is_layout_of(kinds, layout)
  proved require kinds.are_below(outcomes.all.size)
  claim never panics
  claim are_placements_of(layout, result)

  // Items of one kind meet the same obstacles, so they're found once, for the kind's smallest item.
  members = members_of_each(kinds, layout)
  smallest = smallest_left_over(kinds, delivery, layout)
  by_kind = List.filled_by(smallest.size, kind => {
    size = smallest[kind] else return List<Obstacle>()
    obstacles_to(kinds, kind, size, members, layout.rooms, outcomes)
  })

  var found = List<Placement>()
  for at, item in delivery {
    found.push(match layout.group_of[at] {
      some(group) => :in_group(group)
      none => :left_over(
        by_kind[kinds.delivered[at]].filter(obstacle => layout.rooms[obstacle.group] >= item.size)
      )
    })
  }

  found
}

// Returns each group's members, in the order that settles a tie.
fn members_of_each(kinds: Kinds, layout: Layout) -> List<List<Member>> {
  proved require is_layout_of(kinds, layout)
  claim never panics
  claim result.size == layout.rooms.size
  claim every group, listed in result {
    every member in listed { kinds.has_member(group, member) }
  }

  var members = kinds.existing.map(group => List.filled_by(group.size, at => Member.existing(at)))
  members.grow_to(layout.rooms.size, [])
  for at, placed in layout.group_of {
    if placed is some(group) { members[group].push(:delivered(at)) }
  }

  members
}

// Returns the size of each kind's smallest item that's left over, if it has one.
fn smallest_left_over(kinds: Kinds, delivery: [DeliveredItem], layout: Layout) -> List<Amount?> {
  proved require delivery.size == kinds.delivered.size and is_layout_of(kinds, layout)
  claim never panics
  claim result.size == kinds.delivered_count()

  var smallest = List<Amount?>.filled(kinds.delivered_count(), none)
  for at, item in delivery {
    kind = kinds.delivered[at]
    if layout.group_of[at] is none {
      smallest[kind] = min(smallest[kind] else item.size, item.size)
    }
  }

  smallest
}

// Returns what's in the way of such an item, in each group that has room for it.
fn obstacles_to(
  kinds: Kinds,
  kind: Size,
  size: Amount,
  members: [List<Member>],
  rooms: [Amount],
  outcomes: Names,
) -> List<Obstacle> {
  proved require kind < kinds.delivered_count() and kinds.are_below(outcomes.all.size)
  proved require members.size == rooms.size
  proved require every group, listed in members {
    every member in listed { kinds.has_member(group, member) }
  }

  claim never panics
  claim every obstacle in result { obstacle.group < rooms.size }

  var found = List<Obstacle>()
  for group, room in rooms {
    if room >= size and worst_among(kinds, kind, group, members[group]) is some(worst) {
      found.push(Obstacle {
        group,
        member: worst.member,
        verdict: verdict.of(worst.ruling, outcomes),
      })
    }
  }

  found
}

data Opponent { member: Member, ruling: Ruling }

// Returns the first of the group's members with which this kind clashes most severely.
fn worst_among(kinds: Kinds, kind: Size, group: Size, members: [Member]) -> Opponent? {
  proved require kind < kinds.delivered_count()
  proved require every member in members { kinds.has_member(group, member) }
  claim never panics
  claim if result is some(found) {
    any other: Size { kinds.ruling(kind, other) == found.ruling }
  }

  var worst: Opponent? = none
  for member in members {
    ruling = kinds.clash(kind, kinds.of_member(group, member)) else continue
    if worst is some(found) and found.ruling.severity >= ruling.severity { continue }
    worst = Opponent { member, ruling }
  }

  worst
}

// The claims above are written in these terms, which are never compiled.

// Whether the layout has all the items and the existing groups, and each item's group.
pub spec fn is_layout_of(kinds: Kinds, layout: Layout) -> Bool {
  layout.group_of.size == kinds.delivered.size
    and kinds.existing.size <= layout.rooms.size
    and every placed in layout.group_of {
      if placed is some(group) { group < layout.rooms.size }
    }
}

// Whether each item is where the layout has it.
pub spec fn are_placements_of(layout: Layout, found: [Placement]) -> Bool {
  found.size == layout.group_of.size and every at, placement in found {
    match placement {
      :in_group(group) => layout.group_of[at] == group
      :left_over(_) => layout.group_of[at] is none
    }
  }
}
