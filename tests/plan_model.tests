// A slow, plain reading of how a delivery is placed. It calls none of the package's code.
import interactions {
  Definition, DeliveredItem, Group, Member, NewGroups, Obstacle, Placement, Plan, Verdict,
}
import ./model

pub fn place(
  definition: Definition,
  delivery: [DeliveredItem],
  existing: [Group],
  new_groups: NewGroups,
  limit: Size,
  lots: [Text] = [],
) -> Plan {
  var groups = copy existing, opened = 0
  var placements = List.filled(delivery.size, Placement.left_over([]))
  order = placing_order(definition, delivery, limit)
  for at in order {
    lot = order.filter(other => not lots.is_empty() and lots[at] != "" and lots[other] == lots[at])
    if lot.first() == at {
      items = lot.map(other => delivery[other])
      fresh = Group { members: [], room: new_groups.room }
      if not groups.any(group => can_take_all(definition, group, items, limit))
          and opened < new_groups.at_most
          and can_take_all(definition, fresh, items, limit) {
        groups.push(fresh)
        opened += 1
      }

      if groups.find_where(group => can_take_all(definition, group, items, limit)) is some(number) {
        for other in lot {
          placements[other] = :in_group(number)
          groups[number].members.push(delivery[other].tags)
          groups[number].room -= delivery[other].size
        }
      }
    }

    if placements[at] is :in_group(_) { continue }
    DeliveredItem { tags, size } = delivery[at]
    found = groups.find_where(group => {
      group.room >= size
        and group.members.all(member => clash(definition, tags, member, limit) is none)
    })

    if found is some(number) {
      placements[at] = :in_group(number)
      groups[number].members.push(tags)
      groups[number].room -= size
    } else if opened < new_groups.at_most and size <= new_groups.room {
      placements[at] = :in_group(groups.size)
      groups.push(Group { members: [tags], room: new_groups.room - size })
      opened += 1
    }
  }

  for at, item in delivery {
    if placements[at] is :in_group(_) { continue }
    var obstacles = List<Obstacle>()
    for group in 0..groups.size {
      if groups[group].room < item.size { continue }
      members = members_of(group, delivery, existing, placements)
      obstacles.push(worst_among(definition, item.tags, group, members))
    }

    placements[at] = :left_over(obstacles)
  }

  Plan { placements, rooms_left: groups.map(group => group.room) }
}

// Whether the items could be added to the group one after another.
fn can_take_all(definition: Definition, group: Group, items: [DeliveredItem], limit: Size) -> Bool {
  var members = copy group.members, room = group.room
  for DeliveredItem { tags, size } in items {
    if size > room or members.any(member => clash(definition, tags, member, limit) is not none) {
      return false
    }

    members.push(tags)
    room -= size
  }

  true
}

// Returns the group's existing members and then its delivered ones, each with its tags.
fn members_of(
  group: Size,
  delivery: [DeliveredItem],
  existing: [Group],
  placements: [Placement],
) -> List<(Member, List<Text>)> {
  var members = List<(Member, List<Text>)>()
  if group < existing.size {
    for at, tags in existing[group].members { members.push((:existing(at), tags)) }
  }

  for at, item in delivery {
    if placements[at] == :in_group(group) { members.push((:delivered(at), item.tags)) }
  }

  members
}

fn worst_among(
  definition: Definition,
  item: [Text],
  group: Size,
  members: [(Member, List<Text>)],
) -> Obstacle {
  for outcome in reverse definition.outcomes {
    for (member, tags) in members {
      verdict = model.resolve(definition, item, tags) else continue
      if verdict.outcome == outcome { return Obstacle { group, member, verdict } }
    }
  }

  panic("group {group} could have taken the item")
}

fn placing_order(definition: Definition, delivery: [DeliveredItem], limit: Size) -> List<Int> {
  var counts = List.filled(delivery.size, 0), order = List<Int>()
  for at, item in delivery {
    for other_at, other in delivery {
      if other_at != at and clash(definition, item.tags, other.tags, limit) is not none {
        counts[at] += 1
      }
    }

    // An item only goes ahead of an earlier one that's less awkward.
    beaten = order.find_where(earlier => {
      counts[earlier] < counts[at]
        or (counts[earlier] == counts[at] and delivery[earlier].size < item.size)
    })

    order.insert(beaten else order.size, at)
  }

  order
}

fn clash(definition: Definition, a: [Text], b: [Text], limit: Size) -> Verdict? {
  verdict = try model.resolve(definition, a, b)
  if verdict.severity >= limit { verdict } else { none }
}
