// Chooses a group for each item of a delivery.
import bitset { BitSet }
import ./kinds { Kinds }
import ./plans { Amount, DeliveredItem, Group, NewGroups }

// Each item's group, or none if it's left over, and the room that each group has left.
pub data Layout { group_of: List<Size?>, rooms: List<Amount> }

pub fn lay_out(
  kinds: Kinds,
  delivery: [DeliveredItem],
  existing: [Group],
  new_groups: NewGroups,
) -> Layout {
  var group_of = List<Size?>.filled(delivery.size, none)
  var spaces =
    List.filled_by(existing.size, at => Space(kinds, kinds.existing[at], existing[at].room))
  for item in awkward_first(kinds, delivery) {
    (kind, size) = (kinds.delivered[item], delivery[item].size)
    group = spaces.find_where(space => space.can_take(kind, size)) else spaces.size
    if group == spaces.size {
      if spaces.size - existing.size >= new_groups.at_most or size > new_groups.room { continue }
      spaces.push(Space(kinds, [], new_groups.room))
    }

    spaces[group].add(kinds, kind, size)
    group_of[item] = group
  }

  Layout { group_of, rooms: spaces.map(space => space.room) }
}

// What a group can still take. `barred` has the delivered kinds that clash with anyone in it.
type Space { room: Amount, barred: BitSet }

fn Space.new(kinds: Kinds, members: [Size], room: Amount) -> Space {
  var space = Space { room, barred: BitSet.new() }
  for member in members { space.add(kinds, member, 0) }
  space
}

fn Space.can_take(self, kind: Size, size: Amount) -> Bool {
  size <= @room and not @barred.has(kind)
}

fn Space.add(edit self, kinds: Kinds, member: Size, size: Amount) {
  @room -= size
  for kind in 0..kinds.delivered_count() {
    if kinds.clash(kind, member) is not none { @barred.add(kind) }
  }
}

// Returns the delivery's positions, in the order that they're placed in.
fn awkward_first(kinds: Kinds, delivery: [DeliveredItem]) -> List<Int> {
  counts = List.filled_by(kinds.delivered_count(), kind => opponent_count(kinds, kind))
  var order = List.filled_by(delivery.size, item => item)
  order.sort_by(item => (-counts[kinds.delivered[item]], -delivery[item].size, item))
  order
}

// How many of the delivery's other items an item of this kind clashes with.
fn opponent_count(kinds: Kinds, kind: Size) -> Int {
  itself = Int(kinds.clash(kind, kind) is not none)
  kinds.delivered.count(other => kinds.clash(kind, other) is not none) - itself
}
