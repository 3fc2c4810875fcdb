// Chooses a group for each item of a delivery.
part proofs/placing

import bitset { BitSet }
import ./kinds { Kinds }
import ./plan_meaning { size_of, starting_room }
import ./plans { Amount, DeliveredItem, Group, NewGroups }

// Each item's group, or none if it's left over, and the room that each group has left.
pub data Layout { group_of: List<Size?>, rooms: List<Amount> }

pub fn lay_out(
  kinds: Kinds,
  delivery: [DeliveredItem],
  existing: [Group],
  new_groups: NewGroups,
  labels: [Text],
) -> Layout {
  proved require kinds.are_for(delivery, existing) and labels.size <= delivery.size
  claim never panics
  claim result.is_sound(kinds, delivery, existing, new_groups)

  var draft = Draft {
    group_of: List<Size?>.filled(delivery.size, none),
    spaces: List.filled_by(
      existing.size,
      at => Space(kinds, kinds.existing[at], existing[at].room),
    ),
    unopened: new_groups,
  }

  var untried = lots_of(labels)
  for item in awkward_first(kinds, delivery) {
    if labels.get(item) is some(label) and untried.swap_remove(label) is some(lot) {
      draft.place_together(kinds, delivery, lot)
    }

    if draft.group_of[item] is none { draft.place_together(kinds, delivery, [item]) }
  }

  Layout { group_of: draft.group_of, rooms: draft.spaces.map(space => space.room) }
}

// Returns the positions of each lot's items.
fn lots_of(labels: [Text]) -> Map<Text, List<Int>> {
  var lots = Map<Text, List<Int>>()
  for item, label in labels {
    if label != "" { lots.get_or_insert(label, []).push(item) }
  }

  lots
}

// A layout that's being made. `unopened` is the new groups that it may still open.
type Draft { group_of: List<Size?>, spaces: List<Space>, unopened: NewGroups }

// Puts the items in the first group that can take them all, or else in a new one. If neither can be
// done, it places none of them.
fn Draft.place_together(edit self, kinds: Kinds, delivery: [DeliveredItem], items: [Int]) {
  size = total_size(delivery, items) else return
  item_kinds = compatible_kinds(kinds, items) else return
  group = @spaces.find_where(space => space.can_take(item_kinds, size)) else @spaces.size
  if group == @spaces.size {
    if @unopened.at_most == 0 or size > @unopened.room { return }
    @unopened.at_most -= 1
    @spaces.push(Space(kinds, [], @unopened.room))
  }

  for item in items {
    @spaces[group].add(kinds, kinds.delivered[item], delivery[item].size)
    @group_of[item] = group
  }
}

// Returns none if the total is too large for an Int, and so for any group.
fn total_size(delivery: [DeliveredItem], items: [Int]) -> Amount? {
  var total = 0
  for item in items { total = try total.checked_add(delivery[item].size) }
  total
}

// Returns the items' kinds, each once, or none if two of the items clash.
fn compatible_kinds(kinds: Kinds, items: [Int]) -> List<Size>? {
  var found = List<Size>()
  for item in items {
    kind = kinds.delivered[item]
    if found.any(other => kinds.clash(kind, other) is not none) { return none }
    found.push_unique(kind)
  }

  found
}

// What a group can still take. `barred` has the delivered kinds that clash with anyone in it.
type Space { room: Amount, barred: BitSet }

fn Space.new(kinds: Kinds, members: [Size], room: Amount) -> Space {
  proved require every member in members { kinds.has(member) }
  claim never panics
  claim result.room == room
  claim every kind in 0..kinds.delivered_count() {
    result.barred.has(kind) == any member in members { kinds.part(kind, member) }
  }

  var space = Space { room, barred: BitSet.new() }
  for member in members { space.add(kinds, member, 0) }
  space
}

fn Space.can_take(self, item_kinds: [Size], size: Amount) -> Bool {
  size <= @room and not item_kinds.any(kind => @barred.has(kind))
}

fn Space.add(edit self, kinds: Kinds, member: Size, size: Amount) {
  proved require kinds.has(member) and size <= @room
  claim never panics
  claim @room == old @room - size
  claim every kind in 0..kinds.delivered_count() {
    @barred.has(kind) == ((old @barred).has(kind) or kinds.part(kind, member))
  }

  @room -= size
  for kind in 0..kinds.delivered_count() {
    if kinds.clash(kind, member) is not none { @barred.add(kind) }
  }
}

// Returns the delivery's positions, in the order that they're placed in.
fn awkward_first(kinds: Kinds, delivery: [DeliveredItem]) -> List<Int> {
  proved require kinds.delivered.size == delivery.size
  claim never panics
  claim every item in result { 0 <= item < delivery.size }
  claim every item in 0..delivery.size { result.has(item) }
  claim every j in 0..result.size {
    every i in 0..j { result[i] != result[j] }
  }

  counts = List.filled_by(kinds.delivered_count(), kind => opponent_count(kinds, kind))
  var order = List.filled_by(delivery.size, item => item)
  order.sort_by(item => (-counts[kinds.delivered[item]], -delivery[item].size, item))
  order
}

// How many of the delivery's other items an item of this kind clashes with.
fn opponent_count(kinds: Kinds, kind: Size) -> Int {
  proved require kind < kinds.delivered_count()

  itself = Int(kinds.clash(kind, kind) is not none)
  kinds.delivered.count(other => kinds.clash(kind, other) is not none) - itself
}

// The claims above are written in these terms, which are never compiled. They say of kinds what
// plan_meaning.stet says of names.

pub spec fn Layout.is_sound(
  self,
  kinds: Kinds,
  delivery: [DeliveredItem],
  existing: [Group],
  new_groups: NewGroups,
) -> Bool {
  @group_of.size == delivery.size
    and kinds.delivered.size == delivery.size
    and uses_groups(@group_of, existing.size, new_groups, @rooms.size)
    and adds_no_clash(kinds, @group_of)
    and (every group, room in @rooms {
      load(delivery, @group_of, group) + room == starting_room(existing, new_groups, group)
    })
    and every at, item in delivery {
      if @group_of[at] is none {
        (@rooms.size - existing.size == new_groups.at_most or item.size > new_groups.room)
          and fits_nowhere(kinds, self, kinds.delivered[at], item.size)
      }
    }
}

// Whether there are `count` groups, of which the new ones are allowed and aren't empty.
pub spec fn uses_groups(
  group_of: [Size?],
  existing_count: Int,
  new_groups: NewGroups,
  count: Int,
) -> Bool {
  0 <= count - existing_count <= new_groups.at_most
    and (every placed in group_of {
      if placed is some(group) { group < count }
    })
    and every group in existing_count..count {
      any item in 0..group_of.size { is_in(group_of, item, group) }
    }
}

pub spec fn adds_no_clash(kinds: Kinds, group_of: [Size?]) -> Bool {
  every item, kind in kinds.delivered {
    if item < group_of.size and group_of[item] is some(group) {
      not has_existing_opponent(kinds, group, kind) and every at, other in kinds.delivered {
        if at != item and is_in(group_of, at, group) { not kinds.part(kind, other) }
      }
    }
  }
}

pub spec fn fits_nowhere(kinds: Kinds, layout: Layout, kind: Int, size: Int) -> Bool {
  every group, room in layout.rooms {
    size > room or is_barred(kinds, layout.group_of, group, kind)
  }
}

pub spec fn is_barred(kinds: Kinds, group_of: [Size?], group: Int, kind: Int) -> Bool {
  has_existing_opponent(kinds, group, kind)
    or any at, other in kinds.delivered { is_in(group_of, at, group) and kinds.part(kind, other) }
}

pub spec fn has_existing_opponent(kinds: Kinds, group: Int, kind: Int) -> Bool {
  0 <= group < kinds.existing.size
    and any member in kinds.existing[group] { kinds.part(kind, member) }
}

pub spec fn load(delivery: [DeliveredItem], group_of: [Size?], group: Int) -> Int {
  range_list(0, delivery.size)
    .sum(item => if is_in(group_of, item, group) { size_of(delivery, item) } else { 0 })
}

pub spec fn is_in(group_of: [Size?], item: Int, group: Int) -> Bool {
  0 <= item < group_of.size and group_of[item] is some(found) and found == group
}
