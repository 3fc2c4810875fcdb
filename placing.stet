// Chooses a group for each item of a delivery.
part proofs/placing

import bitset { BitSet }
import ./plan_meaning { labeled, lot_of, size_of, starting_room, total }
import ./plans { Amount, DeliveredItem, Group, NewGroups }
import ./stock { Stock }
import ./subsets { is_strictly_increasing }

// Each item's group, or none if it's left over, and the room that each group has left.
pub data Layout { group_of: List<Size?>, rooms: List<Amount> }

// What's to be laid out. An item that's past the end of `labels` has none.
pub data Job {
  stock: read Stock,
  delivery: [DeliveredItem],
  existing: [Group],
  new_groups: NewGroups,
  labels: [Text],
}

pub fn lay_out(job: Job) -> Layout {
  proved require job.stock.is_for(job.delivery, job.existing)
  proved require job.labels.size <= job.delivery.size
  claim never panics
  claim result.is_sound(job.stock, job.delivery, job.existing, job.new_groups)
  claim every item in 0..job.delivery.size { keeps_lot(job, result.group_of, item) }

  Job { stock, delivery, existing, new_groups, labels } = job
  var draft = Draft {
    group_of: List<Size?>.filled(delivery.size, none),
    spaces: List.filled_by(
      existing.size,
      at => Space(stock, stock.existing[at], existing[at].room),
    ),
    unopened: new_groups,
  }

  var untried = lots_of(labels)
  order = awkward_first(job)
  for turn, item in order {
    // The layout so far is sound, and has no item of a lot that's still to be tried.
    invariant draft.is_sound(job)
    invariant every label, lot in untried {
      label != ""
        and lot == labeled(labels, label)
        and every other in lot { draft.group_of[other] is none }
    }

    // Groups only get fuller, so an item that was left over still fits nowhere.
    invariant every done in order[..turn] {
      if draft.group_of[done] is none { draft.is_misfit(job, done) }
    }

    // A lot is tried at its first turn, and an item is only placed early with all of its lot.
    invariant every label in labels {
      label == ""
        or untried.has(label)
        or any done in order[..turn] { labeled(labels, label).has(done) }
    }

    invariant every other, placed in draft.group_of {
      if placed is some(group) and not order[..turn].has(other) {
        mates = lot_of(labels, other)
        mates.size > 0 and are_all_in(draft.group_of, mates, group)
      }
    }

    invariant every done in order[..turn] { keeps_lot(job, draft.group_of, done) }

    spec earlier = draft.group_of
    prove every done in order[..turn] { goes_before(job, done, item) }
    prove every other, placed in earlier {
      if placed is some(group) { is_placed_before(job, earlier, other, item, group) }
    }

    prove if is_first_of_lot(job, item) { untried.has(labels[item]) }

    // A lot gets one try. If that fails, each of its items goes alone at its own turn.
    if labels.get(item) is some(label) and untried.swap_remove(label) is some(lot) {
      prove lot.has(item)
      prove every other in lot { lot_of(labels, other) == lot }
      draft.place_together(job, lot)
    }

    if draft.group_of[item] is none { draft.place_together(job, [item]) }

    prove is_part_of(earlier, draft.group_of)
    proof lot_is_kept(job, earlier, draft.group_of, item)
    prove every done in order[..turn] { keeps_lot(job, draft.group_of, done) } by {
      lot_stays_kept(job, earlier, draft.group_of, done)
    }
  }

  Layout { group_of: draft.group_of, rooms: draft.spaces.map(space => space.room) }
}

// Returns the positions of each lot's items.
fn lots_of(labels: [Text]) -> Map<Text, List<Int>> {
  claim never panics
  claim every label, lot in result { label != "" and lot == labeled(labels, label) }
  claim every label in labels { label == "" or result.has(label) }

  var lots = Map<Text, List<Int>>()
  for item, label in labels {
    invariant every name, lot in lots { name != "" and lot == labeled(labels[..item], name) }
    invariant every name in labels[..item] { name == "" or lots.has(name) }

    prove every name: Text {
      labeled(labels[..item + 1], name)
        == labeled(labels[..item], name) + if name == label { [item] } else { [] }
    }

    if label != "" { lots.get_or_insert(label, []).push(item) }
  }

  lots
}

// A layout that's being made. `unopened` is the new groups that it may still open.
type Draft { group_of: List<Size?>, spaces: List<Space>, unopened: NewGroups }

// Puts the items in the first group that can take them all, or else in a new one. If neither can be
// done, it places none of them.
fn Draft.place_together(edit self, job: Job, items: [Int]) {
  proved require @is_sound(job) and items.size > 0 and are_positions(items, job.delivery.size)
  proved require every item in items { @group_of[item] is none }
  claim never panics
  claim @is_sound(job)
  claim every at, placed in @group_of {
    placed == if items.has(at) { @group_of[items[0]] } else { (old @group_of)[at] }
  }

  claim takes_first_group(job, old @group_of, @group_of, items)
  claim if items.size == 1 and @group_of[items[0]] is none { @is_misfit(job, items[0]) }
  claim every at in 0..job.delivery.size {
    if (old self).is_misfit(job, at) { @is_misfit(job, at) }
  }

  Job { stock, delivery, .. } = job
  prove every number in @spaces.size..job.group_limit() { load(delivery, @group_of, number) == 0 }
  size = total_size(delivery, items) else return
  item_kinds = compatible_kinds(stock, items) else return

  // No group that the items fit in is passed over. A project that has added the package needs this.
  prove every number, space in @spaces {
    if fit_in(job, @group_of, items, number) { space.can_take(item_kinds, size) }
  }

  group = @spaces.find_where(space => space.can_take(item_kinds, size)) else @spaces.size
  if group == @spaces.size {
    if @unopened.at_most == 0 or size > @unopened.room { return }
    @unopened.at_most -= 1
    @spaces.push(Space(stock, [], @unopened.room))
  }

  spec opened = self
  prove every item in items {
    not is_barred(stock, @group_of, group, stock.delivered[item])
  }

  for done, item in items {
    // The items so far are in the group, and it still has room for the rest.
    invariant @group_of.size == delivery.size and @spaces.size == opened.spaces.size
    invariant every at, placed in @group_of {
      if items[..done].has(at) { placed == group } else { placed == opened.group_of[at] }
    }

    invariant @spaces[group].room >= total(delivery, items[done..])
    invariant @has_right_spaces(job)
    invariant every number, space in @spaces { space.room <= opened.spaces[number].room }

    @spaces[group].add(stock, stock.delivered[item], delivery[item].size)
    spec earlier = @group_of
    @group_of[item] = group
    prove every number in 0..@spaces.size {
      load(delivery, @group_of, number)
        == load(delivery, earlier, number) + if number == group { delivery[item].size } else { 0 }
    } by {
      load_grows(delivery, earlier, @group_of, item, number)
    }
  }

  // This is the group that `takes_first_group` asks for.
  prove are_all_in(@group_of, items, group)
}

// Returns none if the total is too large for an Int, and so for any group.
fn total_size(delivery: [DeliveredItem], items: [Int]) -> Amount? {
  proved require are_positions(items, delivery.size)
  claim never panics
  claim match result {
    some(size) => size == total(delivery, items)
    none => total(delivery, items) > Int.max_value()
  }

  var size = 0
  for item in items { size = try size.checked_add(delivery[item].size) }
  size
}

// Returns the items' kinds, each once, or none if two of the items clash.
fn compatible_kinds(stock: Stock, items: [Int]) -> List<Size>? {
  proved require are_positions(items, stock.delivered.size)
  claim never panics
  claim (result is not none) == get_along(stock, items)
  claim if result is some(listed) {
    (every item in items { listed.has(stock.delivered[item]) }) and every kind in listed {
      any item in items { stock.delivered[item] == kind }
    }
  }

  var found = Set<Size>(), barred = BitSet.new()
  for done, item in items {
    invariant get_along(stock, items[..done])
    invariant every earlier in items[..done] { found.has(stock.delivered[earlier]) }
    invariant every kind in found {
      any earlier in items[..done] { stock.delivered[earlier] == kind }
    }

    invariant every kind: Size {
      barred.has(kind) == any other in found { stock.part(kind, other) }
    }

    kind = stock.delivered[item]
    if barred.has(kind) { return none }
    if found.add(kind) { stock.opponents_of(kind).add_to(edit barred) }
  }

  found.keys()
}

// What a group can still take. `barred` has the delivered kinds that clash with anyone in it.
type Space { room: Amount, barred: BitSet }

fn Space.new(stock: Stock, members: [Size], room: Amount) -> Space {
  proved require every member in members { stock.has(member) }
  claim never panics
  claim result.room == room
  claim every kind in 0..stock.delivered_count {
    result.barred.has(kind) == any member in members { stock.part(kind, member) }
  }

  var space = Space { room, barred: BitSet.new() }
  for member in members { space.add(stock, member, 0) }
  space
}

fn Space.can_take(self, item_kinds: [Size], size: Amount) -> Bool {
  size <= @room and not item_kinds.any(kind => @barred.has(kind))
}

fn Space.add(edit self, stock: Stock, member: Size, size: Amount) {
  proved require stock.has(member) and size <= @room
  claim never panics
  claim @room == old @room - size
  claim every kind in 0..stock.delivered_count {
    @barred.has(kind) == ((old @barred).has(kind) or stock.part(kind, member))
  }

  @room -= size
  stock.opponents_of(member).add_to(edit @barred)
}

// Returns the delivery's positions, in the order that they're placed in.
fn awkward_first(job: Job) -> List<Int> {
  proved require job.stock.delivered.size == job.delivery.size
  claim never panics
  claim every item in result { 0 <= item < job.delivery.size }
  claim every item in 0..job.delivery.size { result.has(item) }
  claim every j in 0..result.size {
    every i in 0..j {
      result[i] != result[j] and goes_before(job, result[i], result[j])
    }
  }

  Job { stock, delivery, .. } = job
  per_kind = items_per_kind(stock)
  counts = List.filled_by(stock.delivered_count, kind => opponent_count(stock, kind, per_kind))
  prove every item, kind in stock.delivered { counts[kind] == awkwardness(stock, item) } by {
    count_by_kind(stock, item)
  }

  var order = List.filled_by(delivery.size, item => item)
  order.sort_by(item => (-counts[stock.delivered[item]], -delivery[item].size, item))
  order
}

fn items_per_kind(stock: Stock) -> List<Int> {
  claim never panics
  claim are_counts_of(result, stock.delivered) and result.size == stock.delivered_count

  var counts = List.filled(stock.delivered_count, 0)
  for kind in stock.delivered { counts[kind] += 1 }
  counts
}

// How many of the delivery's other items an item of this kind clashes with.
fn opponent_count(stock: Stock, kind: Size, per_kind: [Int]) -> Int {
  proved require kind < stock.delivered_count
  proved require are_counts_of(per_kind, stock.delivered) and per_kind.size == stock.delivered_count
  claim never panics
  claim result
    == stock.delivered.count(other => stock.part(kind, other)) - Int(stock.part(kind, kind))

  opponents = stock.opponents_of(kind)
  listed = opponents.list()
  proof counts_add_up(per_kind, stock.delivered, listed)
  proof count_same(stock.delivered, other => listed.has(other), other => stock.part(kind, other))
  listed.sum(other => per_kind[other]) - Int(opponents.has(kind))
}

// The claims above are written in these terms, which are never compiled. They say of kinds what
// plan_meaning.stet says of names.

pub spec fn Layout.is_sound(
  self,
  stock: Stock,
  delivery: [DeliveredItem],
  existing: [Group],
  new_groups: NewGroups,
) -> Bool {
  @group_of.size == delivery.size
    and stock.delivered.size == delivery.size
    and uses_groups(@group_of, existing.size, new_groups, @rooms.size)
    and adds_no_clash(stock, @group_of)
    and (every group, room in @rooms {
      load(delivery, @group_of, group) + room == starting_room(existing, new_groups, group)
    })
    and every at, item in delivery {
      if @group_of[at] is none {
        (@rooms.size - existing.size == new_groups.at_most or item.size > new_groups.room)
          and fits_nowhere(stock, self, stock.delivered[at], item.size)
      }
    }
}

// If the item is the first of a lot, the lot is whole in the first group that could take it then.
pub spec fn keeps_lot(job: Job, group_of: [Size?], item: Int) -> Bool {
  opaque

  lot = lot_of(job.labels, item)
  if is_first_of_lot(job, item) {
    every group in 0..job.group_limit() {
      if could_take(job, group, placed_before(job, group_of, item, group), lot) {
        any chosen in 0..=group { are_all_in(group_of, lot, chosen) }
      }
    }
  }
}

pub spec fn Job.group_limit(self) -> Int { @existing.size + @new_groups.at_most }

pub spec fn is_first_of_lot(job: Job, item: Int) -> Bool {
  0 <= item < job.labels.size
    and job.labels[item] != ""
    and every other in lot_of(job.labels, item) { not goes_before(job, other, item) }
}

pub spec fn placed_before(job: Job, group_of: [Size?], item: Int, group: Int) -> [Int] {
  range_list(0, job.delivery.size)
    .filter(other => is_placed_before(job, group_of, other, item, group))
}

pub spec fn is_placed_before(
  job: Job,
  group_of: [Size?],
  other: Int,
  item: Int,
  group: Int,
) -> Bool {
  lot = lot_of(job.labels, other)
  is_in(group_of, other, group)
    and (goes_before(job, other, item)
      or (are_all_in(group_of, lot, group) and any mate in lot { goes_before(job, mate, item) }))
}

pub spec fn could_take(job: Job, group: Int, present: [Int], lot: [Int]) -> Bool {
  total(job.delivery, present) + total(job.delivery, lot)
      <= starting_room(job.existing, job.new_groups, group)
    and every item, kind in job.stock.delivered {
      if lot.has(item) {
        not has_existing_opponent(job.stock, group, kind) and every other in 0..job.delivery.size {
          if present.has(other) or lot.has(other) { not are_opponents(job.stock, item, other) }
        }
      }
    }
}

// If any group of the earlier layout could take the items, they're now in it or in a lower one.
spec fn takes_first_group(job: Job, earlier: [Size?], later: [Size?], items: [Int]) -> Bool {
  every group in 0..job.group_limit() {
    if fit_in(job, earlier, items, group) {
      any chosen in 0..=group { are_all_in(later, items, chosen) }
    }
  }
}

spec fn fit_in(job: Job, group_of: [Size?], items: [Int], group: Int) -> Bool {
  opaque

  load(job.delivery, group_of, group) + total(job.delivery, items)
      <= starting_room(job.existing, job.new_groups, group)
    and (every item in items {
      0 <= item < job.stock.delivered.size
        and not is_barred(job.stock, group_of, group, job.stock.delivered[item])
    })
    and get_along(job.stock, items)
}

pub spec fn are_all_in(group_of: [Size?], items: [Int], group: Int) -> Bool {
  every item in items { is_in(group_of, item, group) }
}

pub spec fn goes_before(job: Job, a: Int, b: Int) -> Bool {
  opaque

  (-awkwardness(job.stock, a), -size_of(job.delivery, a), a)
    < (-awkwardness(job.stock, b), -size_of(job.delivery, b), b)
}

pub spec fn awkwardness(stock: Stock, item: Int) -> Int {
  opaque

  range_list(0, stock.delivered.size).count(other => are_opponents(stock, item, other))
}

pub spec fn are_opponents(stock: Stock, a: Int, b: Int) -> Bool {
  a != b
    and 0 <= a < stock.delivered.size
    and 0 <= b < stock.delivered.size
    and stock.part(stock.delivered[a], stock.delivered[b])
}

spec fn Draft.is_sound(self, job: Job) -> Bool {
  job.stock.is_for(job.delivery, job.existing)
    and @group_of.size == job.delivery.size
    and @unopened.room == job.new_groups.room
    and @spaces.size + @unopened.at_most == job.existing.size + job.new_groups.at_most
    and uses_groups(@group_of, job.existing.size, job.new_groups, @spaces.size)
    and adds_no_clash(job.stock, @group_of)
    and @has_right_spaces(job)
}

// Each group has the room that's left, and bars just the kinds that clash with someone in it.
spec fn Draft.has_right_spaces(self, job: Job) -> Bool {
  every number, space in @spaces {
    load(job.delivery, @group_of, number) + space.room
        == starting_room(job.existing, job.new_groups, number)
      and every kind in 0..job.stock.delivered_count {
        space.barred.has(kind) == is_barred(job.stock, @group_of, number, kind)
      }
  }
}

spec fn Draft.is_misfit(self, job: Job, item: Int) -> Bool {
  require 0 <= item < job.stock.delivered.size

  size = size_of(job.delivery, item)
  (@unopened.at_most == 0 or size > @unopened.room) and every space in @spaces {
    size > space.room or space.barred.has(job.stock.delivered[item])
  }
}

spec fn are_counts_of(counts: [Int], kinds: [Size]) -> Bool {
  every kind, count in counts { count == kinds.count(other => other == kind) }
}

// Whether these are positions in a list of that size, and none is repeated.
spec fn are_positions(items: [Int], size: Int) -> Bool {
  every j, item in items {
    0 <= item < size and every i in 0..j { items[i] != item }
  }
}

pub spec fn get_along(stock: Stock, items: [Int]) -> Bool {
  require every item in items { 0 <= item < stock.delivered.size }

  every a in items {
    every b in items {
      a == b or not stock.part(stock.delivered[a], stock.delivered[b])
    }
  }
}

// Whether there are `count` groups, of which the new ones are allowed and aren't empty.
pub spec fn uses_groups(
  group_of: [Size?],
  existing_count: Int,
  new_groups: NewGroups,
  count: Int,
) -> Bool {
  0 <= count - existing_count <= new_groups.at_most
    and (every placed in group_of {
      if placed is some(group) { group < count }
    })
    and every group in existing_count..count {
      any item in 0..group_of.size { is_in(group_of, item, group) }
    }
}

pub spec fn adds_no_clash(stock: Stock, group_of: [Size?]) -> Bool {
  every item, kind in stock.delivered {
    if item < group_of.size and group_of[item] is some(group) {
      not has_existing_opponent(stock, group, kind) and every at, other in stock.delivered {
        if at != item and is_in(group_of, at, group) { not stock.part(kind, other) }
      }
    }
  }
}

pub spec fn fits_nowhere(stock: Stock, layout: Layout, kind: Int, size: Int) -> Bool {
  every group, room in layout.rooms {
    size > room or is_barred(stock, layout.group_of, group, kind)
  }
}

pub spec fn is_barred(stock: Stock, group_of: [Size?], group: Int, kind: Int) -> Bool {
  has_existing_opponent(stock, group, kind)
    or any at, other in stock.delivered { is_in(group_of, at, group) and stock.part(kind, other) }
}

pub spec fn has_existing_opponent(stock: Stock, group: Int, kind: Int) -> Bool {
  0 <= group < stock.existing.size
    and any member in stock.existing[group] { stock.part(kind, member) }
}

pub spec fn load(delivery: [DeliveredItem], group_of: [Size?], group: Int) -> Int {
  range_list(0, delivery.size)
    .sum(item => if is_in(group_of, item, group) { size_of(delivery, item) } else { 0 })
}

pub spec fn is_in(group_of: [Size?], item: Int, group: Int) -> Bool {
  0 <= item < group_of.size and group_of[item] is some(found) and found == group
}
