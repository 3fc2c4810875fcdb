// The lemmas that `lay_out` is proved with.
part of placing

// Placing an item adds its size to one group's load.
proof fn load_grows(
  delivery: [DeliveredItem],
  earlier: [Size?],
  later: [Size?],
  item: Int,
  group: Int,
) {
  require 0 <= item < delivery.size
    and earlier.size == delivery.size
    and later.size == delivery.size
  require earlier[item] is none
    and every at in 0..delivery.size { at == item or later[at] == earlier[at] }
  claim load(delivery, later, group)
    == load(delivery, earlier, group)
      + if is_in(later, item, group) { delivery[item].size } else { 0 }

  sum_differs_at(
    range_list(0, delivery.size),
    item,
    at => if is_in(later, at, group) { size_of(delivery, at) } else { 0 },
    at => if is_in(earlier, at, group) { size_of(delivery, at) } else { 0 },
  )
}

// Different kinds' counts add up to the number of items that are of any of them.
proof fn counts_add_up(counts: [Int], kinds: [Size], listed: [Size]) {
  require are_counts_of(counts, kinds)
    and is_strictly_increasing(listed)
    and every kind in listed { kind < counts.size }
  claim listed.sum(kind => counts[kind]) == kinds.count(kind => listed.has(kind))

  if listed.last() is some(last) {
    rest = listed[..listed.size - 1]
    counts_add_up(counts, kinds, rest)
  }
}

// An item's opponents are the items of the kinds that clash with its own, apart from itself.
proof fn count_by_kind(stock: Stock, item: Int) {
  require 0 <= item < stock.delivered.size
  claim awkwardness(stock, item)
    == stock.delivered.count(other => stock.part(stock.delivered[item], other))
      - Int(stock.part(stock.delivered[item], stock.delivered[item]))
}

// Whether each item that was placed is still in the same group.
spec fn is_part_of(earlier: [Size?], later: [Size?]) -> Bool {
  earlier.size == later.size
    and every item, placed in earlier { placed is none or later[item] == placed }
}

// A lot that's given the first group that can take it, at its first turn, is kept as it should be.
proof fn lot_is_kept(job: Job, earlier: [Size?], later: [Size?], item: Int) {
  require job.labels.size <= job.delivery.size and job.stock.delivered.size == job.delivery.size
  require earlier.size == job.delivery.size and is_part_of(earlier, later)
  require every other, placed in earlier {
    if placed is some(group) { is_placed_before(job, earlier, other, item, group) }
  }

  require if is_first_of_lot(job, item) {
    takes_first_group(job, earlier, later, lot_of(job.labels, item))
      and every other in lot_of(job.labels, item) { earlier[other] is none }
  }

  claim keeps_lot(job, later, item)

  spec lot = lot_of(job.labels, item)
  prove every group in 0..job.group_limit() {
    if is_first_of_lot(job, item)
        and could_take(job, group, placed_before(job, later, item, group), lot) {
      fit_in(job, earlier, lot, group)
    }
  } by {
    prove every other in 0..job.delivery.size {
      if is_in(earlier, other, group) { is_placed_before(job, later, other, item, group) }
    }

    prove every other in 0..job.delivery.size {
      if is_in(earlier, other, group) { placed_before(job, later, item, group).has(other) }
    }

    prove load(job.delivery, earlier, group)
      <= total(job.delivery, placed_before(job, later, item, group))
    fits_beside_fewer(job, earlier, group, placed_before(job, later, item, group), lot)
  }
}

// A lot that fits beside those items also fits in a group that has only some of them.
proof fn fits_beside_fewer(job: Job, group_of: [Size?], group: Int, present: [Int], lot: [Int]) {
  require job.stock.delivered.size == job.delivery.size
  require every item in lot { 0 <= item < job.delivery.size }
  require every other in 0..job.delivery.size {
    if is_in(group_of, other, group) { present.has(other) and not lot.has(other) }
  }

  require load(job.delivery, group_of, group) <= total(job.delivery, present)
  claim if could_take(job, group, present, lot) { fit_in(job, group_of, lot, group) }
}

// Placing more items doesn't undo that.
proof fn lot_stays_kept(job: Job, earlier: [Size?], later: [Size?], item: Int) {
  require is_part_of(earlier, later) and keeps_lot(job, earlier, item)
  claim keeps_lot(job, later, item)

  spec lot = lot_of(job.labels, item)
  prove every group in 0..job.group_limit() {
    if could_take(job, group, placed_before(job, later, item, group), lot) {
      could_take(job, group, placed_before(job, earlier, item, group), lot)
    }
  } by {
    prove every other in 0..job.delivery.size {
      if is_placed_before(job, earlier, other, item, group) {
        is_placed_before(job, later, other, item, group)
      }
    }

    prove total(job.delivery, placed_before(job, earlier, item, group))
      <= total(job.delivery, placed_before(job, later, item, group))
  }
}
