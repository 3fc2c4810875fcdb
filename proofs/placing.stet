// The lemmas that `lay_out` is proved with.
part of placing

// Placing an item adds its size to one group's load.
proof fn load_grows(
  delivery: [DeliveredItem],
  earlier: [Size?],
  later: [Size?],
  item: Int,
  group: Int,
) {
  require 0 <= item < delivery.size
    and earlier.size == delivery.size
    and later.size == delivery.size
  require earlier[item] is none
    and every at in 0..delivery.size { at == item or later[at] == earlier[at] }
  claim load(delivery, later, group)
    == load(delivery, earlier, group)
      + if is_in(later, item, group) { delivery[item].size } else { 0 }

  sum_differs_at(
    range_list(0, delivery.size),
    item,
    at => if is_in(later, at, group) { size_of(delivery, at) } else { 0 },
    at => if is_in(earlier, at, group) { size_of(delivery, at) } else { 0 },
  )
}
