import interactions { Amount, DeliveredItem, Group, NewGroups, Obstacle, Plan, RuleSet }
import ./samples { caution, item, no_new_groups, separate, stockroom, workshop }

// Each member has one of the tags.
fn shelf(tags: [Text], room: Amount) -> Group { Group { members: tags.map(tag => [tag]), room } }

test "an acid and a base aren't both given the same shelf" {
  delivery = [item("nitric acid", 1), item("base", 1), item("vinegar", 1)]
  plan =
    stockroom().place(delivery, [shelf([], 10)], NewGroups { at_most: 3, room: 10 }, "separate")
  expect plan.placements == [:in_group(0), :in_group(1), :in_group(0)]
  expect plan.rooms_left == [8, 9]
}

test "a stock is split from scratch, with the awkward items first" {
  stock = [item("vinegar", 1), item("base", 1), item("metal", 1), item("nitric acid", 1)]
  plenty = NewGroups { at_most: 1_000_000_000, room: 10 }
  careful = stockroom().place(stock, [], plenty, "caution")
  expect careful.placements == [:in_group(1), :in_group(0), :in_group(0), :in_group(1)]
  expect careful.rooms_left == [8, 8]

  relaxed = stockroom().place(stock, [], plenty, "separate")
  expect relaxed.placements == [:in_group(0), :in_group(0), :in_group(0), :in_group(1)]
  expect relaxed.rooms_left == [7, 9]
}

test "larger items go first, an exact fit is allowed, and one that fits nowhere is left over" {
  delivery = [item("food", 2), item("food", 7), item("food", 4), item("food", 4), item("food", 0)]
  plan =
    stockroom().place(delivery, [shelf(["food"], 6)], NewGroups { at_most: 2, room: 5 }, "caution")
  expect plan.placements == [:in_group(0), :left_over([]), :in_group(0), :in_group(1), :in_group(0)]
  expect plan.rooms_left == [0, 1]
}

test "each group that has room for a left-over item names its worst clash" {
  shelves = [shelf(["metal", "base", "base"], 5), shelf(["food"], 0), shelf(["metal"], 1)]
  plan = stockroom().place([item("nitric acid", 1)], shelves, no_new_groups, "caution")
  base = Obstacle { group: 0, member: :existing(1), verdict: separate(:both) }
  metal = Obstacle { group: 2, member: :existing(0), verdict: caution(:first) }
  expect plan.placements == [:left_over([base, metal])]
  expect plan.rooms_left == [5, 0, 1]
}

test "an item of size zero still clashes" {
  delivery = [item("magnet", 1), item("magnet", 1), item("magnet", 0)]
  plan = stockroom()
    .place(delivery, [shelf(["magnet"], 5)], NewGroups { at_most: 2, room: 5 }, "separate")
  magnets: List<Obstacle> = [
    Obstacle { group: 0, member: :existing(0), verdict: separate(:both) },
    Obstacle { group: 1, member: :delivered(0), verdict: separate(:both) },
    Obstacle { group: 2, member: :delivered(1), verdict: separate(:both) },
  ]
  expect plan.placements == [:in_group(1), :in_group(2), :left_over(magnets)]
  expect plan.rooms_left == [5, 4, 4]
}

test "a new group with no room takes only items of size zero" {
  delivery = [item("acid", 0), item("base", 0), DeliveredItem { tags: [], size: 1 }]
  plan = RuleSet.new(workshop()).place(delivery, [], NewGroups { at_most: 3, room: 0 }, "caution")
  expect plan.placements == [:in_group(0), :in_group(1), :left_over([])]
  expect plan.rooms_left == [0, 0]
}

test "the others are still placed after one is left over, and can then be in its way" {
  delivery = [item("nitric acid", 3), item("base", 3), item("base", 2), item("metal", 1)]
  shelves = [shelf(["metal"], 3), shelf(["metal"], 9)]
  plan = stockroom().place(delivery, shelves, no_new_groups, "caution")
  base = Obstacle { group: 1, member: :delivered(2), verdict: separate(:both) }
  expect plan.placements == [:left_over([base]), :in_group(0), :in_group(1), :in_group(1)]
  expect plan.rooms_left == [0, 6]
}

test "a clash that a group already has doesn't bar it, and no group is opened without need" {
  shelves = [shelf(["nitric acid", "base"], 2)]
  one_more = NewGroups { at_most: 1, room: 5 }
  expect stockroom().place([item("food", 1)], shelves, one_more, "separate")
    == Plan { placements: [:in_group(0)], rooms_left: [1] }
  expect stockroom().place([], shelves, one_more, "separate")
    == Plan { placements: [], rooms_left: [2] }
}

test "place refuses an unknown name, even if the plan wouldn't need it" {
  rules = stockroom()
  expect rules.place(
    [item("nitrik", 999)],
    [shelf([], 1)],
    no_new_groups,
    "caution",
  ) fails :unknown(:tag, "nitrik")
  expect rules.place([], [shelf(["bass"], 0)], no_new_groups, "caution") fails :unknown(
    :tag,
    "bass",
  )
  expect rules.place([], [], no_new_groups, "seperate") fails :unknown(:outcome, "seperate")
}

test "place blames an unknown outcome first, and then the delivery" {
  (delivery, shelves) = ([item("nitrik", 1)], [shelf(["bass"], 1)])
  expect stockroom().place(delivery, shelves, no_new_groups, "x") fails :unknown(:outcome, "x")
  expect stockroom().place(delivery, shelves, no_new_groups, "caution") fails :unknown(
    :tag,
    "nitrik",
  )
}

test "equal items count one by one, and an item doesn't count itself" {
  // The base clashes with two others, and each of the rest with one.
  delivery = [
    item("magnet", 1),
    item("magnet", 1),
    item("nitric acid", 1),
    item("nitric acid", 1),
    item("base", 1),
  ]
  plan = stockroom().place(delivery, [], NewGroups { at_most: 5, room: 1 }, "separate")
  expect plan.placements == [:in_group(1), :in_group(2), :in_group(3), :in_group(4), :in_group(0)]
}

test "sizes, rooms and the count of new groups can be as large as any Int" {
  most = Int.max_value()
  delivery = [item("food", 1), item("food", most), item("food", most)]
  plan = stockroom()
    .place(delivery, [shelf([], most)], NewGroups { at_most: most, room: most }, "caution")
  expect plan.placements == [:in_group(2), :in_group(0), :in_group(1)]
  expect plan.rooms_left == [0, 0, most - 1]
}

test "in a tie, an existing member is named before a delivered one, and then the lower position" {
  // The later metal is placed first, and the acids last.
  delivery = [item("metal", 2), item("metal", 3), item("nitric acid", 1), item("nitric acid", 1)]
  shared =
    stockroom().place(delivery, [shelf(["food", "food", "metal"], 9)], no_new_groups, "caution")
  expect shared.placements[2]
    == :left_over([Obstacle { group: 0, member: :existing(2), verdict: caution(:first) }])

  alone = stockroom().place(delivery, [shelf([], 9)], no_new_groups, "caution")
  expect alone.placements[2]
    == :left_over([Obstacle { group: 0, member: :delivered(0), verdict: caution(:first) }])
}

test "left-over items of one kind each list the groups that have room for their own size" {
  delivery = [item("metal", 2), item("metal", 1), item("metal", 3)]
  plan = stockroom().place(
    delivery,
    [shelf(["nitric acid"], 1), shelf(["nitric acid"], 2)],
    no_new_groups,
    "caution",
  )
  small = Obstacle { group: 0, member: :existing(0), verdict: caution(:second) }
  large = Obstacle { ..small, group: 1 }
  expect plan.placements == [:left_over([large]), :left_over([small, large]), :left_over([])]
}
