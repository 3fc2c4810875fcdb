import interactions {
  Amount, Definition, DeliveredItem, Exception, Group, NewGroups, Plan, RuleSet, Tag,
}
import ./samples { one_way, symmetric }

fn stockroom() -> RuleSet {
  RuleSet.new(Definition {
    outcomes: ["caution", "separate"],
    tags: [
      Tag { name: "acid" },
      Tag { name: "vinegar", parents: ["acid"] },
      Tag { name: "nitric", parents: ["acid"] },
      Tag { name: "base" },
      Tag { name: "metal" },
      Tag { name: "food" },
      Tag { name: "magnet" },
    ],
    rules: [
      symmetric("acid", "base", "separate"),
      one_way("acid", "metal", "caution"),
      symmetric("magnet", "magnet", "separate"),
    ],
    exceptions: [Exception { rule: "acid with base", first: "vinegar", second: "base" }],
  })
}

fn item(tag: Str, size: Amount) -> DeliveredItem { DeliveredItem { tags: [tag], size } }

// Each member has one of the tags.
fn shelf(tags: [Text], room: Amount) -> Group { Group { members: tags.map(tag => [tag]), room } }

const no_new_groups = NewGroups { at_most: 0, room: 100 }

test "an acid and a base aren't both given the same shelf" {
  delivery = [item("nitric", 1), item("base", 1), item("vinegar", 1)]
  plan =
    stockroom().place(delivery, [shelf([], 10)], NewGroups { at_most: 3, room: 10 }, "separate")
  expect plan.placements == [:in_group(0), :in_group(1), :in_group(0)]
  expect plan.rooms_left == [8, 9]
}

test "a stock is split from scratch, with the awkward items first" {
  stock = [item("vinegar", 1), item("base", 1), item("metal", 1), item("nitric", 1)]
  plenty = NewGroups { at_most: 1_000_000_000, room: 10 }
  careful = stockroom().place(stock, [], plenty, "caution")
  expect careful.placements == [:in_group(1), :in_group(0), :in_group(0), :in_group(1)]
  expect careful.rooms_left == [8, 8]

  relaxed = stockroom().place(stock, [], plenty, "separate")
  expect relaxed.placements == [:in_group(0), :in_group(0), :in_group(0), :in_group(1)]
  expect relaxed.rooms_left == [7, 9]
}

test "larger items go first, an exact fit is allowed, and one that fits nowhere is left over" {
  delivery = [item("food", 2), item("food", 7), item("food", 4), item("food", 4), item("food", 0)]
  plan =
    stockroom().place(delivery, [shelf(["food"], 6)], NewGroups { at_most: 2, room: 5 }, "caution")
  expect plan.placements == [:in_group(0), :left_over, :in_group(0), :in_group(1), :in_group(0)]
  expect plan.rooms_left == [0, 1]
}

test "an item is kept out by a clash, or by a lack of room" {
  shelves = [shelf(["metal", "base", "base"], 5), shelf(["food"], 0), shelf(["metal"], 1)]
  plan = stockroom().place([item("nitric", 1)], shelves, no_new_groups, "caution")
  expect plan.placements == [:left_over]
  expect plan.rooms_left == [5, 0, 1]
}

test "an item of size zero still clashes" {
  delivery = [item("magnet", 1), item("magnet", 1), item("magnet", 0)]
  plan = stockroom()
    .place(delivery, [shelf(["magnet"], 5)], NewGroups { at_most: 2, room: 5 }, "separate")
  expect plan.placements == [:in_group(1), :in_group(2), :left_over]
  expect plan.rooms_left == [5, 4, 4]
}

test "the others are still placed after one is left over" {
  delivery = [item("nitric", 3), item("base", 3), item("base", 2), item("metal", 1)]
  shelves = [shelf(["metal"], 3), shelf(["metal"], 9)]
  plan = stockroom().place(delivery, shelves, no_new_groups, "caution")
  expect plan.placements == [:left_over, :in_group(0), :in_group(1), :in_group(1)]
  expect plan.rooms_left == [0, 6]
}

test "a clash that a group already has doesn't bar it, and no group is opened without need" {
  shelves = [shelf(["nitric", "base"], 2)]
  one_more = NewGroups { at_most: 1, room: 5 }
  expect stockroom().place([item("food", 1)], shelves, one_more, "separate")
    == Plan { placements: [:in_group(0)], rooms_left: [1] }
  expect stockroom().place([], shelves, one_more, "separate")
    == Plan { placements: [], rooms_left: [2] }
}

test "place refuses an unknown name, even if the plan wouldn't need it" {
  rules = stockroom()
  expect rules.place(
    [item("nitrik", 999)],
    [shelf([], 1)],
    no_new_groups,
    "caution",
  ) fails :unknown(:tag, "nitrik")
  expect rules.place([], [shelf(["bass"], 0)], no_new_groups, "caution") fails :unknown(
    :tag,
    "bass",
  )
  expect rules.place([], [], no_new_groups, "seperate") fails :unknown(:outcome, "seperate")
}

test "place blames an unknown outcome first, and then the delivery" {
  (delivery, shelves) = ([item("nitrik", 1)], [shelf(["bass"], 1)])
  expect stockroom().place(delivery, shelves, no_new_groups, "x") fails :unknown(:outcome, "x")
  expect stockroom().place(delivery, shelves, no_new_groups, "caution") fails :unknown(
    :tag,
    "nitrik",
  )
}

test "equal items count one by one, and an item doesn't count itself" {
  // The base clashes with two others, and each of the rest with one.
  delivery = [
    item("magnet", 1),
    item("magnet", 1),
    item("nitric", 1),
    item("nitric", 1),
    item("base", 1),
  ]
  plan = stockroom().place(delivery, [], NewGroups { at_most: 5, room: 1 }, "separate")
  expect plan.placements == [:in_group(1), :in_group(2), :in_group(3), :in_group(4), :in_group(0)]
}

test "sizes, rooms and the count of new groups can be as large as any Int" {
  most = Int.max_value()
  delivery = [item("food", 1), item("food", most), item("food", most)]
  plan = stockroom()
    .place(delivery, [shelf([], most)], NewGroups { at_most: most, room: most }, "caution")
  expect plan.placements == [:in_group(2), :in_group(0), :in_group(1)]
  expect plan.rooms_left == [0, 0, most - 1]
}
