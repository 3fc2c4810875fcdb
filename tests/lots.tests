import interactions { Amount, DeliveredItem, Group, NewGroups, Obstacle, Plan, RuleSet }
import sim
import tasks
import ./samples { item, no_new_groups, separate, stockroom, workshop }

fn place(
  delivery: [DeliveredItem],
  lots: [Text],
  groups: [Group],
  new_groups: NewGroups = no_new_groups,
) -> Plan {
  stockroom().place(delivery, groups, new_groups, "separate", lots)
}

fn food(sizes: [Amount]) -> List<DeliveredItem> { sizes.map(size => item("food", size)) }

fn empty_groups(rooms: [Amount]) -> List<Group> { rooms.map(room => Group { members: [], room }) }

fn all_placed(groups: [Size], rooms_left: [Amount]) -> Plan {
  Plan { placements: groups.map(group => :in_group(group)), rooms_left }
}

test "a lot goes to the first group that has room for all of it" {
  expect place(food([3, 3]), ["A", "A"], empty_groups([5, 8])) == all_placed([1, 1], [5, 2])
}

test "only the very same label makes a lot, and an empty one doesn't" {
  unrelated: List<List<Text>> = [["A", "a"], ["A", "A "], ["A", ""], ["", ""], []]
  for lots in unrelated {
    expect place(food([3, 3]), lots, empty_groups([5, 8])) == all_placed([0, 1], [2, 5])
  }

  expect place(food([3, 3]), [" ", " "], empty_groups([5, 8])) == all_placed([1, 1], [5, 2])
}

test "a lot passes a group where any of its items would clash" {
  delivery = [item("food", 2), item("food", 1), item("nitric acid", 1)]
  groups = [Group { members: [["base"]], room: 10 }, Group { members: [], room: 10 }]
  expect place(delivery, ["A", "", "A"], groups) == all_placed([1, 0, 1], [9, 7])
}

test "a lot opens a group that can take it, even if its items would have fitted separately" {
  expect place(food([3, 3]), ["A", "A"], empty_groups([3, 3]), NewGroups { at_most: 1, room: 6 })
    == all_placed([2, 2], [3, 3, 0])
  expect place(food([3, 3]), ["A", "A"], empty_groups([3, 3]), NewGroups { at_most: 1, room: 5 })
    == all_placed([0, 1], [0, 0])
}

test "the whole lot is placed at the first of its items' turns" {
  expect place(food([1, 2, 4]), ["A", "", "A"], empty_groups([6, 6]))
    == all_placed([0, 1, 0], [1, 4])
}

test "the items of a lot that fits nowhere wait for their own turns" {
  plan = place(food([4, 2, 2, 3]), ["A", "A", "A", ""], empty_groups([7]))
  expect plan.placements == [:in_group(0), :left_over([]), :left_over([]), :in_group(0)]
  expect plan.rooms_left == [0]
}

test "lots take their turns by their most awkward items, and can share a group" {
  delivery = [
    item("food", 5),
    item("nitric acid", 1),
    item("base", 2),
    item("metal", 1),
    item("food", 2),
    item("food", 2),
  ]
  expect place(delivery, ["A", "A", "B", "B", "C", "C"], [], NewGroups { at_most: 5, room: 10 })
    == all_placed([1, 1, 0, 0, 0, 0], [3, 4])
}

test "a lot whose own items clash isn't kept together" {
  delivery = [item("nitric acid", 1), item("food", 1), item("base", 1)]
  expect place(delivery, ["A", "A", "A"], empty_groups([9]), NewGroups { at_most: 5, room: 9 })
    == all_placed([0, 0, 1], [7, 8])

  acid = Obstacle { group: 0, member: :delivered(0), verdict: separate(:both) }
  expect place(delivery, ["A", "A", "A"], empty_groups([9])).placements
    == [:in_group(0), :in_group(0), :left_over([acid])]
}

test "an item of a lot can clash with an equal one, but not with itself" {
  kit = DeliveredItem { tags: ["acid", "base"], size: 1 }
  groups = empty_groups([1, 5])
  expect place([kit, kit], ["A", "A"], groups) == all_placed([0, 1], [0, 4])
  expect place([kit, item("food", 1)], ["A", "A"], groups) == all_placed([1, 1], [1, 3])
}

test "a lot's sizes can add up to the largest Int, or to more" {
  most = Int.max_value()
  groups = empty_groups([1, most])
  expect place(food([most - 1, 1]), ["A", "A"], groups) == all_placed([1, 1], [1, 0])
  expect place(food([most, 1]), ["A", "A"], groups) == all_placed([1, 0], [0, 0])
}

test "too few labels or too many are the caller's mistake" {
  sim.allow_panics(1)
  lots = List<Text>.filled(each(1, 3), "A")
  expect tasks.isolated(() => place(food([1, 1]), lots, [])) fails tasks.StopReport { .. }
}

test "a lot can cost another item its place" {
  (delivery, groups) = (food([3, 1, 3, 3]), empty_groups([9, 1]))
  expect place(delivery, [], groups) == all_placed([0, 1, 0, 0], [0, 0])
  expect place(delivery, ["A", "A", "", ""], groups) == Plan {
    placements: [:in_group(0), :in_group(0), :in_group(0), :left_over([])],
    rooms_left: [2, 1],
  }
}

test "a lot is only split by a rule that's severe enough to count" {
  rules = RuleSet.new(workshop())
  (delivery, groups) = ([item("acid", 2), item("metal", 2)], empty_groups([3, 4]))
  expect rules.place(delivery, groups, no_new_groups, "separate", ["A", "A"])
    == all_placed([1, 1], [3, 0])
  expect rules.place(delivery, groups, no_new_groups, "caution", ["A", "A"])
    == all_placed([0, 1], [1, 2])
}
