// Places 20,000 items of 500 kinds, under rules and among groups that each make a different part of
// the work as large as it gets. It checks each plan, and prints its time.
import interactions {
  Amount, Definition, DeliveredItem, Group, NewGroups, Plan, Rule, RuleSet, Tag,
}
import random
import ../bench/measure { check, timed }
import ../bench/stores { group_size, groups_of_twenty }

const item_count = 20_000
const kind_count = 500
const group_count = 1_000

// A plan should take a few seconds at most. This leaves room for a slow or busy machine.
const time_limit = 20s

// Each kind has a rule with one other, so that no two are alike to the rules.
fn rules_with(extra: [Rule]) -> RuleSet {
  count = group_count * group_size
  tags = List.filled_by(count, i => Tag { name: "kind {i}", parents: ["goods"] })
  rules = List.filled_by(count, i => apart("kind {i}", "kind {i ^ 1}"))
  RuleSet.new(Definition {
    outcomes: ["separate"],
    tags: tags + [Tag { name: "goods" }, Tag { name: "hazard" }],
    rules: rules + extra,
  })
}

fn apart(first: Str, second: Str) -> Rule {
  Rule { name: "{first} with {second}", first, second, outcome: "separate" }
}

fn checked_plan(
  label: Str,
  rules: RuleSet,
  delivery: [DeliveredItem],
  existing: [Group],
  new_groups: NewGroups,
  lots: [Text] = [],
) -> Plan {
  (plan, time) = timed(() => rules.place(delivery, existing, new_groups, "separate", lots))
  left_over = plan.placements.count(placement => placement is :left_over(_))
  Console.print("{label}: {time}, {plan.rooms_left.size} groups, {left_over} left over")
  check(time <= time_limit, :too_slow)

  var groups = copy existing
  groups.grow_to(plan.rooms_left.size, Group { members: [], room: new_groups.room })
  for at, item in delivery {
    :in_group(number) = plan.placements[at] else continue
    groups[number].members.push(item.tags)
    groups[number].room -= item.size
  }

  for number, group in groups {
    before = rules.clashes(existing.get(number)?.members else [], "separate")
    check(rules.clashes(group.members, "separate") == before, :wrong_answer("a group's clashes"))
    check(group.room == plan.rooms_left[number], :wrong_answer("a group's room"))
  }

  plan
}

// Each lot is spread over the whole delivery.
fn labels_of(lot_count: Size) -> List<Text> {
  List.filled_by(item_count, at => "lot {at % lot_count}")
}

fn check_lots(rules: RuleSet) {
  // The even kinds don't clash with each other, and each group but the last bars one of them.
  delivery = List.filled_by(item_count, at => DeliveredItem {
    tags: ["kind {at * kind_count / item_count * 2}"],
    size: 1,
  })

  var groups = groups_of_twenty(group_count, item_count, _ => ["kind {2 * kind_count - 1}"])
  groups[group_count - 1].members.clear()
  no_more = NewGroups { at_most: 0, room: 0 }
  whole = checked_plan("one lot", rules, delivery, groups, no_more, labels_of(1))
  check(
    whole.placements.all(placement => placement == :in_group(group_count - 1)),
    :wrong_answer("a whole lot"),
  )

  groups[group_count - 1].room -= 1
  split = checked_plan("one lot that fits nowhere", rules, delivery, groups, no_more, labels_of(1))
  check(
    split == rules.place(delivery, groups, no_more, "separate"),
    :wrong_answer("a lot that's split"),
  )

  lot_count = 5_000
  small = groups_of_twenty(group_count, 7, _ => ["goods"])
  more = NewGroups { at_most: lot_count, room: 7 }
  many = checked_plan("a group for each lot", rules, delivery, small, more, labels_of(lot_count))
  for at, placement in many.placements {
    check(placement == :in_group(at % lot_count), :wrong_answer("a lot's group"))
  }
}

fn main() {
  var rng = random.new(1)
  delivery = List.filled_by(item_count, _ => DeliveredItem {
    tags: ["kind {rng.below(kind_count)}"],
    size: 1 + rng.below(9),
  })

  rules = rules_with([apart("hazard", "goods")])
  no_more = NewGroups { at_most: 0, room: 0 }
  plenty = NewGroups { at_most: Int.max_value(), room: Int.max_value() }

  tight = groups_of_twenty(group_count, 90, _ => ["kind {rng.below(kind_count)}"])
  _ = checked_plan("groups that fill up", rules, delivery, tight, no_more)

  _ = checked_plan("lots that fill them up", rules, delivery, tight, no_more, labels_of(5_000))
  _ = checked_plan("one lot whose items clash", rules, delivery, tight, no_more, labels_of(1))

  varied = groups_of_twenty(group_count, 90, at => ["kind {at}"])
  _ = checked_plan("no two members alike", rules, delivery, varied, no_more)

  guarded = groups_of_twenty(group_count, 90, at => [
    if at % group_size == group_size - 1 { "hazard" } else { "goods" },
  ])
  for placement in checked_plan(
    "every group in every item's way",
    rules,
    delivery,
    guarded,
    no_more,
  ).placements {
    :left_over(obstacles) = placement else panic("an item was placed beside a hazard")
    check(obstacles.size == group_count, :wrong_answer("the number of obstacles"))
    check(
      obstacles.all(obstacle => obstacle.member == :existing(group_size - 1)),
      :wrong_answer("an obstacle"),
    )
  }

  few = checked_plan("a few large groups", rules, delivery, [], plenty)
  check(few.rooms_left.size == 2, :wrong_answer("the number of groups"))

  many = checked_plan(
    "a group for each item",
    rules_with([apart("goods", "goods")]),
    delivery,
    [],
    plenty,
  )
  check(many.rooms_left.size == item_count, :wrong_answer("the number of groups"))

  check_lots(rules)
}
