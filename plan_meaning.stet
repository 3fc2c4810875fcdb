// What a plan has to be, in the user's own names. The claims of `place` are written in these terms,
// which are never compiled. Nothing here calls the code that it judges.
import ./definition { Definition }
import ./meaning
import ./plans { Amount, DeliveredItem, Group, Member, NewGroups, Obstacle, Plan }

// What the user asked. `limit` is the lowest severity that counts as a clash.
pub spec data Request {
  given: Definition,
  delivery: List<DeliveredItem>,
  existing: List<Group>,
  new_groups: NewGroups,
  limit: Int,
  labels: List<Text>,
}

// Each item is in one of the plan's groups or is left over. Those groups are the existing ones and
// no more new ones than are allowed, and no new one is empty.
pub spec fn is_complete(asked: Request, plan: Plan) -> Bool {
  plan.placements.size == asked.delivery.size
    and 0 <= plan.rooms_left.size - asked.existing.size <= asked.new_groups.at_most
    and (every placement in plan.placements {
      if placement is :in_group(group) { group < plan.rooms_left.size }
    })
    and every group in asked.existing.size..plan.rooms_left.size {
      any item in 0..asked.delivery.size { is_in(plan, item, group) }
    }
}

// No item that's placed clashes with anyone else in its group, old or new.
pub spec fn adds_no_clash(asked: Request, plan: Plan) -> Bool {
  every item in 0..asked.delivery.size {
    every group in 0..plan.rooms_left.size {
      if is_in(plan, item, group) { not clashes_in(asked, plan, item, group) }
    }
  }
}

// What's put in a group fits in the room that it had, and the rest of that room is left.
pub spec fn rooms_add_up(asked: Request, plan: Plan) -> Bool {
  every group, left in plan.rooms_left {
    left >= 0
      and load(asked, plan, group) + left == starting_room(asked.existing, asked.new_groups, group)
  }
}

// No group of the finished plan could take an item that's left over, and nor could a new one.
pub spec fn leaves_only_misfits(asked: Request, plan: Plan) -> Bool {
  opened = plan.rooms_left.size - asked.existing.size
  every at, item in asked.delivery {
    if plan.placements.get(at) is some(:left_over(_)) {
      (opened == asked.new_groups.at_most or item.size > asked.new_groups.room)
        and every group, left in plan.rooms_left {
          item.size > left or clashes_in(asked, plan, at, group)
        }
    }
  }
}

pub spec fn keeps_lots_together(asked: Request, plan: Plan) -> Bool {
  every item in 0..asked.delivery.size { keeps_lot(asked, plan, item) }
}

// If this item's turn is its lot's first, and a group could then take all of the lot, it ends up
// whole in that group or a lower one. A new group that's allowed counts as empty until it's opened.
pub spec fn keeps_lot(asked: Request, plan: Plan, item: Int) -> Bool {
  lot = lot_of(asked.labels, item)
  if lot.size > 0 and every other in lot { not asked.goes_before(other, item) } {
    every group in 0..asked.existing.size + asked.new_groups.at_most {
      if could_take(asked, group, placed_before(asked, plan, item, group), lot) {
        any chosen in 0..=group { are_all_in(plan, lot, chosen) }
      }
    }
  }
}

// The items that are in the group when `item` has its turn: those whose own turns came earlier, and
// those that came with their whole lot.
pub spec fn placed_before(asked: Request, plan: Plan, item: Int, group: Int) -> [Int] {
  range_list(0, asked.delivery.size)
    .filter(other => is_placed_before(asked, plan, other, item, group))
}

pub spec fn is_placed_before(
  asked: Request,
  plan: Plan,
  other: Int,
  item: Int,
  group: Int,
) -> Bool {
  lot = lot_of(asked.labels, other)
  is_in(plan, other, group)
    and (asked.goes_before(other, item)
      or (are_all_in(plan, lot, group) and any mate in lot { asked.goes_before(mate, item) }))
}

// Whether the group has room for the lot beside the items that are present, and no clash is added.
pub spec fn could_take(asked: Request, group: Int, present: [Int], lot: [Int]) -> Bool {
  total(asked.delivery, present) + total(asked.delivery, lot)
      <= starting_room(asked.existing, asked.new_groups, group)
    and every at, item in asked.delivery {
      if lot.has(at) {
        (if 0 <= group < asked.existing.size {
          every member in asked.existing[group].members { not asked.parts(item.tags, member) }
        })
          and every other_at, other in asked.delivery {
            if other_at != at and (present.has(other_at) or lot.has(other_at)) {
              not asked.parts(item.tags, other.tags)
            }
          }
      }
    }
}

// The item that clashes with more of the others goes first, then the larger, and then the earlier.
pub spec fn Request.goes_before(self, a: Int, b: Int) -> Bool {
  (-@opponent_count(a), -size_of(@delivery, a), a)
    < (-@opponent_count(b), -size_of(@delivery, b), b)
}

pub spec fn Request.opponent_count(self, item: Int) -> Int {
  opaque

  range_list(0, @delivery.size).count(other => @are_opponents(item, other))
}

pub spec fn Request.are_opponents(self, a: Int, b: Int) -> Bool {
  a != b
    and 0 <= a < @delivery.size
    and 0 <= b < @delivery.size
    and @parts(@delivery[a].tags, @delivery[b].tags)
}

// An item that's left over has a true obstacle for just the groups that have room for it, in order.
pub spec fn has_right_obstacles(asked: Request, plan: Plan) -> Bool {
  every at, item in asked.delivery {
    if plan.placements.get(at) is some(:left_over(obstacles)) {
      are_for_groups_with_room(obstacles, plan.rooms_left, item.size)
        and every obstacle in obstacles { is_right_obstacle(asked, plan, item.tags, obstacle) }
    }
  }
}

pub spec fn are_for_groups_with_room(obstacles: [Obstacle], rooms: [Amount], size: Int) -> Bool {
  (every obstacle in obstacles {
    obstacle.group < rooms.size and rooms[obstacle.group] >= size
  })
    and (every group, room in rooms {
      if room >= size {
        any obstacle in obstacles { obstacle.group == group }
      }
    })
    and every j in 0..obstacles.size {
      every i in 0..j { obstacles[i].group < obstacles[j].group }
    }
}

// The member is in the group and clashes with the item, with that verdict. Nobody there clashes
// with it more severely, or as severely and comes first.
pub spec fn is_right_obstacle(
  asked: Request,
  plan: Plan,
  item: [Text],
  obstacle: Obstacle,
) -> Bool {
  opaque

  Obstacle { group, member, verdict } = obstacle
  has_member(asked, plan, group, member)
    and meaning.is_right_verdict(asked.given, item, asked.tags_of(group, member), verdict)
    and verdict.severity >= asked.limit
    and every other: Member {
      if has_member(asked, plan, group, other) {
        too_severe = verdict.severity + if comes_before(other, member) { 0 } else { 1 }
        not meaning.must_part(asked.given, item, asked.tags_of(group, other), too_severe)
      }
    }
}

pub spec fn comes_before(one: Member, other: Member) -> Bool {
  match (one, other) {
    (:existing(a), :existing(b)) => a < b
    (:existing(_), :delivered(_)) => true
    (:delivered(_), :existing(_)) => false
    (:delivered(a), :delivered(b)) => a < b
  }
}

pub spec fn has_member(asked: Request, plan: Plan, group: Int, member: Member) -> Bool {
  match member {
    :existing(at) => 0 <= group < asked.existing.size and at < asked.existing[group].members.size
    :delivered(at) => at < asked.delivery.size and is_in(plan, at, group)
  }
}

// Returns no tags if there's no such member.
pub spec fn Request.tags_of(self, group: Int, member: Member) -> [Text] {
  match member {
    :existing(at) if 0 <= group < @existing.size and at < @existing[group].members.size =>
      @existing[group].members[at]
    :delivered(at) if at < @delivery.size => @delivery[at].tags
    else => []
  }
}

pub spec fn is_in(plan: Plan, item: Int, group: Int) -> Bool {
  0 <= item < plan.placements.size and plan.placements[item] is :in_group(found) and found == group
}

pub spec fn are_all_in(plan: Plan, items: [Int], group: Int) -> Bool {
  every item in items { is_in(plan, item, group) }
}

// Whether the item clashes with an existing member of the group, or another item that's put there.
pub spec fn clashes_in(asked: Request, plan: Plan, item: Int, group: Int) -> Bool {
  require 0 <= item < asked.delivery.size

  tags = asked.delivery[item].tags
  (0 <= group < asked.existing.size
      and any member in asked.existing[group].members { asked.parts(tags, member) })
    or any at, other in asked.delivery {
      at != item and is_in(plan, at, group) and asked.parts(tags, other.tags)
    }
}

pub spec fn Request.parts(self, a: [Text], b: [Text]) -> Bool {
  meaning.must_part(@given, a, b, @limit)
}

// The total size of the items that are put in the group.
pub spec fn load(asked: Request, plan: Plan, group: Int) -> Int {
  range_list(0, asked.delivery.size)
    .sum(item => if is_in(plan, item, group) { size_of(asked.delivery, item) } else { 0 })
}

// Returns no items if this one has no label.
pub spec fn lot_of(labels: [Text], item: Int) -> [Int] {
  if 0 <= item < labels.size and labels[item] != "" { labeled(labels, labels[item]) } else { [] }
}

// The positions of the items that have this label.
pub spec fn labeled(labels: [Text], label: Text) -> [Int] {
  claim every item in result { 0 <= item < labels.size and labels[item] == label }
  claim every item in 0..labels.size {
    if labels[item] == label { result.has(item) }
  }

  claim every j in 0..result.size {
    every i in 0..j { result[i] < result[j] }
  }

  last = labels.last() else return []
  labeled(labels[..labels.size - 1], label) + if last == label { [labels.size - 1] } else { [] }
}

pub spec fn total(delivery: [DeliveredItem], items: [Int]) -> Int {
  items.sum(item => size_of(delivery, item))
}

pub spec fn size_of(delivery: [DeliveredItem], item: Int) -> Int {
  if 0 <= item < delivery.size { delivery[item].size } else { 0 }
}

pub spec fn starting_room(existing: [Group], new_groups: NewGroups, group: Int) -> Int {
  if 0 <= group < existing.size { existing[group].room } else { new_groups.room }
}
