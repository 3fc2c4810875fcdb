// What the user supplies to have a delivery placed, and the plan that they get back.

// A size, a room or a count. The user chooses the unit, so it can be as large as any Int.
pub type Amount = Int where it >= 0

pub data DeliveredItem { tags: List<Text>, size: Amount }

// A group that's already there, with the room that it has left.
pub data Group { members: List<List<Text>>, room: Amount }

// How many groups a plan may open, and the room that each starts with.
pub data NewGroups { at_most: Amount, room: Amount }

// Groups are numbered from 0: first the existing ones, and then the new ones as they're opened.
pub data Plan {
  // One for each item, in the delivery's order.
  placements: List<Placement>,
  // One for each group.
  rooms_left: List<Amount>,
}

pub type Placement = in_group(Size) | left_over
