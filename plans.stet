// What the user supplies to have a delivery placed, and the plan that they get back.
import ./verdict { Verdict }

// A size, a room or a count. The user chooses the unit, so it can be as large as any Int.
pub type Amount = Int where it >= 0

pub data DeliveredItem { tags: List<Text>, size: Amount }

// A group that's already there, with the room that it has left.
pub data Group { members: List<List<Text>>, room: Amount }

// How many groups a plan may open, and the room that each starts with.
pub data NewGroups { at_most: Amount, room: Amount }

// Groups are numbered from 0: first the existing ones, and then the new ones as they're opened.
pub data Plan {
  // One for each item, in the delivery's order.
  placements: List<Placement>,
  // One for each group.
  rooms_left: List<Amount>,
}

pub type Placement =
  | in_group(Size)
  // There's an obstacle for each group of the finished plan that has room for the item, in order.
  | left_over(List<Obstacle>)

// The member of a group with which a left-over item clashes most severely. In the verdict, the
// left-over item is the first of the pair.
pub data Obstacle { group: Size, member: Member, verdict: Verdict }

// An existing member goes by its position in its group, and a delivered one by its position in the
// delivery.
pub type Member = existing(Size) | delivered(Size)
