// Sorts a delivery and the existing groups' members into kinds, and works out which kinds clash.
// Items are of one kind if they have the same tags, so the rules are asked once for each pair of
// kinds, however many items there are.
import ./groups { clash_between }
import ./plans { Member }
import ./roster { number_each }
import ./rulebook { Profile, Rulebook, Ruling }

pub type Kinds {
  // The kind of each delivered item. These kinds have the lowest numbers.
  pub readonly delivered: List<Size>,
  // The kind of each member of each existing group.
  pub readonly existing: List<List<Size>>,
  // A row for each delivered kind, and a column for every kind.
  clashes: List<List<Ruling?>>,
}

// Each item is the list of its tags' numbers, and `limit` is the lowest severity that's a clash.
pub fn Kinds.new(
  book: Rulebook,
  delivery: [List<Size>],
  members: [List<List<Size>>],
  limit: Size,
) -> Kinds {
  var distinct = Set<List<Size>>(), existing = List<List<Size>>()
  delivered = number_each(edit distinct, delivery)
  delivered_count = distinct.size
  for group in members { existing.push(number_each(edit distinct, group)) }

  profiles = distinct.keys().map(tags => Profile.of(tags))
  clashes = profiles[..delivered_count].map(
    profile => profiles.map(other => clash_between(book, profile, other, limit))
  )
  Kinds { delivered, existing, clashes }
}

// How many different kinds the delivery has.
pub fn Kinds.delivered_count(self) -> Size { @clashes.size }

// Returns the ruling for a delivered kind with any other, if they clash.
pub fn Kinds.clash(self, kind: Size, other: Size) -> Ruling? { @clashes[kind][other] }

pub fn Kinds.of_member(self, group: Size, member: Member) -> Size {
  match member {
    :existing(at) => @existing[group][at]
    :delivered(at) => @delivered[at]
  }
}
