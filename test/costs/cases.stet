// Large stocks whose answers are known. This runs the one that's named, and checks its answer, its
// time and its memory.
import interactions {
  Definition, DeliveredItem, Exception, Group, NewGroups, Plan, Rule, RuleSet, Tag,
}
import ./measure { Fault, check, peak_megabytes, timed }

// The times are for the call alone, and leave room for a slow or busy machine. The memory is the
// whole program's.
table Case         | time: Duration | megabytes: Int {
  approved_members | 3s             | 500
  hazards_first    | 3s             | 500
  hazards_last     | 3s             | 500
}

const outcomes: List<Text> = ["caution", "separate"]

// Pairs the tags off. Only the first pair has to be separate.
fn paired_off(prefix: Str, count: Size) -> Definition {
  Definition {
    outcomes,
    tags: List.filled_by(count, i => Tag { name: "{prefix}{i}" }),
    rules: List.filled_by(count / 2, i => Rule {
      name: "rule {i}",
      first: "{prefix}{2 * i}",
      second: "{prefix}{2 * i + 1}",
      outcome: if i == 0 { "separate" } else { "caution" },
    }),
  }
}

// Each product is an acid, with an exception of its own.
fn approved(count: Size) -> RuleSet {
  RuleSet.new(Definition {
    outcomes,
    tags: [Tag { name: "acid" }, Tag { name: "base" }]
      + List.filled_by(count, n => Tag { name: "p{n}", parents: ["acid"] }),
    rules: [Rule { name: "heat", first: "acid", second: "base", outcome: "separate" }],
    exceptions: List.filled_by(count, n => Exception {
      rule: "heat",
      first: "p{n}",
      second: "base",
    }),
  })
}

fn Case.within_time<T: Owned, E>(self, work: fn() -> T fails E) -> T fails E | Fault {
  (answer, time) = timed(work)
  Console.print("{@name}: {time}, {peak_megabytes()} MB")
  check(time <= @time, :too_slow)
  answer
}

// Where items 0, 10,000 and 19,999 go, how many groups are opened, and the sum of all the items'
// groups.
data Summary { groups: List<Size>, opened: Int, sum: Int }

// Places 20,000 items among 1,000 groups of 20.
fn Case.fill_store(
  self,
  rules: RuleSet,
  item: fn(Int) -> List<Text>,
  member: fn(Int) -> List<Text>,
  at_least: Str = "separate",
  lots: [Text] = [],
) -> Summary {
  delivery = List.filled_by(20_000, n => DeliveredItem { tags: item(n), size: 1 })
  existing = groups_of_twenty(1_000, 100, member)
  spare = NewGroups { at_most: 1_000, room: 100 }
  plan = @within_time(() => rules.place(delivery, existing, spare, at_least, lots))
  groups = plan.placements.map(placement => {
    :in_group(group) = placement else panic("an item was left over")
    group
  })

  Summary {
    groups: [groups[0], groups[10_000], groups[19_999]],
    opened: plan.rooms_left.size - existing.size,
    sum: groups.sum(),
  }
}

fn groups_of_twenty(count: Size, room: Size, member: fn(Int) -> List<Text>) -> List<Group> {
  List.filled_by(count, group => Group {
    members: List.filled_by(20, at => member(20 * group + at)),
    room,
  })
}

fn Case.place_from_catalog(self) -> Summary {
  var definition = paired_off("h", 60)
  definition.tags.append(List.filled_by(1_000_000, n => Tag {
    name: "p{n}",
    parents: ["h{n % 60}", "h{n % 59}", "h{n % 53}"],
  }))

  if self == :hazards_last { definition.tags.rotate_left(60) }
  @fill_store(RuleSet.new(definition), n => ["p{n % 500}"], m => ["p{49 * m}"])
}

fn Case.has_right_answer(self) -> Bool {
  match self {
    :approved_members => {
      (rules, existing) = (approved(200_000), groups_of_twenty(10_000, 5, m => ["p{m}"]))
      base = DeliveredItem { tags: ["base"], size: 1 }
      no_more = NewGroups { at_most: 0, room: 0 }
      @within_time(() => rules.place([base], existing, no_more, "separate")) == Plan {
        placements: [:in_group(0)],
        rooms_left: List.filled_by(10_000, group => if group == 0 { 4 } else { 5 }),
      }
    }
    :hazards_first | :hazards_last => @place_from_catalog()
      == Summary { groups: [6, 15, 199], opened: 0, sum: 1_995_469 }
  }
}

fn main() {
  [name] = Env.args() else panic("give a case's name")
  case = Case.from_name(name.utf8_lossy()) else panic("there's no such case")
  check(case.has_right_answer(), :wrong_answer)
  check(peak_megabytes() <= case.megabytes, :too_much_memory)
}
