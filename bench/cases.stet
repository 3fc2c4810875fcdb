// Large stocks whose answers are known. This runs the one that's named, and checks its answer, its
// time and its memory. Given no name, it lists them all.
import interactions {
  Definition, DeliveredItem, Exception, Group, NewGroups, Plan, Rule, RuleSet, Tag,
}
import ./measure { Fault, check, peak_megabytes, timed }
import ./stores { groups_of_twenty }

// The times are for the call alone, and leave room for a slow or busy machine. The memory is the
// whole program's.
table Case           | time: Duration | megabytes: Int {
  varied_plan        | 3s             | 80
  strict_varied_plan | 10s            | 500
  varied_clashes     | 10s            | 600
  approved_matrix    | 3s             | 500
  approved_clashes   | 3s             | 500
  approved_members   | 3s             | 500
  hazards_first      | 3s             | 500
  hazards_last       | 3s             | 500
  many_mild_rules    | 2s             | 500
}

const outcomes: List<Text> = ["caution", "separate"]

// Pairs the tags off. Only the first pair has to be separate.
fn paired_off(prefix: Str, count: Size) -> Definition {
  Definition {
    outcomes,
    tags: List.filled_by(count, i => Tag { name: "{prefix}{i}" }),
    rules: List.filled_by(count / 2, i => Rule {
      name: "rule {i}",
      first: "{prefix}{2 * i}",
      second: "{prefix}{2 * i + 1}",
      outcome: if i == 0 { "separate" } else { "caution" },
    }),
  }
}

// Every sixteenth set of five of 40 tags, in dictionary order.
fn sets_of_five() -> List<List<Text>> {
  var sets = List<List<Text>>(), seen = 0
  for a in 0..40 {
    for b in a + 1..40 {
      for c in b + 1..40 {
        for d in c + 1..40 {
          for e in d + 1..40 {
            if seen % 16 == 0 { sets.push([a, b, c, d, e].map(tag => "t{tag}")) }
            seen += 1
          }
        }
      }
    }
  }

  sets
}

// Each product is an acid, with an exception of its own.
fn approved(count: Size) -> RuleSet {
  RuleSet.new(Definition {
    outcomes,
    tags: [Tag { name: "acid" }, Tag { name: "base" }]
      + List.filled_by(count, n => Tag { name: "p{n}", parents: ["acid"] }),
    rules: [Rule { name: "heat", first: "acid", second: "base", outcome: "separate" }],
    exceptions: List.filled_by(count, n => Exception {
      rule: "heat",
      first: "p{n}",
      second: "base",
    }),
  })
}

fn approved_items() -> List<List<Text>> {
  var items: List<List<Text>> = List.filled_by(50_000, n => ["p{n}"])
  items.append([["base"], ["acid"]])
  items
}

fn Case.within_time<T: Owned, E>(self, work: fn() -> T fails E) -> T fails E | Fault {
  (answer, time) = timed(work)
  Console.print("{@name}: {time}, {peak_megabytes()} MB")
  check(time <= @time, :too_slow)
  answer
}

// Where items 0, 10,000 and 19,999 go, how many groups are opened, and the sum of all the items'
// groups.
data Summary { groups: List<Size>, opened: Int, sum: Int }

// Places 20,000 items among 1,000 groups of 20.
fn Case.fill_store(
  self,
  rules: RuleSet,
  item: fn(Int) -> List<Text>,
  member: fn(Int) -> List<Text>,
  at_least: Str = "separate",
  lots: [Text] = [],
) -> Summary {
  delivery = List.filled_by(20_000, n => DeliveredItem { tags: item(n), size: 1 })
  existing = groups_of_twenty(1_000, 100, member)
  spare = NewGroups { at_most: 1_000, room: 100 }
  plan = @within_time(() => rules.place(delivery, existing, spare, at_least, lots))
  groups = plan.placements.map(placement => {
    :in_group(group) = placement else panic("an item was left over")
    group
  })

  Summary {
    groups: [groups[0], groups[10_000], groups[19_999]],
    opened: plan.rooms_left.size - existing.size,
    sum: groups.sum(),
  }
}

fn Case.place_varied(self, at_least: Str) -> Summary {
  sets = sets_of_five()
  lots = List.filled_by(20_000, n => "lot {n / 4}")
  rules = RuleSet.new(paired_off("t", 40))
  @fill_store(rules, n => sets[2 * n], m => sets[2 * m + 1], at_least, lots)
}

fn Case.place_from_catalog(self) -> Summary {
  var definition = paired_off("h", 60)
  definition.tags.append(List.filled_by(1_000_000, n => Tag {
    name: "p{n}",
    parents: ["h{n % 60}", "h{n % 59}", "h{n % 53}"],
  }))

  if self == :hazards_last { definition.tags.rotate_left(60) }
  @fill_store(RuleSet.new(definition), n => ["p{n % 500}"], m => ["p{49 * m}"])
}

fn Case.place_under_tree(self) -> Summary {
  tags = List.filled_by(500, i => Tag {
    name: "t{i}",
    parents: if i == 0 { [] } else { ["t{(i - 1) / 4}"] },
  })

  var rules = List<Rule>()
  for i in 0..500 {
    for k in 1..=4 {
      rules.push(Rule {
        name: "rule {i}.{k}",
        first: "t{i}",
        second: "t{(7 * i + 101 * k) % 500}",
        outcome: if k == 1 and i % 12 == 11 { "separate" } else { "caution" },
      })
    }
  }

  @fill_store(
    RuleSet.new(Definition { outcomes, tags, rules }),
    n => ["t{n % 500}", "t{(3 * n + 1) % 500}", "t{(7 * n + 2) % 500}"],
    m => ["t{m % 500}", "t{m % 499}", "t{m % 497}"],
  )
}

fn Case.has_right_answer(self) -> Bool {
  match self {
    :varied_plan => @place_varied("separate")
      == Summary { groups: [244, 74, 197], opened: 0, sum: 2_037_188 }
    :strict_varied_plan => @place_varied("caution")
      == Summary { groups: [449, 1_092, 1_140], opened: 846, sum: 20_693_038 }
    :varied_clashes => {
      (rules, sets) = (RuleSet.new(paired_off("t", 40)), sets_of_five())
      items = List.filled_by(20_000, n => sets[2 * n])
      clashes = @within_time(() => rules.clashes(items, "separate"))
      clashes.size == 6_575_061
        and clashes.first().map(clash => (clash.first, clash.second)) == (0, 1)
        and clashes.last().map(clash => (clash.first, clash.second)) == (2_570, 4_877)
    }
    :approved_matrix => {
      (rules, items) = (approved(50_000), approved_items())
      @within_time(() => rules.matrix(items)).members()
        == [List.filled_by(50_000, n => Size(n)), [50_000], [50_001]]
    }
    :approved_clashes => {
      (rules, items) = (approved(50_000), approved_items())
      clashes = @within_time(() => rules.clashes(items, "separate"))
      clashes.map(clash => (clash.first, clash.second)) == [(50_000, 50_001)]
    }
    :approved_members => {
      (rules, existing) = (approved(200_000), groups_of_twenty(10_000, 5, m => ["p{m}"]))
      base = DeliveredItem { tags: ["base"], size: 1 }
      no_more = NewGroups { at_most: 0, room: 0 }
      @within_time(() => rules.place([base], existing, no_more, "separate")) == Plan {
        placements: [:in_group(0)],
        rooms_left: List.filled_by(10_000, group => if group == 0 { 4 } else { 5 }),
      }
    }
    :hazards_first | :hazards_last => @place_from_catalog()
      == Summary { groups: [6, 15, 199], opened: 0, sum: 1_995_469 }
    :many_mild_rules => @place_under_tree()
      == Summary { groups: [167, 181, 168], opened: 3, sum: 2_161_155 }
  }
}

fn main() {
  if Env.args().is_empty() {
    for case in Case.all { Console.print(case.name) }
    return
  }

  [name] = Env.args() else panic("give a case's name")
  case = Case.from_name(name.utf8_lossy()) else panic("there's no such case")
  check(case.has_right_answer(), :wrong_answer(case.name))
  check(peak_megabytes() <= case.megabytes, :too_much_memory)
}
