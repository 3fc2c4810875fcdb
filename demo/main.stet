// Checks the shelves of a small stockroom, and finds a place for a delivery. The rules are made up
// for the demo, so don't store real chemicals by them.
import interactions {
  Amount, Definition, DeliveredItem, Exception, Group, Matrix, NewGroups, Obstacle, Rule, RuleSet,
  Tag, Verdict,
}

data Product { name: Text, tags: List<Text> }
data Crate { product: Product, size: Amount }

fn stockroom_rules() -> Definition {
  Definition {
    outcomes: ["caution", "separate", "isolate"],
    tags: [
      Tag { name: "acid" },
      Tag { name: "weak acid", parents: ["acid"] },
      Tag { name: "oxidizing acid", parents: ["acid", "oxidizer"] },
      Tag { name: "base" },
      Tag { name: "oxidizer" },
      Tag { name: "flammable" },
      Tag { name: "metal" },
      Tag { name: "coated" },
    ],
    rules: [
      Rule { name: "fire", first: "oxidizer", second: "flammable", outcome: "isolate" },
      Rule { name: "heat", first: "acid", second: "base", outcome: "separate" },
      Rule { name: "fizz", first: "weak acid", second: "base", outcome: "caution" },
      Rule {
        name: "rust",
        first: "acid",
        second: "metal",
        outcome: "separate",
        direction: :one_way,
      },
    ],
    exceptions: [
      Exception { rule: "heat", first: "weak acid", second: "base" },
      Exception { rule: "rust", first: "acid", second: "coated" },
    ],
  }
}

fn product(name: Str, tags: [Text]) -> Product { Product { name, tags } }

fn tags_of(products: [Product]) -> List<List<Text>> { products.map(each => each.tags) }

fn describe(first: Str, second: Str, verdict: Verdict) -> Text {
  match verdict.actor {
    :first => "{verdict.outcome}: {first} acts on {second}"
    :second => "{verdict.outcome}: {second} acts on {first}"
    :both => "{verdict.outcome}: {first} and {second} act on each other"
  }
}

// `>` means that the row acts on the column, and `<` that the column acts on the row.
fn cell(verdict: Verdict?) -> Text {
  found = verdict else return "-"
  match found.actor {
    :first => "{found.outcome} >"
    :second => "{found.outcome} <"
    :both => found.outcome
  }
}

fn print_matrix(matrix: Matrix, products: [Product]) {
  for class, members in matrix.members() {
    Console.print("  class {class}: {members.map(at => products[at].name).join(", ")}")
  }

  count = matrix.class_count()
  Console.print("")
  print_row("", List.filled_by(count, column => "{column}"))
  for row in 0..count {
    print_row("{row}", List.filled_by(count, column => cell(matrix.between_classes(row, column))))
  }
}

fn print_row(label: Str, cells: [Text]) {
  line = "  {label.pad_end(3)}{cells.map(text => text.pad_end(12)).join("")}"
  Console.print(line.trim_end())
}

fn print_plan(rules: RuleSet, delivery: [Crate], shelves: [List<Product>], rooms: [Amount]) {
  plan = rules.place(
    delivery.map(crate => DeliveredItem { tags: crate.product.tags, size: crate.size }),
    List.filled_by(shelves.size, at => Group { members: tags_of(shelves[at]), room: rooms[at] }),
    NewGroups { at_most: 1, room: 6 },
    "separate",
  )

  for at, crate in delivery {
    name = crate.product.name
    match plan.placements[at] {
      :in_group(shelf) => Console.print("  {name} goes on shelf {shelf}")
      :left_over(obstacles) => {
        Console.print("  {name} is left over")
        for Obstacle { group, member, verdict } in obstacles {
          other = match member {
            :existing(position) => shelves[group][position]
            :delivered(position) => delivery[position].product
          }

          Console.print("    shelf {group}, {describe(name, other.name, verdict)}")
        }
      }
    }
  }

  Console.print("  room left: {plan.rooms_left}")
}

fn main() {
  rules = RuleSet.new(stockroom_rules())
  shelves: List<List<Product>> = [
    [
      product("nails", ["metal"]),
      product("nitric acid", ["oxidizing acid"]),
      product("acetone", ["flammable"]),
    ],
    [
      product("lye", ["base"]),
      product("ammonia", ["base"]),
      product("enamel pots", ["metal", "coated"]),
    ],
    [product("ethanol", ["flammable"]), product("sand", [])],
  ]

  Console.print("Clashes")
  for number, shelf in shelves {
    for clash in rules.clashes(tags_of(shelf), "separate") {
      problem = describe(shelf[clash.first].name, shelf[clash.second].name, clash.verdict)
      Console.print("  shelf {number}, {problem}")
    }
  }

  vinegar = product("vinegar", ["weak acid"])
  places = rules.joinable_groups(vinegar.tags, shelves.map(shelf => tags_of(shelf)), "separate")
  Console.print("\nShelves that can take vinegar: {places}")

  Console.print("\nWhy it can stand beside lye")
  for reason in rules.explain(vinegar.tags, ["base"]) {
    status = if reason.lifted_by.is_empty() { "stands" } else { "is lifted by an exception" }
    Console.print("  {reason.rule} ({reason.verdict.outcome}) {status}")
  }

  Console.print("\nThe whole stock")
  stock = shelves.flat_map(shelf => shelf) + [vinegar]
  print_matrix(rules.matrix(tags_of(stock)), stock)

  Console.print("\nA delivery, with one spare shelf")
  delivery = [
    Crate { product: vinegar, size: 2 },
    Crate { product: product("peroxide", ["oxidizer"]), size: 4 },
    Crate { product: product("thinner", ["flammable"]), size: 3 },
    Crate { product: product("wire", ["metal"]), size: 1 },
  ]
  print_plan(rules, delivery, shelves, [4, 2, 1])
}
