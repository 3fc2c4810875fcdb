fn tag(name: Str, parents: [Text] = []) -> Tag { Tag { name, parents } }

fn Hierarchy.expand(self, tags: [Text]) -> List<Text> {
  @with_ancestors(tags).map(number => copy @names.name(number)).sorted()
}

test "a tag brings its ancestors, each once, and not its children or siblings" {
  hierarchy = Hierarchy.new([
    tag("nitric acid", ["acid", "oxidizer"]),
    tag("vinegar", ["acid"]),
    tag("acid", ["chemical"]),
    tag("oxidizer", ["chemical"]),
    tag("chemical"),
  ])

  expect hierarchy.expand(["nitric acid"]) == ["acid", "chemical", "nitric acid", "oxidizer"]
  expect hierarchy.expand(["acid", "oxidizer", "acid"]) == ["acid", "chemical", "oxidizer"]
  expect hierarchy.expand([]).is_empty()
}

test "an unknown or repeated tag is refused" {
  expect Hierarchy.new([tag("acid", ["chemicl"])]) fails :unknown(:tag, "chemicl")
  expect Hierarchy.new([tag("acid"), tag("acid")]) fails :duplicate(:tag, "acid")
  expect Hierarchy.new([tag("acid")]).expand(["acid", "Acid"]) fails :unknown(:tag, "Acid")
}

test "a cycle is refused, and only its own tags are named" {
  expect Hierarchy.new([tag("a", ["a"])]) fails :tag_cycle(["a"])
  expect Hierarchy.new([tag("a", ["b"]), tag("b", ["c"]), tag("c", ["b"])]) fails :tag_cycle([
    "b", "c",
  ])
}

test "a cycle through a later parent is refused" {
  tags = [tag("root"), tag("a", ["root", "b"]), tag("b", ["root", "root", "a"])]
  expect Hierarchy.new(tags) fails :tag_cycle(["a", "b"])
}

test "a hierarchy can be very deep" {
  depth = 20_000
  tags = List.filled_by(depth, i => if i == 0 { tag("0") } else { tag("{i}", ["{i - 1}"]) })
  expect Hierarchy.new(tags).with_ancestors(["{depth - 1}"]).size == depth
}

test "a cycle can be very long" {
  length = 20_000
  tags = List.filled_by(length, i => tag("{i}", ["{(i + 1) % length}"]))
  expect Hierarchy.new(tags) fails :tag_cycle(names) and names == tags.map(each => each.name)
}

test "a tag that's reached along a great many paths is visited once" {
  var tags: List<Tag> = [tag("left 100"), tag("right 100")]
  for i in 0..100 {
    for side in ["left", "right"] {
      tags.push(tag("{side} {i}", ["left {i + 1}", "right {i + 1}"]))
    }
  }

  expect Hierarchy.new(tags).with_ancestors(["left 0"]).size == 201
}

test "a problem says what's wrong" {
  expect "{Problem.unknown(:tag, "asid")}" == `no tag is named "asid"`
  expect "{Problem.duplicate(:tag, "acid")}" == `more than one tag is named "acid"`
  expect "{Problem.tag_cycle(["a", "b"])}" == "these tags are their own ancestors: a, b"
}
