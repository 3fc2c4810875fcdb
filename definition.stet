// What the user supplies, and what can be wrong with it. Everything here goes by name.

// A kind of thing. Whatever has this tag also has its parents, their parents, and so on.
pub data Tag { name: Text, parents: List<Text> = [] }

// Under a symmetric rule the two items act on each other. Under a one-way rule, the item with the
// first tag acts on the item with the second.
pub type Direction = symmetric | one_way

// What happens when an item with the first tag meets an item with the second.
pub data Rule {
  name: Text,
  first: Text,
  second: Text,
  outcome: Text,
  direction: Direction = :symmetric,
}

// Lifts the named rule where the item with the rule's first tag has this first tag, and the other
// has this second one. So the order matters, unless the rule is symmetric and has one tag on both
// sides. Any tags will do, and not only kinds of the rule's.
pub data Exception { rule: Text, first: Text, second: Text }

pub data Definition {
  // From the mildest to the most severe.
  outcomes: List<Text>,
  tags: List<Tag>,
  rules: List<Rule>,
  exceptions: List<Exception> = [],
}

pub type NameKind = tag | outcome | rule

// Why a definition or a question was refused.
pub type Problem =
  | unknown(NameKind, Text)
  | duplicate(NameKind, Text)
  // Each of these tags has the next as a parent, and the last has the first.
  | tag_cycle(List<Text>)

Problem is Shown {
  fn text(self) -> Text {
    match self {
      :unknown(kind, name) => "no {kind.name} is named \"{name}\""
      :duplicate(kind, name) => "more than one {kind.name} is named \"{name}\""
      :tag_cycle(names) => "these tags are their own ancestors: {names.join(", ")}"
    }
  }
}
