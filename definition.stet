// What the user supplies, and what can be wrong with it. Everything here goes by name.

// A kind of thing. Whatever has this tag also has its parents, their parents, and so on.
pub data Tag { name: Text, parents: List<Text> = [] }

pub type NameKind = tag

// Why a definition or a question was refused.
pub type Problem =
  | unknown(NameKind, Text)
  | duplicate(NameKind, Text)
  // Each of these tags has the next as a parent, and the last has the first.
  | tag_cycle(List<Text>)

Problem is Shown {
  fn text(self) -> Text {
    match self {
      :unknown(kind, name) => "no {kind.name} is named \"{name}\""
      :duplicate(kind, name) => "more than one {kind.name} is named \"{name}\""
      :tag_cycle(names) => "these tags are their own ancestors: {names.join(", ")}"
    }
  }
}
