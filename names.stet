// Gives each name of one kind a number, which is its position in the definition.
import ./definition { NameKind, Problem }
import ./meaning { are_distinct }

pub type Names { kind: NameKind, pub readonly all: Set<Text> }

pub fn Names.new(kind: NameKind, names: [Text]) -> Names fails Problem {
  claim succeeds == are_distinct(names)
  claim if succeeds { result.all.keys() == names }

  var all = Set<Text>()
  for name in names {
    if not all.add(name) { fail :duplicate(kind, name) }
  }

  Names { kind, all }
}

pub fn Names.number(self, name: Str) -> Size fails Problem {
  claim succeeds == @all.has(name)
  claim if succeeds { result < @all.size and @name(result) == name }

  @all.position(name) else fail :unknown(@kind, name)
}

pub fn Names.name(self, number: Size) -> Str {
  require number < @all.size

  @all.key_at(number)
}
