// What a definition means, in the user's own names. The package's claims are written in these
// terms, which are never compiled. Nothing here calls the code that it judges.
import ./definition { Tag }

// A number of steps from a tag to a parent. Unlike an Int, it has no upper limit.
pub spec data Steps { count: Int }

// Whether the item has this tag, itself or by inheritance.
pub spec fn has_tag(tags: [Tag], item: [Text], name: Text) -> Bool {
  opaque

  any steps: Steps { inherits(tags, item, name, steps.count) }
}

// Whether this many steps lead from one of the item's own tags to the named one.
pub spec fn inherits(tags: [Tag], item: [Text], name: Text, steps: Int) -> Bool {
  decreases steps

  if steps <= 0 { return item.has(name) }
  any child in tags {
    child.parents.has(name) and inherits(tags, item, child.name, steps - 1)
  }
}

pub spec fn are_distinct(names: [Text]) -> Bool {
  every j in 0..names.size {
    every i in 0..j { names[i] != names[j] }
  }
}
