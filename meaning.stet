// What a definition means, in the user's own names. The package's claims are written in these
// terms, which are never compiled. Nothing here calls the code that it judges.
import ./definition { Definition, Tag }

// A number of steps from a tag to a parent. Unlike an Int, it has no upper limit.
pub spec data Steps { count: Int }

// Whether the item has this tag, itself or by inheritance.
pub spec fn has_tag(tags: [Tag], item: [Text], name: Text) -> Bool {
  opaque

  any steps: Steps { inherits(tags, item, name, steps.count) }
}

// Whether this many steps lead from one of the item's own tags to the named one.
pub spec fn inherits(tags: [Tag], item: [Text], name: Text, steps: Int) -> Bool {
  decreases steps

  if steps <= 0 { return item.has(name) }
  any child in tags {
    child.parents.has(name) and inherits(tags, item, child.name, steps - 1)
  }
}

// Whether each name is declared once, each that's used is declared, and the tags have no cycle.
pub spec fn is_valid(given: Definition) -> Bool {
  is_valid_hierarchy(given.tags)
    and are_distinct(given.outcomes)
    and are_distinct(given.rules.map(rule => rule.name))
    and uses_declared_names(given)
}

pub spec fn uses_declared_names(given: Definition) -> Bool {
  (every rule in given.rules {
    is_declared(given.tags, rule.first)
      and is_declared(given.tags, rule.second)
      and given.outcomes.has(rule.outcome)
  })
    and every exception in given.exceptions {
      is_declared(given.tags, exception.first)
        and is_declared(given.tags, exception.second)
        and any rule in given.rules { rule.name == exception.rule }
    }
}

// Whether each tag is declared once, its parents are declared, and it isn't its own ancestor.
pub spec fn is_valid_hierarchy(tags: [Tag]) -> Bool {
  are_distinct(tags.map(tag => tag.name))
    and (every tag in tags { are_declared(tags, tag.parents) })
    and every tag in tags { not has_tag(tags, tag.parents, tag.name) }
}

pub spec fn are_declared(tags: [Tag], names: [Text]) -> Bool {
  every name in names { is_declared(tags, name) }
}

pub spec fn is_declared(tags: [Tag], name: Text) -> Bool {
  any tag in tags { tag.name == name }
}

pub spec fn are_distinct(names: [Text]) -> Bool {
  every j in 0..names.size {
    every i in 0..j { names[i] != names[j] }
  }
}
