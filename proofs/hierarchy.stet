// The lemmas that tie a search of the tags' numbers to what their names mean.
part of hierarchy

proof fn has_own_tag(tags: [Tag], item: [Text], name: Text) {
  require item.has(name)
  claim has_tag(tags, item, name)

  prove inherits(tags, item, name, Steps { count: 0 }.count)
}

proof fn has_parent_too(tags: [Tag], item: [Text], child: Tag, name: Text) {
  require tags.has(child) and child.parents.has(name) and has_tag(tags, item, child.name)
  claim has_tag(tags, item, name)

  prove every steps: Steps {
    if inherits(tags, item, child.name, steps.count) { has_tag(tags, item, name) }
  } by {
    prove inherits(tags, item, name, Steps { count: max(steps.count, 0) + 1 }.count)
  }
}

// Whether `found` has the item's own tags, and the parents of every tag that it has.
spec fn is_closed(tags: [Tag], parents: [List<Size>], item: [Text], found: [Size]) -> Bool {
  (every number, tag in tags {
    if item.has(tag.name) {
      any each in found { each == number }
    }
  })
    and every number in found {
      number < parents.size and every parent in parents[number] { found.has(parent) }
    }
}

proof fn closed_misses_nothing(
  tags: [Tag],
  parents: [List<Size>],
  item: [Text],
  found: [Size],
  number: Size,
  steps: Int,
) {
  require is_numbering(tags, parents) and is_closed(tags, parents, item, found)
  require number < tags.size and inherits(tags, item, tags[number].name, steps)
  decreases steps
  claim found.has(number)

  if steps > 0 {
    prove every child in 0..tags.size {
      if inherits(tags, item, tags[child].name, steps - 1) { found.has(child) }
    } by {
      closed_misses_nothing(tags, parents, item, found, child, steps - 1)
    }
  }
}
