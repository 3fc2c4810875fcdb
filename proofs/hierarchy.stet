// The lemmas that tie a search of the tags' numbers to what their names mean.
part of hierarchy

pub proof fn has_own_tag(tags: [Tag], item: [Text], name: Text) {
  require item.has(name)
  claim has_tag(tags, item, name)
}

pub proof fn has_parent_too(tags: [Tag], item: [Text], child: Tag, name: Text) {
  require tags.has(child) and child.parents.has(name) and has_tag(tags, item, child.name)
  claim has_tag(tags, item, name)

  prove every steps: Steps {
    if inherits(tags, item, child.name, steps.count) { has_tag(tags, item, name) }
  } by {
    prove inherits(tags, item, name, Steps { count: max(steps.count, 0) + 1 }.count)
  }
}

// Whether `found` has the item's own tags, and the parents of every tag that it has.
spec fn is_closed(tags: [Tag], parents: [List<Size>], item: [Text], found: [Size]) -> Bool {
  (every number, tag in tags {
    if item.has(tag.name) {
      any each in found { each == number }
    }
  })
    and every number in found {
      number < parents.size and every parent in parents[number] { found.has(parent) }
    }
}

proof fn closed_misses_nothing(
  tags: [Tag],
  parents: [List<Size>],
  item: [Text],
  found: [Size],
  number: Size,
  steps: Int,
) {
  require is_numbering(tags, parents) and is_closed(tags, parents, item, found)
  require number < tags.size and inherits(tags, item, tags[number].name, steps)
  decreases steps
  claim found.has(number)

  if steps > 0 {
    prove every child in 0..tags.size {
      if inherits(tags, item, tags[child].name, steps - 1) { found.has(child) }
    } by {
      closed_misses_nothing(tags, parents, item, found, child, steps - 1)
    }
  }
}

proof fn cycle_leads_back(tags: [Tag], parents: [List<Size>], cycle: [Size]) {
  require is_numbering(tags, parents) and cycles.is_cycle(parents, cycle)
  claim any tag in tags { has_tag(tags, tag.parents, tag.name) }

  cycle_is_inherited(tags, parents, cycle, cycle.size - 1)
}

// Each tag in a cycle is an ancestor of its last one.
proof fn cycle_is_inherited(tags: [Tag], parents: [List<Size>], cycle: [Size], at: Int) {
  require is_numbering(tags, parents) and cycles.is_cycle(parents, cycle) and 0 <= at < cycle.size
  claim has_tag(tags, tags[cycle[cycle.size - 1]].parents, tags[cycle[at]].name)

  item = tags[cycle[cycle.size - 1]].parents
  if at == 0 {
    has_own_tag(tags, item, tags[cycle[0]].name)
  } else {
    cycle_is_inherited(tags, parents, cycle, at - 1)
    has_parent_too(tags, item, tags[cycle[at - 1]], tags[cycle[at]].name)
  }
}

proof fn ranking_has_no_cycle(tags: [Tag], parents: [List<Size>], marks: [cycles.Mark]) {
  require is_numbering(tags, parents) and cycles.is_ranking(parents, marks)
  claim every tag in tags { not has_tag(tags, tag.parents, tag.name) }

  prove every number in 0..tags.size {
    every steps: Steps {
      not inherits(tags, tags[number].parents, tags[number].name, steps.count)
    }
  } by {
    ancestors_rank_lower(tags, parents, marks, number, number, steps.count)
  }
}

proof fn ancestors_rank_lower(
  tags: [Tag],
  parents: [List<Size>],
  marks: [cycles.Mark],
  start: Size,
  ancestor: Size,
  steps: Int,
) {
  require is_numbering(tags, parents) and cycles.is_ranking(parents, marks)
  require start < tags.size and ancestor < tags.size
  decreases steps
  claim if inherits(tags, tags[start].parents, tags[ancestor].name, steps) {
    marks[start] is :ranked(rank) and cycles.is_ranked_below(marks, ancestor, rank)
  }

  if steps > 0 {
    prove every child in 0..tags.size {
      if inherits(tags, tags[start].parents, tags[child].name, steps - 1) {
        marks[start] is :ranked(rank) and cycles.is_ranked_below(marks, child, rank)
      }
    } by {
      ancestors_rank_lower(tags, parents, marks, start, child, steps - 1)
    }
  }
}
