// The tags, and which of them are kinds of which. A tag may have several parents.
part proofs/hierarchy

import ./cycles
import ./definition { Problem, Tag }
import ./meaning { Steps, are_distinct, has_tag, inherits, is_valid_hierarchy }
import ./names { Names }

pub type Hierarchy {
  pub readonly names: Names,
  parents: List<List<Size>>,
  pub readonly tags: ProofOnly<List<Tag>>,
}
  claim @names.all.keys() == @tags.map(tag => tag.name)
  claim is_numbering(@tags, @parents)

pub fn Hierarchy.new(tags: [Tag]) -> Hierarchy fails Problem {
  claim succeeds == is_valid_hierarchy(tags)
  claim if succeeds { result.tags == tags }
  claim never panics
  claim terminates

  names = Names.new(:tag, tags.map(tag => tag.name))
  parents = tags.map(tag => tag.parents.map(parent => names.number(parent)))

  // A cycle would give a broad tag the exceptions that were meant for a narrow one.
  match cycles.search(parents) {
    :cycle(numbers) => {
      proof cycle_leads_back(tags, parents, numbers)
      fail :tag_cycle(numbers.map(number => tags[number].name))
    }
    :no_cycle(marks) => {
      proof ranking_has_no_cycle(tags, parents, marks)
      Hierarchy { names, parents, tags: proof_only(tags) }
    }
  }
}

// Returns the numbers of the item's tags and of all their ancestors. The search is written out,
// since `graph.reachable` isn't proved to end.
pub fn Hierarchy.with_ancestors(self, item: [Text]) -> Set<Size> fails Problem {
  claim succeeds == item.all(tag => @names.all.has(tag))
  claim if succeeds {
    every number in result { number < @tags.size }
  }

  claim if succeeds {
    every number, tag in @tags { result.has(number) == has_tag(@tags, item, tag.name) }
  }

  claim never panics
  claim terminates

  own = item.map(tag => @names.number(tag))
  prove every name in item { has_tag(@tags, item, name) } by { has_own_tag(@tags, item, name) }
  var found = Set.of(own), done = 0
  while done < found.size {
    invariant 0 <= done <= found.size
    invariant every number in own { found.has(number) }
    invariant every number in found {
      number < @tags.size and has_tag(@tags, item, @tags[number].name)
    }

    invariant every i in 0..done {
      every parent in @parents[found.keys()[i]] { found.has(parent) }
    }

    decreases Size.max_items() - done

    child = copy found.key_at(done)
    prove every parent in @parents[child] { has_tag(@tags, item, @tags[parent].name) } by {
      has_parent_too(@tags, item, @tags[child], @tags[parent].name)
    }

    spec before = found.keys()
    for at, parent in @parents[child] {
      invariant before.is_prefix_of(found.keys())
      invariant every added in @parents[child][..at] { found.has(added) }

      found.add(parent)
    }

    prove every number in before { found.has(number) }
    done += 1
  }

  prove is_closed(@tags, @parents, item, found.keys())
  prove every number in 0..@tags.size {
    every steps: Steps {
      if inherits(@tags, item, @tags[number].name, steps.count) { found.has(number) }
    }
  } by {
    closed_misses_nothing(@tags, @parents, item, found.keys(), number, steps.count)
  }

  found
}

// Whether each tag has a name of its own, and `parents` has the positions of just its parents.
spec fn is_numbering(tags: [Tag], parents: [List<Size>]) -> Bool {
  are_distinct(tags.map(tag => tag.name))
    and parents.size == tags.size
    and every number, tag in tags {
      parents[number].size == tag.parents.size and every i, parent in parents[number] {
        parent < tags.size and tags[parent].name == tag.parents[i]
      }
    }
}
