// The tags, and which of them are kinds of which. A tag may have several parents.
import graph
import ./definition { Problem, Tag }
import ./names { Names }

pub type Hierarchy { pub readonly names: Names, parents: List<List<Size>> }

pub fn Hierarchy.new(tags: [Tag]) -> Hierarchy fails Problem {
  names = Names.new(:tag, tags.map(tag => tag.name))
  parents = tags.map(tag => tag.parents.map(parent => names.number(parent)))

  // A cycle would give a broad tag the exceptions that were meant for a narrow one.
  ancestry = graph.Graph.of(parents, (edit edges, numbers) => {
    for number in numbers { edges.add(number) }
  })

  _ = ancestry.reverse_toposort() catch cycle {
    fail :tag_cycle(cycle.nodes.map(number => tags[number].name))
  }

  Hierarchy { names, parents }
}

// Returns the numbers of these tags and of all their ancestors.
pub fn Hierarchy.with_ancestors(self, tags: [Text]) -> Set<Size> fails Problem {
  claim succeeds == tags.all(tag => @names.all.has(tag))

  graph.reachable(tags.map(tag => @names.number(tag)), number => copy @parents[number])
}
