// Looks for a cycle among the tags, which go by number here. The search is written out, since
// `graph` doesn't claim that what it reports is a cycle, or that it accepts a graph with none.

// How far the search has got with a tag. Tags are ranked in the order that they're finished.
pub type Mark = unseen | on_path(Size) | ranked(Size)

// Either answer carries its own evidence.
pub type Finding = no_cycle(List<Mark>) | cycle(List<Size>)

// Searches depth first, with a list for its path, so that a hierarchy can be of any depth.
pub fn search(parents: [List<Size>]) -> Finding {
  proved require every list in parents {
    every parent in list { parent < parents.size }
  }

  claim match result {
    :cycle(tags) => is_cycle(parents, tags)
    :no_cycle(marks) => is_ranking(parents, marks)
  }

  claim never panics
  claim terminates

  var marks = List.filled(parents.size, Mark.unseen), rank_count = 0
  var path = List<Size>(), parents_done = List.filled(parents.size, Size(0))
  for start in 0..parents.size {
    invariant path.is_empty() and marks.size == parents.size and parents_done.size == parents.size
    invariant rank_count == marks.count(mark => mark is :ranked(_))
    invariant is_sound(parents, marks, parents_done, rank_count) and is_path(parents, marks, path)
    invariant every tag in 0..start { marks[tag] is :ranked(_) }

    if marks[start] != :unseen { continue }
    marks[start] = :on_path(0)
    path.push(start)
    while path.last() is some(tag) {
      invariant marks.size == parents.size and parents_done.size == parents.size
      invariant rank_count == marks.count(mark => mark is :ranked(_))
      invariant is_sound(parents, marks, parents_done, rank_count)
      invariant is_path(parents, marks, path)
      invariant marks[start] != :unseen
        and every earlier in 0..start { marks[earlier] is :ranked(_) }
      decreases (
        marks.count(mark => mark == :unseen),
        path.size,
        parents_left(parents, parents_done, path),
      )

      parent = parents[tag].get(parents_done[tag]) else {
        marks[tag] = :ranked(rank_count)
        rank_count += 1
        _ = path.pop()
        continue
      }

      match marks[parent] {
        :ranked(_) => parents_done[tag] += 1
        :on_path(at) => return :cycle(copy path[at..])
        :unseen => {
          marks[parent] = :on_path(path.size)
          path.push(parent)
        }
      }
    }
  }

  :no_cycle(marks)
}

// Whether these are different tags, each with the next as a parent, and the last with the first.
pub spec fn is_cycle(parents: [List<Size>], tags: [Size]) -> Bool {
  tags.size > 0
    and (every tag in tags { tag < parents.size })
    and (every j in 0..tags.size {
      every i in 0..j { tags[i] != tags[j] }
    })
    and (every i in 1..tags.size { parents[tags[i - 1]].has(tags[i]) })
    and parents[tags[tags.size - 1]].has(tags[0])
}

// Whether every tag is ranked above all its parents, which leaves no room for a cycle.
pub spec fn is_ranking(parents: [List<Size>], marks: [Mark]) -> Bool {
  marks.size == parents.size and every tag, mark in marks {
    mark is :ranked(rank) and every parent in parents[tag] { is_ranked_below(marks, parent, rank) }
  }
}

pub spec fn is_ranked_below(marks: [Mark], tag: Size, limit: Int) -> Bool {
  tag < marks.size and marks[tag] is :ranked(rank) and rank < limit
}

// Whether the parents that are done have ranks, and the ranks given so far are in order.
spec fn is_sound(parents: [List<Size>], marks: [Mark], done: [Size], rank_count: Int) -> Bool {
  marks.size == parents.size and done.size == parents.size and every tag, list in parents {
    done[tag] <= list.size
      and (every i in 0..done[tag] { is_ranked_below(marks, list[i], rank_count) })
      and if marks[tag] is :ranked(rank) {
        rank < rank_count and every parent in list { is_ranked_below(marks, parent, rank) }
      }
  }
}

// Whether the path leads from child to parent, and just its tags are marked with their places on
// it.
spec fn is_path(parents: [List<Size>], marks: [Mark], path: [Size]) -> Bool {
  marks.size == parents.size
    and (every i, tag in path { tag < marks.size and marks[tag] is :on_path(at) and at == i })
    and (every tag, mark in marks {
      if mark is :on_path(at) { at < path.size and path[at] == tag }
    })
    and every i in 1..path.size { parents[path[i - 1]].has(path[i]) }
}

spec fn parents_left(parents: [List<Size>], done: [Size], path: [Size]) -> Int {
  tag = path.last() else return 0
  if tag < parents.size and tag < done.size { parents[tag].size - done[tag] } else { 0 }
}
