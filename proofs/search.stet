// Shows that a search finds exactly the nodes that have a path to where it began.

part of connectivity

// The nodes that have the search's mark are those that it has found.
spec fn Search.has_marked(self, marks: [Int]) -> Bool {
  (every node in @found { 0 <= node < marks.size and marks[node] == @mark })
    and every node, mark in marks {
      if mark == @mark { @found.has(node) }
    }
}

// It has found only nodes with a path to the origin, and every neighbor of those that it visited.
spec fn Search.is_from(self, origin: Int, neighbors: [List<Int>], marks: [Int]) -> Bool {
  marks.size == neighbors.size
    and @has_marked(marks)
    and @found.has(origin)
    and 0 <= @visited <= @found.size
    and (every node in @found { are_linked(neighbors, origin, node) })
    and every i in 0..@visited {
      every other in neighbors[@found[i]] { @found.has(other) }
    }
}

// Since `before`, it has visited one node, and found and marked its neighbors.
spec fn Search.has_visited(
  self,
  before: Search,
  neighbors: [Int],
  marks_before: [Int],
  marks: [Int],
) -> Bool {
  @mark == before.mark
    and @visited == before.visited + 1
    and before.found.is_prefix_of(@found)
    and (every node in neighbors { 0 <= node < marks.size })
    and marks.size == marks_before.size
    and every node, mark in marks {
      mark == if neighbors.has(node) { @mark } else { marks_before[node] }
    }
}

proof fn visit_is_sound(
  before: Search,
  after: Search,
  origin: Int,
  neighbors: [List<Int>],
  marks_before: [Int],
  marks: [Int],
) {
  require before.is_from(origin, neighbors, marks_before), before.visited < before.found.size
  require after.has_marked(marks)
  require after.has_visited(before, neighbors[before.found[before.visited]], marks_before, marks)
  claim after.is_from(origin, neighbors, marks)
}

proof fn finished_search_is_closed(adjacency: Adjacency, search: Search, origin: Int) {
  require search.is_from(origin, adjacency.neighbors, adjacency.marks)
  claim if search.visited == search.found.size { is_cut_off(adjacency.neighbors, search.found) }

  prove every node, list in adjacency.neighbors {
    every other in list {
      0 <= other < adjacency.neighbors.size and adjacency.neighbors[other].has(node)
    }
  } by {
    prove adjacency.links((node, other)) > 0
  }
}
