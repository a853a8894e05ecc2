// Keeps an undirected graph's neighbor lists, to find out whether a swap would cut it in two.

part proofs/replace, proofs/search

import ./graph { Edge, crosses, has_all_or_none, have_same_ends }
import ./proofs/counting { fit_in_ints, same_ends_in_group }

// Each node's neighbors, and the space for searching through them.
pub type Adjacency {
  pub readonly neighbors: List<List<Int>>,
  // The last search that reached each node. Searches have ever higher marks, so that none has to
  // clear what the others left.
  marks: List<Int>,
  last_mark: Int = 0,
  // These are kept between calls only for their memory.
  near: Search = Search {},
  far: Search = Search {},
}
  claim every pair: Edge { @links(pair) == @links((pair.1, pair.0)) }
  claim @marks.size == @neighbors.size and every mark in @marks { mark <= @last_mark }

// A breadth-first search, which has visited the neighbors of the first `visited` nodes that it
// found. `work` is how many neighbors those had.
type Search { mark: Int = 0, found: List<Int> = [], visited: Int = 0, work: Int = 0 }

pub fn Adjacency.of(node_count: Size, edges: [Edge]) -> Adjacency {
  claim result.node_count() == node_count
  claim every pair: Edge { result.links(pair) == joining(edges, pair) }

  var adjacency = Adjacency {
    neighbors: List.filled(node_count, List<Int>()),
    marks: List.filled(node_count, 0),
  }

  adjacency.link(edges)
  adjacency
}

// Returns a node that has no path to node 0, if there is one.
pub fn Adjacency.find_unreachable(edit self) -> Int? {
  claim @neighbors == old @neighbors
  claim (result is none) == @is_connected()
  claim if result is some(node) {
    0 <= node < @node_count() and not are_linked(@neighbors, 0, node)
  }

  if @neighbors.is_empty() { return none }

  @last_mark += 1
  @near.start(0, @last_mark, edit @marks)
  while @near.next() is some(node) {
    // Each node that it has found has a path to node 0.
    invariant @near.is_from(0, @neighbors, @marks)

    @near.visit(@neighbors[node], edit @marks)
  }

  proof finished_search_is_closed(self, @near, 0)
  @marks.find_where(mark => mark != @last_mark)
}

// Replaces some edges of a connected graph with others that have the same ends. If it would no
// longer be connected, this leaves its edges as they were, and returns false.
pub fn Adjacency.try_replace(edit self, removed: [Edge], added: [Edge]) -> Bool {
  proved require @is_connected(), have_same_ends(removed, added)
  proved require every edge in removed { edge.0 != edge.1 }
  claim @is_connected()
  claim result == (old self).is_connected_after(removed, added)
  claim @node_count() == (old self).node_count()
  claim every pair: Edge {
    @links(pair)
      == (old self).links(pair)
        + if result { joining(added, pair) - joining(removed, pair) } else { 0 }
  }

  @unlink(removed)
  @link(added)
  spec after = self
  proof connected_after(old self, after, removed, added)

  // It's connected if there's still a path in place of each removed edge. One of them needn't be
  // tried. If only that one had crossed a cut, the degrees on one side would have added up to an
  // odd number before, and to an even number now.
  for (a, b) in removed[1..] {
    if not @has_path(a, b) {
      prove not after.is_connected()
      @unlink(added)
      @link(removed)

      // The links are as they were, but a node's neighbors may now be in another order.
      proof same_links_keep_connected(old self, self)
      return false
    }
  }

  proof paths_keep_connected(old self, after, removed, added)
  true
}

fn Adjacency.link(edit self, edges: [Edge]) {
  claim @node_count() == (old self).node_count()
  claim every pair: Edge {
    @links(pair) == (old self).links(pair) + joining(edges, pair)
  }

  for done, (a, b) in edges {
    invariant every pair: Edge {
      @links(pair) == (old self).links(pair) + joining(edges[..done], pair)
    }

    @neighbors[a].push(b)
    @neighbors[b].push(a)
  }
}

fn Adjacency.unlink(edit self, edges: [Edge]) {
  claim @node_count() == (old self).node_count()
  claim every pair: Edge {
    @links(pair) == (old self).links(pair) - joining(edges, pair)
  }

  for done, (a, b) in edges {
    invariant every pair: Edge {
      @links(pair) == (old self).links(pair) - joining(edges[..done], pair)
    }

    remove_neighbor(edit @neighbors[a], b)
    remove_neighbor(edit @neighbors[b], a)
  }
}

fn remove_neighbor(edit neighbors: List<Int>, node: Int) {
  claim every other: Int {
    neighbors.count_of(other) == (old neighbors).count_of(other) - Int(other == node)
  }

  _ = neighbors.swap_remove(neighbors.find(node) else panic("only a graph's own edges are removed"))
}

// Searches from both nodes, and always advances the search that will have done less. In a
// well-linked graph they soon meet, and a piece that's cut off costs only twice its own edges.
fn Adjacency.has_path(edit self, a: Int, b: Int) -> Bool {
  proved require a != b
  claim @neighbors == old @neighbors
  claim result == are_linked(@neighbors, a, b)

  @last_mark += 2
  @near.start(a, @last_mark - 1, edit @marks)
  @far.start(b, @last_mark, edit @marks)
  while @near.next() is some(near_node) and @far.next() is some(far_node) {
    invariant @near.is_from(a, @neighbors, @marks)
    invariant @far.is_from(b, @neighbors, @marks)

    is_near_cheaper =
      @near.work + @neighbors[near_node].size <= @far.work + @neighbors[far_node].size
    neighbors = @neighbors[if is_near_cheaper { near_node } else { far_node }]
    other_mark = if is_near_cheaper { @far.mark } else { @near.mark }
    if neighbors.any(node => @marks[node] == other_mark) { return true }

    edit search = if is_near_cheaper { @near } else { @far }
    spec before = search
    spec marks_before = @marks
    search.visit(neighbors, edit @marks)
    proof visit_is_sound(
      before,
      search,
      if is_near_cheaper { a } else { b },
      @neighbors,
      marks_before,
      @marks,
    )
  }

  proof finished_search_is_closed(self, @near, a)
  proof finished_search_is_closed(self, @far, b)
  false
}

fn Search.start(edit self, node: Int, mark: Int, edit marks: [Int]) {
  @mark = mark
  @found.clear()
  @found.push(node)
  @visited = 0
  @work = 0
  marks[node] = mark
}

fn Search.next(self) -> Int? { try @found.get(@visited) }

// Visits the next node's neighbors.
fn Search.visit(edit self, neighbors: [Int], edit marks: [Int]) {
  proved require @has_marked(marks)
  claim @has_marked(marks)
  claim @has_visited(old self, neighbors, old marks, marks)

  @visited += 1
  @work += neighbors.size
  for node in neighbors {
    if marks[node] != @mark {
      marks[node] = @mark
      @found.push(node)
    }
  }
}

// The claims above are written in these terms.

pub spec fn Adjacency.node_count(self) -> Int { @neighbors.size }

// How many times the first node lists the second as a neighbor.
pub spec fn Adjacency.links(self, pair: Edge) -> Int {
  if 0 <= pair.0 < @neighbors.size { @neighbors[pair.0].count_of(pair.1) } else { 0 }
}

// How many of the edges join the two nodes, either way round.
pub spec fn joining(edges: [Edge], pair: Edge) -> Int {
  edges.count_of(pair) + edges.count_of((pair.1, pair.0))
}

// No group of nodes is cut off from the rest.
pub spec fn Adjacency.is_connected(self) -> Bool {
  every node in 0..@neighbors.size { are_linked(@neighbors, 0, node) }
}

pub spec fn Adjacency.is_connected_after(self, removed: [Edge], added: [Edge]) -> Bool {
  every group: List<Int> {
    if @is_cut_off_after(group, removed, added) { has_all_or_none(group, @node_count()) }
  }
}

pub spec fn Adjacency.is_cut_off_after(self, group: [Int], removed: [Edge], added: [Edge]) -> Bool {
  every pair: Edge {
    if @links(pair) - joining(removed, pair) + joining(added, pair) > 0 { not crosses(pair, group) }
  }
}

// There's a path between the nodes, since any group that's cut off has both or neither.
pub spec fn are_linked(neighbors: [List<Int>], a: Int, b: Int) -> Bool {
  every group: List<Int> {
    if is_cut_off(neighbors, group) { group.has(a) == group.has(b) }
  }
}

pub spec fn is_cut_off(neighbors: [List<Int>], group: [Int]) -> Bool {
  every node, list in neighbors {
    every other in list { group.has(node) == group.has(other) }
  }
}
