import degrees { Edge, Graph, Rejection, Shape }
import ./model

test "the way round that an undirected edge is given picks the pairing" {
  start = Graph.from_edges(:undirected(4), [(0, 1), (2, 3)])
  var one = copy start, other = copy start
  one.swap((0, 1), (2, 3))
  other.swap((0, 1), (3, 2))
  expect one.edges() == [(0, 3), (1, 2)] and other.edges() == [(0, 2), (1, 3)]
}

fn swap_in_path(first: Edge, second: Edge) -> Text {
  var graph = Graph.from_edges(:undirected(4), [(0, 1), (1, 2), (2, 3)])
  graph.swap(first, second) catch why { return "{why}" }
  "{graph.edges()}"
}

test swap_in_path {
  (0, 1), (3, 2)  => "[(0, 2), (1, 2), (1, 3)]"
  (0, 1), (0, 3)  => "the graph has no edge (0, 3)"
  (7, -1), (0, 1) => "the graph has no edge (7, -1)"
  (0, 1), (1, 0)  => "edge (1, 0) can't be swapped with itself"
  (1, 2), (0, 1)  => "the swap would link node 1 to itself"
  (0, 1), (2, 1)  => "the swap would make edge (0, 1), which the graph already has"
  (0, 1), (1, 2)  => "the swap would link node 1 to itself"
  (0, 1), (2, 3)  => "the swap would make edge (2, 1), which the graph already has"
}

expect "{Rejection.frozen((2, 3))}" == "edge (2, 3) is frozen"
expect "{Rejection.forbidden((0, 3))}" == "the swap would link pair (0, 3), which is forbidden"
expect "{Rejection.disconnects}" == "the swap would disconnect the graph"

test "a swap in a small graph is made exactly when it gives another simple graph" {
  shape = each(Shape.undirected(4), :directed(3), :two_sided(2, 3))
  names = model.pairs(4, 4)
  for edges in model.all_graphs(shape) {
    for first in names {
      for second in names {
        var graph = Graph.from_edges(shape, edges)
        expected = model.swapped(shape, edges, first, second)
        expect (graph.swap(first, second) succeeds) == (expected is not none)
        expect graph.edges() == (expected else edges)
      }
    }
  }
}
