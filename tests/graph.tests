import degrees { Edge, Graph, Shape }
import ./graph_helpers { diagonal }
import ./model

test "an undirected edge is the same either way round" {
  graph = Graph.from_edges(:undirected(4), [(2, 1), (0, 1)])
  expect graph.edges() == [(0, 1), (1, 2)] and graph.edge_count() == 2
  expect graph.degrees == :undirected([1, 2, 1, 0])
  expect graph.has((1, 2))
    and graph.has((2, 1))
    and not graph.has((0, 2))
    and not graph.has((9, -1))
}

test "a directed edge isn't repeated by its opposite" {
  graph = Graph.from_edges(:directed(3), [(1, 0), (0, 1), (2, 0)])
  expect graph.degrees == :directed([1, 1, 1], [2, 1, 0])
  expect graph.has((2, 0)) and not graph.has((0, 2))
}

test "each side numbers its own nodes" {
  graph = Graph.from_edges(:two_sided(1, 3), [(0, 0), (0, 2)])
  expect graph.degrees == :two_sided([2], [1, 0, 1])
}

fn refusal(shape: Shape, edges: [Edge]) -> Text {
  _ = Graph.from_edges(shape, edges) catch bad { return "{bad}" }
  "accepted"
}

test refusal {
  :undirected(0), []                 => "accepted"
  :undirected(2), [(0, 2)]           => "edge (0, 2) names a node that the graph doesn't have"
  :directed(2), [(-1, 0)]            => "edge (-1, 0) names a node that the graph doesn't have"
  :two_sided(1, 2), [(1, 0)]         => "edge (1, 0) names a node that the graph doesn't have"
  :undirected(2), [(1, 1)]           => "edge (1, 1) links a node to itself"
  :directed(2), [(0, 0)]             => "edge (0, 0) links a node to itself"
  :undirected(2), [(0, 1), (1, 0)]   => "edge (1, 0) is given twice"
  :two_sided(1, 1), [(0, 0), (0, 0)] => "edge (0, 0) is given twice"
}

test "every small graph comes back as it was given" {
  shape = each(Shape.undirected(4), :directed(3), :two_sided(2, 3))
  for edges in model.all_graphs(shape) {
    graph = Graph.from_edges(shape, edges.reversed())
    expect graph.edges() == edges and graph.degrees == model.degrees_of(shape, edges)
  }
}

test "a graph that's made from another's shape and edges has none of its conditions" {
  var original = Graph.from_edges(:undirected(6), diagonal(6, 1))
  original.keep_connected()
  original.freeze((0, 1))
  original.forbid((0, 4))

  var graph = Graph.from_edges(original.shape, original.edges())
  expect not graph.is_kept_connected()
  graph.swap((0, 1), (3, 4))
  expect graph.edges() == [(0, 4), (0, 5), (1, 2), (1, 3), (2, 3), (4, 5)]
  expect graph.keep_connected() fails :no_path(0, 1)
}

test "database ids as node numbers are refused, and the program goes on" {
  expect refusal(:undirected(1_000_000_000_000_000), [(0, 1), (2, 999_999_999_999_999)])
    == "1,000,000,000,000,000 nodes are more than the limit of 100,000,000, so number the nodes "
      + "from 0 without gaps"
}

test "node numbers that take all of an Int are refused too" {
  nodes = each(1_800_000_000_000_000_000, Int.max_value())
  expect refusal(:directed(nodes), [(0, nodes - 1)]).starts_with("{nodes.with_commas()} nodes")
}

test "too many nodes are told before a fault in an edge, and the left side's before the right's" {
  (shape, count) = each<(Shape, Int)>(
    (:undirected(100_000_001), 100_000_001),
    (:directed(100_000_001), 100_000_001),
    (:two_sided(100_000_001, 3), 100_000_001),
    (:two_sided(3, 100_000_001), 100_000_001),
    (:two_sided(100_000_002, 100_000_001), 100_000_002),
    (:two_sided(100_000_001, 100_000_002), 100_000_001),
  )

  edges = each<List<Edge>>([], [(1, 1)], [(-1, 0)], [(0, 1), (0, 1)])
  expect Graph.from_edges(shape, edges) fails :too_many_nodes(told) and told == count
}
