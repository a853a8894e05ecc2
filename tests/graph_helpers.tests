// Makes the graphs that several files of tests use.

import degrees { Edge, Graph, Shape }
import ./model

// The edges of every graph with this one's degrees, whatever conditions it has.
pub fn edge_lists_with_degrees_of(graph: Graph) -> List<List<Edge>> {
  model.all_graphs(graph.shape)
    .filter(edges => model.degrees_of(graph.shape, edges) == graph.degrees)
}

pub fn with_frozen(take graph: Graph, frozen: [Edge]) -> Graph {
  for edge in frozen {
    graph.freeze(edge) catch _ { panic("no edge {edge}") }
  }

  graph
}

pub fn with_forbidden(take graph: Graph, forbidden: [Edge]) -> Graph {
  for pair in forbidden {
    graph.forbid(pair) catch bad { panic("{bad}") }
  }

  graph
}

// Freezes each of the pairs that's an edge, and forbids each that isn't. Either way, no swap can
// change it, so one test can try both.
pub fn with_fixed(take graph: Graph, pairs: [Edge]) -> Graph {
  linked = pairs.filter(pair => graph.has(pair))
  unlinked = pairs.filter(pair => not graph.has(pair))
  with_forbidden(with_frozen(graph, linked), unlinked)
}

// Every graph that has the degrees that these edges give, and has the frozen ones, frozen.
pub fn rewired_graphs(shape: Shape, movable: [Edge], frozen: [Edge] = []) -> List<Graph> {
  edge_lists_with_degrees_of(Graph.from_edges(shape, movable + frozen))
    .filter(edges => frozen.all(edge => edges.has(edge)))
    .map(edges => with_frozen(Graph.from_edges(shape, edges), frozen))
}

// Those of the graphs that link none of these pairs, with the pairs forbidden.
pub fn avoiding(graphs: [Graph], forbidden: [Edge]) -> List<Graph> {
  graphs
    .filter(graph => not forbidden.any(pair => graph.has(pair)))
    .map(graph => with_forbidden(graph, forbidden))
}

// Links each node to the one that's `shift` further round. Unless the graph is two-sided, a shift
// of 1 makes a ring.
pub fn diagonal(nodes: Size, shift: Int) -> List<Edge> {
  List.filled_by(nodes, node => (node, (node + shift) % nodes))
}

// The demo's network: three circles of four friends, kept connected and with (0, 5) frozen.
pub fn friends() -> Graph {
  circles = model.possible_edges(:undirected(12)).filter(((a, b)) => a / 4 == b / 4)
  var graph = Graph.from_edges(:undirected(12), [(0, 5), (4, 9), (8, 1)] + circles)
  graph.keep_connected()
  with_frozen(graph, [(0, 5)])
}

// Counts the triangles of an undirected graph, each as a path from its lowest node to its highest.
pub fn count_triangles(graph: Graph) -> F64 {
  edges = graph.edges()
  F64(edges.sum(((a, b)) => edges.count(((from, c)) => from == b and graph.has((a, c)))))
}

pub fn star(leaves: Size) -> Graph {
  Graph.from_edges(:undirected(leaves + 1), List.filled_by(leaves, n => (0, n + 1)))
}
