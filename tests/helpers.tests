// Makes the graphs that several files of tests use.

import degrees { Edge, Graph }
import ./model

pub fn graphs_like(graph: Graph) -> List<List<Edge>> {
  model.all_graphs(graph.shape)
    .filter(edges => model.degrees_of(graph.shape, edges) == graph.degrees)
}

pub fn with_frozen(take graph: Graph, frozen: [Edge]) -> Graph {
  for edge in frozen {
    graph.freeze(edge) catch _ { panic("no edge {edge}") }
  }

  graph
}

// Links each left node to the right node that's `shift` further on.
pub fn diagonal(nodes: Size, shift: Int) -> List<Edge> {
  List.filled_by(nodes, node => (node, (node + shift) % nodes))
}

// The demo's network: three circles of four friends, kept connected and with (0, 5) frozen.
pub fn friends() -> Graph {
  circles = model.possible_edges(:undirected(12)).filter(((a, b)) => a / 4 == b / 4)
  var graph = Graph.from_edges(:undirected(12), [(0, 5), (4, 9), (8, 1)] + circles)
  graph.keep_connected()
  with_frozen(graph, [(0, 5)])
}

pub fn count_triangles(graph: Graph) -> F64 {
  F64(graph.edges().sum(((a, b)) => {
    List.filled_by(12, c => c).count(c => c > b and graph.has((a, c)) and graph.has((b, c)))
  }))
}

pub fn star(leaves: Size) -> Graph {
  Graph.from_edges(:undirected(leaves + 1), List.filled_by(leaves, n => (0, n + 1)))
}
