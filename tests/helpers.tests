// Makes the graphs that several files of tests use.

import degrees { Edge, Graph }
import ./model

pub fn graphs_like(graph: Graph) -> List<List<Edge>> {
  model.all_graphs(graph.shape)
    .filter(edges => model.degrees_of(graph.shape, edges) == graph.degrees)
}

pub fn with_frozen(take graph: Graph, frozen: [Edge]) -> Graph {
  for edge in frozen {
    graph.freeze(edge) catch _ { panic("no edge {edge}") }
  }

  graph
}

// Links each left node to the right node that's `shift` further on.
pub fn diagonal(nodes: Size, shift: Int) -> List<Edge> {
  List.filled_by(nodes, node => (node, (node + shift) % nodes))
}
