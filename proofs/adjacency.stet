// Ties a graph's edges to its neighbor lists.

part of graph

proof fn joined_once(shape: Shape, edges: [Edge]) {
  require shape is :undirected(_),
    are_distinct(shape, edges),
    every edge in edges { edge.0 != edge.1 }
  decreases edges.size
  claim every pair: Edge { joining(edges, pair) == Int(is_among(shape, pair, edges)) }

  if not edges.is_empty() { joined_once(shape, edges[..edges.size - 1]) }
}

proof fn adjacency_matches(graph: Graph, adjacency: Adjacency) {
  require graph.shape is :undirected(nodes) and adjacency.node_count() == nodes
  require every pair: Edge { adjacency.links(pair) == Int(graph.has(pair)) }
  claim every group: List<Int> {
    graph.is_cut_off(group) == is_cut_off(adjacency.neighbors, group)
  } by {
    cut_off_by_links(adjacency, group)
  }

  claim graph.is_connected() == adjacency.is_connected()
}

proof fn swap_matches_adjacency(graph: Graph, removed: [Edge], added: [Edge]) {
  require graph.can_remove(removed), graph.can_add(added)
  require graph.shape is :undirected(_), every edge in removed { edge.0 != edge.1 }
  claim if graph.adjacency is some(adjacency) {
    graph.is_connected_after(removed, added) == adjacency.is_connected_after(removed, added)
  }

  if graph.adjacency is not none {
    joined_once(graph.shape, removed)

    // No new edge is listed twice either.
    joined_once(graph.shape, added)
  }
}
