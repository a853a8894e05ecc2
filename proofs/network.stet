// Ties a graph's edges to its neighbor lists.

part of graph

proof fn joined_once(shape: Shape, edges: [Edge]) {
  require shape is :undirected(_),
    are_distinct(shape, edges),
    every edge in edges { edge.0 != edge.1 }
  decreases edges.size
  claim every pair: Edge { joining(edges, pair) == Int(is_among(shape, pair, edges)) }

  if not edges.is_empty() { joined_once(shape, edges[..edges.size - 1]) }
}
