// Lemmas for counting a list's edges node by node.

import ../graph { Edge }

// The edges that have one of these nodes at some end can be counted a node at a time.
pub proof fn count_by_node(edges: [Edge], nodes: [Int], end: fn(Edge) -> Int) {
  require nodes.all_distinct(node => node)
  decreases nodes.size
  claim edges.count(edge => nodes.has(end(edge)))
    == nodes.sum(node => edges.count(edge => end(edge) == node))

  if nodes.last() is some(last) {
    others = nodes[..nodes.size - 1]
    count_by_node(edges, others, end)
    prove every edge in edges {
      Int(nodes.has(end(edge))) == Int(others.has(end(edge))) + Int(end(edge) == last)
    }
  }
}

pub proof fn range_has_all(count: Int) {
  claim every node in 0..count { range_list(0, count).has(node) } by {
    prove range_list(0, count)[node] == node
  }
}
