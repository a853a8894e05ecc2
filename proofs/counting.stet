// Lemmas for counting a list's edges node by node.

import ../graph { Edge, ending_at, have_same_ends, starting_at }

// The edges that have one of these nodes at some end can be counted a node at a time.
pub proof fn count_by_node(edges: [Edge], nodes: [Int], end: fn(Edge) -> Int) {
  require nodes.all_distinct(node => node)
  decreases nodes.size
  claim edges.count(edge => nodes.has(end(edge)))
    == nodes.sum(node => edges.count(edge => end(edge) == node))

  if nodes.last() is some(last) {
    others = nodes[..nodes.size - 1]
    count_by_node(edges, others, end)
  }
}

pub proof fn range_has_all(count: Int) {
  claim every node in 0..count { range_list(0, count).has(node) }
}

pub proof fn same_ends_in_group(a: [Edge], b: [Edge], group: [Int]) {
  require have_same_ends(a, b)
  claim a.count(edge => group.has(edge.0)) == b.count(edge => group.has(edge.0))
  claim a.count(edge => group.has(edge.1)) == b.count(edge => group.has(edge.1))

  prove every node: Int {
    a.map(edge => edge.0).count_of(node) == b.map(edge => edge.0).count_of(node)
      and a.map(edge => edge.1).count_of(node) == b.map(edge => edge.1).count_of(node)
  } by {
    prove starting_at(a, node) == starting_at(b, node) and ending_at(a, node) == ending_at(b, node)
  }

  prove is_permutation(a.map(edge => edge.0), b.map(edge => edge.0))
  prove is_permutation(a.map(edge => edge.1), b.map(edge => edge.1))

  permutation_sum(a.map(edge => edge.0), b.map(edge => edge.0), node => Int(group.has(node)))
  permutation_sum(a.map(edge => edge.1), b.map(edge => edge.1), node => Int(group.has(node)))
}
