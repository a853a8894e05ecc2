// Lemmas for counting a list's edges node by node.

import ../graph { Edge, ending_at, have_same_ends, starting_at }

// The edges that have one of these nodes at some end can be counted a node at a time.
pub proof fn count_by_node(edges: [Edge], nodes: [Int], end: fn(Edge) -> Int) {
  require nodes.all_distinct(node => node)
  decreases nodes.size
  claim edges.count(edge => nodes.has(end(edge)))
    == nodes.sum(node => edges.count(edge => end(edge) == node))

  if nodes.last() is some(last) {
    others = nodes[..nodes.size - 1]
    count_by_node(edges, others, end)
  }
}

pub proof fn range_has_all(count: Int) {
  claim every node in 0..count { range_list(0, count).has(node) }
}

// A lemma's numbers have no limit, but an `every` over Int or Edge covers only those of 64 bits.
pub spec fn fit_in_ints(edges: [Edge]) -> Bool {
  every edge in edges {
    Int.min_value() <= edge.0 <= Int.max_value() and Int.min_value() <= edge.1 <= Int.max_value()
  }
}

pub proof fn same_ends_in_group(a: [Edge], b: [Edge], group: [Int]) {
  require have_same_ends(a, b), fit_in_ints(a), fit_in_ints(b)
  claim a.count(edge => group.has(edge.0)) == b.count(edge => group.has(edge.0))
  claim a.count(edge => group.has(edge.1)) == b.count(edge => group.has(edge.1))

  prove every node: Int {
    a.map(edge => edge.0).count_of(node) == b.map(edge => edge.0).count_of(node)
      and a.map(edge => edge.1).count_of(node) == b.map(edge => edge.1).count_of(node)
  } by {
    count_ends(a, node)
    count_ends(b, node)
  }

  prove is_permutation(a.map(edge => edge.0), b.map(edge => edge.0))
  prove is_permutation(a.map(edge => edge.1), b.map(edge => edge.1))

  permutation_sum(a.map(edge => edge.0), b.map(edge => edge.0), node => Int(group.has(node)))
  permutation_sum(a.map(edge => edge.1), b.map(edge => edge.1), node => Int(group.has(node)))
}

proof fn count_ends(edges: [Edge], node: Int) {
  claim edges.map(edge => edge.0).count_of(node) == starting_at(edges, node)
  claim edges.map(edge => edge.1).count_of(node) == ending_at(edges, node)
}
