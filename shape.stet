// The three kinds of graph, and what an edge is in each.

part of graph

// The two nodes that an edge joins: (from, to) in a directed graph, and (left, right) in a
// two-sided one. An undirected edge may be given either way round, and is returned with the lower
// number first.
pub type Edge = (Int, Int)

// A kind of graph, and how many nodes it has.
pub type Shape =
  | undirected(nodes: NodeCount)
  | directed(nodes: NodeCount)
  | two_sided(left: NodeCount, right: NodeCount)

// This is wider than a Size, so that a count that comes from a 64-bit id is refused without a
// panic.
pub type NodeCount = Int where it >= 0

// How many nodes an edge's first end can name, and its second.
fn Shape.node_counts(self) -> (NodeCount, NodeCount) {
  match self {
    :undirected(nodes) | :directed(nodes) => (nodes, nodes)
    :two_sided(left, right) => (left, right)
  }
}

fn Shape.has_nodes(self, edge: Edge) -> Bool {
  (first_count, second_count) = @node_counts()
  0 <= edge.0 < first_count and 0 <= edge.1 < second_count
}

fn Shape.is_loop(self, edge: Edge) -> Bool { edge.0 == edge.1 and self is not :two_sided(_, _) }

// A graph's sets hold an undirected edge with its lower node first, so that one lookup finds it.
fn Shape.stored_form(self, edge: Edge) -> Edge {
  if self is :undirected(_) and edge.0 > edge.1 { (edge.1, edge.0) } else { edge }
}
