// The terms that claims about graphs are written in. One that only a single job needs is at the
// foot of that job's file.

part of graph

// The edge joins two different nodes of the graph. An undirected one has the lower number first, so
// that it can't be repeated the other way round.
pub spec fn is_possible_edge(shape: Shape, edge: Edge) -> Bool {
  match shape {
    :undirected(nodes) => 0 <= edge.0 < edge.1 < nodes
    :directed(nodes) => 0 <= edge.0 < nodes and 0 <= edge.1 < nodes and edge.0 != edge.1
    :two_sided(left, right) => 0 <= edge.0 < left and 0 <= edge.1 < right
  }
}

spec fn is_same_edge(shape: Shape, a: Edge, b: Edge) -> Bool {
  a == b or (shape is :undirected(_) and a == (b.1, b.0))
}

spec fn is_among(shape: Shape, edge: Edge, edges: [Edge]) -> Bool {
  any other in edges { is_same_edge(shape, edge, other) }
}

spec fn is_second_mention(shape: Shape, edge: Edge, edges: [Edge]) -> Bool {
  any at, other in edges { other == edge and is_among(shape, edge, edges[..at]) }
}

spec fn are_distinct(shape: Shape, edges: [Edge]) -> Bool {
  every j in 0..edges.size {
    every i in 0..j { not is_same_edge(shape, edges[i], edges[j]) }
  }
}

spec fn is_stored_form(shape: Shape, edge: Edge, edges: [Edge]) -> Bool {
  any other in edges { edge == shape.stored_form(other) }
}

pub spec fn have_same_ends(some_edges: [Edge], others: [Edge]) -> Bool {
  every node: Int {
    starting_at(some_edges, node) == starting_at(others, node)
      and ending_at(some_edges, node) == ending_at(others, node)
  }
}

// The lists are for this kind of graph, and have a degree for each node.
pub spec fn describes(shape: Shape, degrees: Degrees) -> Bool {
  match degrees {
    :undirected(list) => shape is :undirected(nodes) and list.size == nodes
    :directed(a, b) => shape is :directed(nodes) and a.size == nodes and b.size == nodes
    :two_sided(a, b) => shape is :two_sided(left, right) and a.size == left and b.size == right
  }
}

pub spec fn has_degrees(edges: [Edge], degrees: Degrees) -> Bool {
  match degrees {
    :undirected(list) => every node, degree in list {
      degree == starting_at(edges, node) + ending_at(edges, node)
    }
    :directed(firsts, seconds) | :two_sided(firsts, seconds) => {
      (every node, degree in firsts { degree == starting_at(edges, node) })
        and every node, degree in seconds { degree == ending_at(edges, node) }
    }
  }
}

// The nodes can't be split into two groups that have no edge between them.
pub spec fn Graph.is_connected(self) -> Bool {
  @shape is :undirected(nodes) and every group: List<Int> {
    if @is_cut_off(group) { has_all_or_none(group, nodes) }
  }
}

pub spec fn Graph.is_cut_off(self, group: [Int]) -> Bool {
  every edge: Edge {
    if @has(edge) { not crosses(edge, group) }
  }
}

pub spec fn crosses(edge: Edge, group: [Int]) -> Bool { group.has(edge.0) != group.has(edge.1) }

pub spec fn has_all_or_none(group: [Int], nodes: Int) -> Bool {
  every node in 0..nodes { group.has(node) == group.has(0) }
}

pub spec fn Graph.edge_list(self) -> List<Edge> {
  claim result.all_distinct(edge => edge) and has_degrees(result, @degrees)
  claim every edge in result { is_possible_edge(@shape, edge) }

  @movable.keys() + @frozen.keys()
}

// No edge is frozen, no pair is forbidden, and the graph needn't stay connected.
pub spec fn Graph.is_free(self) -> Bool {
  @frozen.is_empty() and @forbidden.is_empty() and not @is_kept_connected()
}

// The same edges are frozen, and the others are the same and in the same order, so that a shuffle
// would pick the same ones.
pub spec fn has_same_edges(a: Graph, b: Graph) -> Bool {
  identical(a.movable, b.movable) and identical(a.frozen, b.frozen)
}

pub spec fn starting_at(edges: [Edge], node: Int) -> Int { edges.count(edge => edge.0 == node) }

pub spec fn ending_at(edges: [Edge], node: Int) -> Int { edges.count(edge => edge.1 == node) }
