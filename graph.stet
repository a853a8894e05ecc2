// A graph without self-loops or repeated edges, whose degrees never change.

part compare, forbid, freeze, from_edges, keep_connected, shape, shuffle, swap, proofs/network

import ./connectivity { Network, cut_off_by_links, is_cut_off, joining }
import ./proofs/counting { fit_in_ints }
import ./report { Comparison, quoted }
import ./request { Degrees }

pub type Graph {
  pub readonly shape: Shape,
  pub readonly degrees: Degrees,
  // Each edge is in one of these.
  movable: Set<Edge>,
  frozen: Set<Edge> = Set(),
  // The same edges again, if the graph has to stay connected.
  network: Network? = none,
  // Pairs that may never be edges.
  forbidden: Set<Edge> = Set(),
}
  claim every edge in @movable { is_possible_edge(@shape, edge) and not @frozen.has(edge) }
  claim every edge in @frozen { is_possible_edge(@shape, edge) }
  claim every pair in @forbidden {
    is_possible_edge(@shape, pair) and not @movable.has(pair) and not @frozen.has(pair)
  }
  claim describes(@shape, @degrees)
  claim has_degrees(@movable.keys() + @frozen.keys(), @degrees)
  // The neighbor lists hold exactly the graph's edges, once at each end.
  claim if @network is some(network) {
    @shape is :undirected(nodes) and network.node_count() == nodes
  }
  claim if @network is some(network) {
    every pair: Edge {
      network.links(pair)
        == Int(@movable.has(@shape.stored_form(pair)) or @frozen.has(@shape.stored_form(pair)))
    }
  }
  claim if @network is some(network) { network.is_connected() }
  claim every method { @degrees == old @degrees and @shape == old @shape }
  claim every method except [keep_connected] {
    @is_kept_connected() == (old self).is_kept_connected()
  }
  claim every method except [freeze, unfreeze] { identical(@frozen, old @frozen) }
  claim every method except [forbid, allow] { identical(@forbidden, old @forbidden) }

// Returns the edges in ascending order, so that equal graphs give equal lists.
pub fn Graph.edges(self) -> List<Edge> {
  claim has_degrees(result, @degrees)
  claim every edge in result { is_possible_edge(@shape, edge) }
  claim every i in 1..result.size { result[i - 1] < result[i] }
  claim every edge: Edge {
    result.has(edge) == (is_possible_edge(@shape, edge) and @has(edge))
  }

  var edges = @movable.keys() + @frozen.keys()
  edges.sort()
  edges
}

pub fn Graph.edge_count(self) -> Int { @movable.size + @frozen.size }

pub fn Graph.has(self, edge: Edge) -> Bool {
  @movable.has(@shape.stored_form(edge)) or @is_frozen(edge)
}

// The claims above are written in these terms.

// The edge joins two different nodes of the graph. An undirected one has the lower number first, so
// that it can't be repeated the other way round.
pub spec fn is_possible_edge(shape: Shape, edge: Edge) -> Bool {
  match shape {
    :undirected(nodes) => 0 <= edge.0 < edge.1 < nodes
    :directed(nodes) => 0 <= edge.0 < nodes and 0 <= edge.1 < nodes and edge.0 != edge.1
    :two_sided(left, right) => 0 <= edge.0 < left and 0 <= edge.1 < right
  }
}

// The lists are for this kind of graph, and have a degree for each node.
pub spec fn describes(shape: Shape, degrees: Degrees) -> Bool {
  match degrees {
    :undirected(list) => shape is :undirected(nodes) and list.size == nodes
    :directed(a, b) => shape is :directed(nodes) and a.size == nodes and b.size == nodes
    :two_sided(a, b) => shape is :two_sided(left, right) and a.size == left and b.size == right
  }
}

pub spec fn has_degrees(edges: [Edge], degrees: Degrees) -> Bool {
  match degrees {
    :undirected(list) => every node, degree in list {
      degree == starting_at(edges, node) + ending_at(edges, node)
    }
    :directed(firsts, seconds) | :two_sided(firsts, seconds) => {
      (every node, degree in firsts { degree == starting_at(edges, node) })
        and every node, degree in seconds { degree == ending_at(edges, node) }
    }
  }
}

// The nodes can't be split into two groups that have no edge between them.
pub spec fn Graph.is_connected(self) -> Bool {
  @shape is :undirected(nodes) and every group: List<Int> {
    if @is_cut_off(group) { has_all_or_none(group, nodes) }
  }
}

pub spec fn Graph.is_cut_off(self, group: [Int]) -> Bool {
  every edge: Edge {
    if @has(edge) { not crosses(edge, group) }
  }
}

pub spec fn crosses(edge: Edge, group: [Int]) -> Bool { group.has(edge.0) != group.has(edge.1) }

pub spec fn has_all_or_none(group: [Int], nodes: Int) -> Bool {
  every node in 0..nodes { group.has(node) == group.has(0) }
}

pub spec fn Graph.edge_list(self) -> List<Edge> {
  claim result.all_distinct(edge => edge) and has_degrees(result, @degrees)
  claim every edge in result { is_possible_edge(@shape, edge) }

  @movable.keys() + @frozen.keys()
}

// No edge is frozen, no pair is forbidden, and the graph needn't stay connected.
pub spec fn Graph.is_free(self) -> Bool {
  @frozen.is_empty() and @forbidden.is_empty() and not @is_kept_connected()
}

// The same edges are frozen, and the others are the same and in the same order, so that a shuffle
// would pick the same ones.
pub spec fn has_same_edges(a: Graph, b: Graph) -> Bool {
  identical(a.movable, b.movable) and identical(a.frozen, b.frozen)
}

pub spec fn starting_at(edges: [Edge], node: Int) -> Int { edges.count(edge => edge.0 == node) }

pub spec fn ending_at(edges: [Edge], node: Int) -> Int { edges.count(edge => edge.1 == node) }
