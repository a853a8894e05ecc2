// A graph without self-loops or repeated edges, whose degrees never change.

part compare, forbid, freeze, keep_connected, shuffle, swap, proofs/network

import ./connectivity { Network, cut_off_by_links, is_cut_off, joining }
import ./proofs/counting { fit_in_ints }
import ./report { Comparison, quoted }
import ./request { Degrees }

// The two nodes that an edge joins: (from, to) in a directed graph, and (left, right) in a
// two-sided one. An undirected edge may be given either way round, and is returned with the lower
// number first.
pub type Edge = (Int, Int)

// A kind of graph, and how many nodes it has.
pub type Shape =
  | undirected(nodes: NodeCount)
  | directed(nodes: NodeCount)
  | two_sided(left: NodeCount, right: NodeCount)

// This is wider than a Size, so that a count that comes from a 64-bit id is refused without a
// panic.
pub type NodeCount = Int where it >= 0

// A graph takes memory for every node, so this limits a caller's own, or each side of one.
const max_nodes = 100_000_000

pub type BadEdge = unknown_node(Edge) | self_loop(Edge) | repeated(Edge) | too_many_nodes(Int)

BadEdge is Shown {
  fn text(self) -> Text {
    match self {
      :unknown_node(edge) => "edge {edge} names a node that the graph doesn't have"
      :self_loop(edge) => "edge {edge} links a node to itself"
      :repeated(edge) => "edge {edge} is given twice"
      :too_many_nodes(count) => {
        "{count.with_commas()} nodes are more than the limit of {max_nodes.with_commas()}, "
          + "so number the nodes from 0 without gaps"
      }
    }
  }
}

pub type Graph {
  pub readonly shape: Shape,
  pub readonly degrees: Degrees,
  // Each edge is in one of these.
  movable: Set<Edge>,
  frozen: Set<Edge> = Set(),
  // The same edges again, if the graph has to stay connected.
  network: Network? = none,
  // Pairs that may never be edges.
  forbidden: Set<Edge> = Set(),
}
  claim every edge in @movable { is_possible_edge(@shape, edge) and not @frozen.has(edge) }
  claim every edge in @frozen { is_possible_edge(@shape, edge) }
  claim every pair in @forbidden {
    is_possible_edge(@shape, pair) and not @movable.has(pair) and not @frozen.has(pair)
  }
  claim describes(@shape, @degrees)
  claim has_degrees(@movable.keys() + @frozen.keys(), @degrees)
  // The neighbor lists hold exactly the graph's edges, once at each end.
  claim if @network is some(network) {
    @shape is :undirected(nodes) and network.node_count() == nodes
  }
  claim if @network is some(network) {
    every pair: Edge {
      network.links(pair)
        == Int(@movable.has(@shape.stored_form(pair)) or @frozen.has(@shape.stored_form(pair)))
    }
  }
  claim if @network is some(network) { network.is_connected() }
  claim every method { @degrees == old @degrees and @shape == old @shape }
  claim every method except [keep_connected] {
    @is_kept_connected() == (old self).is_kept_connected()
  }
  claim every method except [freeze, unfreeze] { identical(@frozen, old @frozen) }
  claim every method except [forbid, allow] { identical(@forbidden, old @forbidden) }

// Makes a graph from the caller's own edges. At first, none is frozen and no pair is forbidden.
pub fn Graph.from_edges(shape: Shape, edges: [Edge]) -> Graph fails BadEdge {
  claim succeeds
    == (count_over_limit(shape) is none
      and are_distinct(shape, edges)
      and every edge in edges { is_possible_edge(shape, shape.stored_form(edge)) })
  claim if succeeds {
    result.shape == shape and every edge: Edge { result.has(edge) == is_among(shape, edge, edges) }
  }

  claim if succeeds { result.is_free() }
  claim if fails bad { is_true_fault(bad, shape, edges) }
  claim if count_over_limit(shape) is not none {
    fails :too_many_nodes(_) and of_any_size never called
  }

  (first_count, second_count) = shape.node_counts()
  if first_count > max_nodes { fail :too_many_nodes(first_count) }
  if second_count > max_nodes { fail :too_many_nodes(second_count) }
  of_any_size(shape, edges)
}

// The same with no limit, for building from a list of degrees, which already has an item for each
// node.
pub fn of_any_size(shape: Shape, edges: [Edge]) -> Graph fails BadEdge {
  var movable = Set<Edge>()
  movable.reserve(edges.size)
  for done, edge in edges {
    invariant are_distinct(shape, edges[..done])
    invariant every other: Edge {
      movable.has(other) == is_stored_form(shape, other, edges[..done])
    }

    if not shape.has_nodes(edge) { fail :unknown_node(edge) }
    if shape.is_loop(edge) { fail :self_loop(edge) }
    if not movable.add(shape.stored_form(edge)) { fail :repeated(edge) }
  }

  Graph { shape, degrees: count_degrees(shape, movable.keys()), movable }
}

// Returns the edges in ascending order, so that equal graphs give equal lists.
pub fn Graph.edges(self) -> List<Edge> {
  claim has_degrees(result, @degrees)
  claim every edge in result { is_possible_edge(@shape, edge) }
  claim every i in 1..result.size { result[i - 1] < result[i] }
  claim every edge: Edge {
    result.has(edge) == (is_possible_edge(@shape, edge) and @has(edge))
  }

  var edges = @movable.keys() + @frozen.keys()
  edges.sort()
  edges
}

pub fn Graph.edge_count(self) -> Int { @movable.size + @frozen.size }

pub fn Graph.has(self, edge: Edge) -> Bool {
  @movable.has(@shape.stored_form(edge)) or @is_frozen(edge)
}

// How many nodes an edge's first end can name, and its second.
fn Shape.node_counts(self) -> (NodeCount, NodeCount) {
  match self {
    :undirected(nodes) | :directed(nodes) => (nodes, nodes)
    :two_sided(left, right) => (left, right)
  }
}

fn Shape.has_nodes(self, edge: Edge) -> Bool {
  match self {
    :undirected(nodes) | :directed(nodes) => 0 <= edge.0 < nodes and 0 <= edge.1 < nodes
    :two_sided(left, right) => 0 <= edge.0 < left and 0 <= edge.1 < right
  }
}

fn Shape.is_loop(self, edge: Edge) -> Bool { edge.0 == edge.1 and self is not :two_sided(_, _) }

fn Shape.stored_form(self, edge: Edge) -> Edge {
  if self is :undirected(_) and edge.0 > edge.1 { (edge.1, edge.0) } else { edge }
}

fn count_degrees(shape: Shape, edges: [Edge]) -> Degrees {
  proved require every edge in edges { is_possible_edge(shape, edge) }
  claim describes(shape, result) and has_degrees(edges, result)

  (first_count, second_count) = shape.node_counts()
  var firsts = List.filled(first_count, 0), seconds = List.filled(second_count, 0)
  for done, edge in edges {
    invariant every node, degree in firsts { degree == starting_at(edges[..done], node) }
    invariant every node, degree in seconds { degree == ending_at(edges[..done], node) }

    firsts[edge.0] += 1
    seconds[edge.1] += 1
  }

  match shape {
    :undirected(nodes) => :undirected(List.filled_by(nodes, node => firsts[node] + seconds[node]))
    :directed(_) => :directed(firsts, seconds)
    :two_sided(_, _) => :two_sided(firsts, seconds)
  }
}

// The claims above are written in these terms.

// The edge joins two different nodes of the graph. An undirected one has the lower number first, so
// that it can't be repeated the other way round.
pub spec fn is_possible_edge(shape: Shape, edge: Edge) -> Bool {
  match shape {
    :undirected(nodes) => 0 <= edge.0 < edge.1 < nodes
    :directed(nodes) => 0 <= edge.0 < nodes and 0 <= edge.1 < nodes and edge.0 != edge.1
    :two_sided(left, right) => 0 <= edge.0 < left and 0 <= edge.1 < right
  }
}

spec fn is_true_fault(bad: BadEdge, shape: Shape, edges: [Edge]) -> Bool {
  match bad {
    :unknown_node(edge) => edges.has(edge) and not shape.has_nodes(edge)
    :self_loop(edge) => edges.has(edge) and edge.0 == edge.1 and shape is not :two_sided(_, _)
    :repeated(edge) => is_second_mention(shape, edge, edges)
    :too_many_nodes(count) => count_over_limit(shape) == count
  }
}

spec fn count_over_limit(shape: Shape) -> Int? {
  match shape {
    :undirected(nodes) | :directed(nodes) if nodes > 100_000_000 => nodes
    :two_sided(left, _) if left > 100_000_000 => left
    :two_sided(_, right) if right > 100_000_000 => right
    else => none
  }
}

// The lists are for this kind of graph, and have a degree for each node.
pub spec fn describes(shape: Shape, degrees: Degrees) -> Bool {
  match degrees {
    :undirected(list) => shape is :undirected(nodes) and list.size == nodes
    :directed(a, b) => shape is :directed(nodes) and a.size == nodes and b.size == nodes
    :two_sided(a, b) => shape is :two_sided(left, right) and a.size == left and b.size == right
  }
}

pub spec fn has_degrees(edges: [Edge], degrees: Degrees) -> Bool {
  match degrees {
    :undirected(list) => every node, degree in list {
      degree == starting_at(edges, node) + ending_at(edges, node)
    }
    :directed(firsts, seconds) | :two_sided(firsts, seconds) => {
      (every node, degree in firsts { degree == starting_at(edges, node) })
        and every node, degree in seconds { degree == ending_at(edges, node) }
    }
  }
}

// The nodes can't be split into two groups that have no edge between them.
pub spec fn Graph.is_connected(self) -> Bool {
  @shape is :undirected(nodes) and every group: List<Int> {
    if @is_cut_off(group) { has_all_or_none(group, nodes) }
  }
}

pub spec fn Graph.is_cut_off(self, group: [Int]) -> Bool {
  every edge: Edge {
    if @has(edge) { not crosses(edge, group) }
  }
}

pub spec fn crosses(edge: Edge, group: [Int]) -> Bool { group.has(edge.0) != group.has(edge.1) }

pub spec fn has_all_or_none(group: [Int], nodes: Int) -> Bool {
  every node in 0..nodes { group.has(node) == group.has(0) }
}

pub spec fn Graph.edge_list(self) -> List<Edge> {
  claim result.all_distinct(edge => edge) and has_degrees(result, @degrees)
  claim every edge in result { is_possible_edge(@shape, edge) }

  @movable.keys() + @frozen.keys()
}

// No edge is frozen, no pair is forbidden, and the graph needn't stay connected.
pub spec fn Graph.is_free(self) -> Bool {
  @frozen.is_empty() and @forbidden.is_empty() and not @is_kept_connected()
}

// The same edges are frozen, and the others are the same and in the same order, so that a shuffle
// would pick the same ones.
pub spec fn has_same_edges(a: Graph, b: Graph) -> Bool {
  identical(a.movable, b.movable) and identical(a.frozen, b.frozen)
}

pub spec fn starting_at(edges: [Edge], node: Int) -> Int { edges.count(edge => edge.0 == node) }

pub spec fn ending_at(edges: [Edge], node: Int) -> Int { edges.count(edge => edge.1 == node) }
