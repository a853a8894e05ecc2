// A graph without self-loops or repeated edges, whose degrees never change. This file has what it
// holds and the rules that it always keeps. Each job on it has a part of its own.

part compare
part forbid
part freeze
part from_edges
part keep_connected
part shape
part shuffle
part swap
part terms
part proofs/adjacency

import ./connectivity { Adjacency, cut_off_by_links, is_cut_off, joining }
import ./proofs/counting { fit_in_ints }
import ./report { BadComparison, Comparison, statistics_of, warnings_for }
import ./request { Degrees }

pub type Graph {
  pub readonly shape: Shape,
  pub readonly degrees: Degrees,
  // Each edge is in one of these.
  movable: Set<Edge>,
  frozen: Set<Edge> = Set(),
  // The same edges again, if the graph has to stay connected.
  adjacency: Adjacency? = none,
  // Pairs that may never be edges.
  forbidden: Set<Edge> = Set(),
}
  claim every edge in @movable { is_possible_edge(@shape, edge) and not @frozen.has(edge) }
  claim every edge in @frozen { is_possible_edge(@shape, edge) }
  claim every pair in @forbidden {
    is_possible_edge(@shape, pair) and not @movable.has(pair) and not @frozen.has(pair)
  }
  claim describes(@shape, @degrees)
  claim has_degrees(@movable.keys() + @frozen.keys(), @degrees)
  // The neighbor lists hold exactly the graph's edges, once at each end.
  claim if @adjacency is some(adjacency) {
    @shape is :undirected(nodes) and adjacency.node_count() == nodes
  }
  claim if @adjacency is some(adjacency) {
    every pair: Edge {
      adjacency.links(pair)
        == Int(@movable.has(@shape.stored_form(pair)) or @frozen.has(@shape.stored_form(pair)))
    }
  }
  claim if @adjacency is some(adjacency) { adjacency.is_connected() }
  claim every method { @degrees == old @degrees and @shape == old @shape }
  claim every method except [keep_connected] {
    @is_kept_connected() == (old self).is_kept_connected()
  }
  claim every method except [freeze, unfreeze] { identical(@frozen, old @frozen) }
  claim every method except [forbid, allow] { identical(@forbidden, old @forbidden) }

// Returns the edges in ascending order, so that equal graphs give equal lists.
pub fn Graph.edges(self) -> List<Edge> {
  claim has_degrees(result, @degrees)
  claim every edge in result { is_possible_edge(@shape, edge) }
  claim every i in 1..result.size { result[i - 1] < result[i] }
  claim every edge: Edge {
    result.has(edge) == (is_possible_edge(@shape, edge) and @has(edge))
  }

  var edges = @movable.keys() + @frozen.keys()
  edges.sort()
  edges
}

pub fn Graph.edge_count(self) -> Int { @movable.size + @frozen.size }

pub fn Graph.has(self, edge: Edge) -> Bool {
  @movable.has(@shape.stored_form(edge)) or @is_frozen(edge)
}
