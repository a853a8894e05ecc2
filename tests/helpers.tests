// Makes the graphs that several files of tests use.

import degrees { Comparison, Edge, Graph, Shape, Statistic }
import random
import ./model

pub fn graphs_like(graph: Graph) -> List<List<Edge>> {
  model.all_graphs(graph.shape)
    .filter(edges => model.degrees_of(graph.shape, edges) == graph.degrees)
}

pub fn with_frozen(take graph: Graph, frozen: [Edge]) -> Graph {
  for edge in frozen {
    graph.freeze(edge) catch _ { panic("no edge {edge}") }
  }

  graph
}

pub fn with_forbidden(take graph: Graph, forbidden: [Edge]) -> Graph {
  for pair in forbidden {
    graph.forbid(pair) catch bad { panic("{bad}") }
  }

  graph
}

// Every graph that has these frozen edges, and the same degrees as these edges give.
pub fn all_like(shape: Shape, movable: [Edge], frozen: [Edge]) -> List<Graph> {
  graphs_like(Graph.from_edges(shape, movable + frozen))
    .filter(edges => frozen.all(edge => edges.has(edge)))
    .map(edges => with_frozen(Graph.from_edges(shape, edges), frozen))
}

// Those of the graphs that link none of these pairs, with the pairs forbidden.
pub fn avoiding(graphs: [Graph], forbidden: [Edge]) -> List<Graph> {
  graphs
    .filter(graph => not forbidden.any(pair => graph.has(pair)))
    .map(graph => with_forbidden(graph, forbidden))
}

// Links each node to the one that's `shift` further round. Unless the graph is two-sided, a shift
// of 1 makes a ring.
pub fn diagonal(nodes: Size, shift: Int) -> List<Edge> {
  List.filled_by(nodes, node => (node, (node + shift) % nodes))
}

// The demo's network: three circles of four friends, kept connected and with (0, 5) frozen.
pub fn friends() -> Graph {
  circles = model.possible_edges(:undirected(12)).filter(((a, b)) => a / 4 == b / 4)
  var graph = Graph.from_edges(:undirected(12), [(0, 5), (4, 9), (8, 1)] + circles)
  graph.keep_connected()
  with_frozen(graph, [(0, 5)])
}

// Counts the triangles of an undirected graph, each as a path from its lowest node to its highest.
pub fn count_triangles(graph: Graph) -> F64 {
  edges = graph.edges()
  F64(edges.sum(((a, b)) => edges.count(((from, c)) => from == b and graph.has((a, c)))))
}

pub fn star(leaves: Size) -> Graph {
  Graph.from_edges(:undirected(leaves + 1), List.filled_by(leaves, n => (0, n + 1)))
}

// Compares a graph by a measure that ignores it. Each list has one statistic's values in the order
// that they're measured, so the observed one is first. `place` is the first random number, and if
// it's 0 the samples stay in that order.
pub fn report_of(
  names: [Text],
  values: [List<F64>],
  attempts: Size = 4,
  place: Int = 0,
) -> Comparison {
  var rng = random.new(1), is_place_drawn = false, calls = 0
  graph = Graph.from_edges(:two_sided(2, 2), [(0, 0), (1, 1)])
  graph.compare(
    values[0].size - 1,
    attempts,
    n => if replace(edit is_place_drawn, true) { rng.below(n) } else { place },
    names,
    _ => {
      calls += 1
      values.map(list => list[calls - 1])
    },
  )
}

// Of these three statistics, the first never changes, the second creeps up and the third climbs.
pub fn report_with_warnings(names: [Text], attempts: Size = 30) -> Comparison {
  calls = List.filled_by(1_000, at => F64(at + 1))
  report_of(names, [calls.map(_ => 7.0), calls.map(k => k * 1e-12), calls], attempts)
}

pub fn statistic_of(observed: F64, sampled: [F64]) -> Statistic {
  report_of(["x"], [[observed] + sampled]).statistics[0]
}

pub fn p_values(statistic: Statistic) -> [F64; 4] {
  [statistic.upper_p, statistic.lower_p, statistic.two_sided_p, statistic.corrected_p]
}
