// Compares what shuffles give with a list of all the graphs that they should.

import degrees { Degrees, Edge, Graph, Shape, build }
import random
import ./graph_helpers {
  diagonal, edge_lists_with_degrees_of, with_fixed, with_forbidden, with_frozen,
}
import ./model

// Shuffles many copies of `start`, and applies a chi-squared test to the results.
fn expect_fair(start: Graph, attempts: Size, expected: [List<Edge>]) {
  per_graph = 100
  var rng = random.new(2027), counts = Map<List<Edge>, Int>()
  for _ in 0..per_graph * expected.size {
    var graph = copy start
    _ = graph.shuffle(attempts, n => rng.below(n))
    counts.increment(graph.edges())
  }

  expect counts.keys().sorted() == expected.sorted()

  // A fair shuffle is this far from the mean less than once in a hundred seeds.
  freedom = F64(expected.size - 1)
  chi_squared = F64(counts.values().sum(count => (count - per_graph).pow(2))) / F64(per_graph)
  expect chi_squared <= freedom + 4.0 * (2.0 * freedom).sqrt()
}

// Walks from `start` until it has seen as many graphs as expected.
fn expect_to_reach(take graph: Graph, expected: [List<Edge>]) {
  var rng = random.new(2027), seen = Set.of([graph.edges()])
  for attempt in 0..200_000 {
    if attempt >= 20 and seen.size >= expected.size { break }
    if graph.shuffle(1, n => rng.below(n)) == 1 { seen.add(graph.edges()) }
  }

  expect seen.keys().sorted() == expected.sorted()
}

// Those of the graphs that link the same ones of these pairs as `edges` does.
fn agreeing_on(pairs: [Edge], edges: [Edge], graphs: [List<Edge>]) -> List<List<Edge>> {
  graphs.filter(other => pairs.all(pair => other.has(pair) == edges.has(pair)))
}

test "each graph with the degrees comes up equally often" {
  start = build(
    each(
      Degrees.undirected([1, 1, 1, 1]),
      // Some of these graphs allow more swaps than others.
      :undirected([3, 2, 2, 2, 1]),
      :undirected([3, 3, 2, 2, 1, 1]),
      // Two edges that can always be swapped, and a triangle that no swap of two can turn.
      :directed([1, 1, 0, 0], [0, 0, 1, 1]),
      :directed([1, 1, 1], [1, 1, 1]),
      :directed([1, 1, 1, 1], [1, 1, 1, 1]),
      :directed([2, 2, 1, 1], [1, 2, 1, 2]),
      :two_sided([2, 1, 1], [2, 1, 1]),
    )
  )

  expect_fair(start, 200, edge_lists_with_degrees_of(start))
}

test "a shuffle can reach every small graph with the same degrees" {
  shape = each(Shape.undirected(5), :directed(4), :two_sided(3, 4))
  for _, graphs in model.all_graphs(shape).group_by(edges => model.degrees_of(shape, edges)) {
    expect_to_reach(Graph.from_edges(shape, graphs[0]), graphs)
  }
}

test "a shuffle gets past frozen edges or forbidden pairs that block every swap of two" {
  fixed = diagonal(3, 0)
  frozen = each(fixed, [])
  one = (frozen + diagonal(3, 1)).sorted()
  other = (frozen + diagonal(3, 2)).sorted()
  expect_fair(with_fixed(Graph.from_edges(:two_sided(3, 3), one), fixed), 500, [one, other])
}

test "a shuffle gets past frozen edges that block every swap of two or three" {
  frozen = diagonal(4, 2) + diagonal(4, 3)
  one = (frozen + diagonal(4, 0)).sorted()
  other = (frozen + diagonal(4, 1)).sorted()
  expect_to_reach(with_frozen(Graph.from_edges(:two_sided(4, 4), one), frozen), [one, other])
}

test "each graph with the frozen edges comes up equally often" {
  graph = build(
    each(
      Degrees.undirected([3, 3, 2, 2, 1, 1]),
      :directed([2, 2, 1, 1], [1, 2, 1, 2]),
      :two_sided([2, 2, 1], [2, 1, 1, 1]),
    )
  )

  frozen = graph.edges()[0]
  expect_fair(
    with_frozen(graph, [frozen]),
    200,
    edge_lists_with_degrees_of(graph).filter(edges => edges.has(frozen)),
  )
}

test "a shuffle can reach every small graph, past frozen edges and forbidden pairs" (seed: Int) {
  for (density, frozen_share, forbidden_share) in [(0.6, 0.4, 0.0), (0.4, 0.1, 0.4)] {
    var rng = random.new(seed)
    for shape in [Shape.undirected(5), :directed(4), :two_sided(3, 4)] {
      possible = model.possible_edges(shape)
      edges = possible.filter(_ => rng.chance(density))
      fixed = possible.filter(pair => {
        rng.chance(if edges.has(pair) { frozen_share } else { forbidden_share })
      })

      graph = with_fixed(Graph.from_edges(shape, edges), fixed)
      expect_to_reach(graph, agreeing_on(fixed, edges, edge_lists_with_degrees_of(graph)))
    }
  }
}

test "each connected graph comes up equally often" {
  var start = Graph.from_edges(
    :undirected(6),
    [(0, 1), (1, 2), (2, 3), (3, 4), (4, 5)] + each([], [(0, 5)], [(0, 2)]),
  )
  start.keep_connected()
  expect_fair(
    start,
    200,
    edge_lists_with_degrees_of(start).filter(edges => model.is_connected(6, edges)),
  )
}

test "a shuffle can reach every small connected graph, past frozen edges or forbidden pairs" {
  var rng = random.new(1)
  (is_frozen, share) = each((true, 0.0), (true, 0.4), (false, 0.3))
  possible = model.possible_edges(:undirected(6))
  connected = model.all_graphs(:undirected(6))
    .filter(edges => edges.size <= 7 and model.is_connected(6, edges))
  for _, graphs in connected.group_by(edges => model.degrees_of(:undirected(6), edges)) {
    fixed = possible.filter(pair => graphs[0].has(pair) == is_frozen and rng.chance(share))
    var graph = with_fixed(Graph.from_edges(:undirected(6), graphs[0]), fixed)
    graph.keep_connected()
    expect_to_reach(graph, agreeing_on(fixed, graphs[0], graphs))
  }
}

test "a shuffle gets past forbidden pairs in a graph that's kept connected" {
  one: List<Edge> = [(0, 4), (1, 2), (1, 4), (1, 5), (2, 3)]
  other: List<Edge> = [(0, 1), (1, 2), (1, 4), (2, 5), (3, 4)]
  forbidden: List<Edge> = [(0, 2), (0, 3), (1, 3), (2, 4), (4, 5)]
  var start = with_forbidden(Graph.from_edges(:undirected(6), one), forbidden)
  start.keep_connected()

  // No swap of two edges can be made.
  for first in model.pairs(6, 6) {
    for second in model.pairs(6, 6) { expect start.swap(first, second) fails }
  }

  expect_fair(start, 20_000, [one, other])
}
