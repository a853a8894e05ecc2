import degrees { BadPair, Edge, Graph, Shape, build, build_connected }
import random
import ./graph_helpers { with_forbidden }
import ./model

test "an undirected pair can't be linked either way round, until it's allowed" {
  var graph = Graph.from_edges(:undirected(4), [(0, 1), (2, 3)])
  graph.forbid((3, 0))
  expect graph.is_forbidden((0, 3)) and graph.is_forbidden((3, 0))
  expect not graph.is_forbidden((0, 2))
  expect graph.swap((0, 1), (2, 3)) fails :forbidden((0, 3))
  expect graph.edges() == [(0, 1), (2, 3)]

  graph.swap((0, 1), (3, 2))
  expect graph.edges() == [(0, 2), (1, 3)]
  expect graph.swap((0, 2), (1, 3)) fails :forbidden((0, 3))
  expect graph.swap((2, 0), (3, 1)) fails :forbidden((3, 0))

  graph.allow((0, 3))
  graph.swap((0, 2), (1, 3))
  expect graph.edges() == [(0, 3), (1, 2)]
}

test "forbidding a directed pair says nothing of its opposite, or of another copy" {
  var graph = Graph.from_edges(:directed(4), [(0, 1), (2, 3)])
  graph.forbid((1, 0))
  graph.forbid((3, 0))
  expect not graph.is_forbidden((0, 3))

  var other = copy graph
  graph.swap((0, 1), (2, 3))
  expect graph.edges() == [(0, 3), (2, 1)]

  other.forbid((2, 1))
  expect other.swap((0, 1), (2, 3)) fails :forbidden((2, 1))
  expect other.is_forbidden((3, 0)) and not graph.is_forbidden((2, 1))
}

test "only an unlinked pair of the graph's nodes can be forbidden, and any can be allowed" {
  var graph = Graph.from_edges(:two_sided(2, 3), [(0, 1), (1, 0)])
  if each(false, true) { graph.freeze((0, 1)) }
  expect graph.forbid((0, 1)) fails :linked((0, 1))

  unknown = each((2, 0), (0, 3), (-1, 0))
  expect graph.forbid(unknown) fails :unknown_node(named) and named == unknown
  expect not graph.is_forbidden((0, 1)) and not graph.is_forbidden(unknown)

  graph.forbid((0, 2))
  graph.forbid((1, 1))
  graph.forbid((1, 1))
  expect graph.is_forbidden((1, 1))
  graph.allow((1, 1))
  expect not graph.is_forbidden((1, 1))

  graph.allow((0, 1))
  graph.allow((9, 9))
  expect not graph.is_forbidden((0, 1)) and not graph.is_forbidden((9, 9))
  expect graph.is_forbidden((0, 2)) and graph.edges() == [(0, 1), (1, 0)]
}

fn forbid_beside_edge(shape: Shape, pair: Edge) -> Text {
  var graph = Graph.from_edges(shape, [(0, 1)])
  graph.forbid(pair) catch bad { return "{bad}" }
  "forbidden"
}

test forbid_beside_edge {
  :undirected(2), (1, 1)   => "pair (1, 1) would link a node to itself, which no edge can"
  :directed(2), (1, 1)     => "pair (1, 1) would link a node to itself, which no edge can"
  :two_sided(2, 2), (1, 1) => "forbidden"
  :undirected(2), (1, 0)   => "pair (1, 0) can't be forbidden, since it's an edge of the graph"
  :directed(2), (1, 0)     => "forbidden"
  :undirected(2), (2, 0)   => "pair (2, 0) names a node that the graph doesn't have"
  :undirected(2), (2, 2)   => "pair (2, 2) names a node that the graph doesn't have"
}

test "a new graph has no pair forbidden" {
  old_graph = with_forbidden(Graph.from_edges(:undirected(3), [(0, 1), (1, 2)]), [(0, 2)])
  graph = each(
    Graph.from_edges(old_graph.shape, old_graph.edges()),
    build(old_graph.degrees),
    build_connected([1, 2, 1]),
  )

  expect not model.pairs(3, 3).any(pair => graph.is_forbidden(pair))
}

test "a run of changes agrees with a plain list of forbidden pairs" (seed: Int) {
  var rng = random.new(seed)
  for shape in [Shape.undirected(6), :directed(5), :two_sided(4, 6)] {
    possible = model.possible_edges(shape)
    edges = rng.sample(possible, 7)
    var graph = Graph.from_edges(shape, edges), forbidden = List<Edge>()
    frozen = edges[..rng.below(2)]
    for edge in frozen { graph.freeze(edge) }
    if shape is :undirected(_) and model.is_connected(6, edges) { graph.keep_connected() }

    for _ in 0..60 {
      var expected = graph.edges()
      pair = (rng.below(8) - 1, rng.below(8) - 1)
      listed = model.as_listed(shape, pair)
      if rng.chance(0.5) {
        can_forbid = possible.has(listed) and not expected.has(listed)
        expect (graph.forbid(pair) succeeds) == can_forbid
        if can_forbid { forbidden.push(listed) }
      } else {
        graph.allow(pair)
        forbidden.retain(other => other != listed)
      }

      [first, (c, d)] = rng.sample(expected, 2) else panic("there are seven edges")
      second = if shape is :undirected(_) and rng.chance(0.5) { (d, c) } else { (c, d) }
      if model.swapped(shape, expected, first, second) is some(after)
          and not after.any(edge => forbidden.has(edge))
          and frozen.all(edge => after.has(edge))
          and (not graph.is_kept_connected() or model.is_connected(6, after)) {
        expected = after
      }

      graph.swap(first, second) catch _ {}
      expect graph.edges() == expected

      _ = graph.shuffle(3, n => rng.below(n))
      expect not graph.edges().any(edge => forbidden.has(edge))
      for other in model.pairs(7, 7) {
        expect graph.is_forbidden(other) == forbidden.has(model.as_listed(shape, other))
      }
    }
  }
}

test "a triangle isn't turned round onto a forbidden pair" {
  triangle: List<Edge> = [(0, 1), (1, 2), (2, 0)]
  var graph = Graph.from_edges(:directed(3), triangle), rng = random.new(1)
  graph.forbid(each((1, 0), (2, 1), (0, 2)))
  expect graph.shuffle(1_000, n => rng.below(n)) == 0 and graph.edges() == triangle
}
