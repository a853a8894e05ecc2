// Works out the exact odds of one attempt, by giving it every possible run of random numbers. This
// finds a bias that's far too small to show in samples.

import degrees { Edge, Graph, Shape }
import ./graph_helpers { avoiding, diagonal, rewired_graphs, with_fixed }
import ./model
import ./runs { Run }

// The chance of each graph after one attempt.
type Odds = Map<List<Edge>, F64>

fn odds_from(start: Graph) -> Odds {
  var odds = Odds(), run = Run.new()
  loop {
    var graph = copy start
    _ = graph.shuffle(1, n => run.below(n))
    odds.get_or_insert(graph.edges(), 0.0) += run.chance()
    if not run.advance() { return odds }
  }
}

// Every graph is equally likely in the long run if each change is as likely as its undoing, each
// graph can be reached, and an attempt may stay put.
fn expect_no_bias(graphs: [Graph]) {
  odds_by_graph = Map.of(graphs, graph => (graph.edges(), odds_from(graph)))
  for from, odds in odds_by_graph {
    expect odds.has(from)
    for to, chance in odds {
      expect odds_by_graph.has(to) and odds_by_graph[to].has(from)

      // This allows only for rounding.
      expect (odds_by_graph[to][from] - chance).abs() < 1e-9 * chance
    }
  }

  var reached = Set.of([graphs[0].edges()])
  for _ in graphs {
    for edges in reached.keys() { reached.extend(odds_by_graph[edges].keys()) }
  }

  expect reached.size == graphs.size
}

// Those of the graphs that are connected, each of which is then kept so.
fn kept_connected(graphs: [Graph]) -> List<Graph> {
  var kept = graphs.filter(graph => {
    graph.shape is :undirected(nodes) and model.is_connected(nodes, graph.edges())
  })

  for edit graph in kept { graph.keep_connected() }
  kept
}

test "swaps of two edges and turns of triangles favor no small graph" {
  shape = each(Shape.undirected(5), :directed(4), :two_sided(3, 3))
  for _, graphs in model.all_graphs(shape).group_by(edges => model.degrees_of(shape, edges)) {
    expect_no_bias(graphs.map(edges => Graph.from_edges(shape, edges)))
  }
}

test "short swaps favor no connected graph" {
  edges = [(0, 1), (1, 2), (2, 3), (3, 4), (4, 5)] + each([], [(0, 5)], [(0, 2)])
  expect_no_bias(kept_connected(rewired_graphs(:undirected(6), edges)))
}

// Every way to rewire the movable edges, with the fixed pairs either frozen edges or forbidden.
fn rewired_past(shape: Shape, movable: [Edge], fixed: [Edge], is_frozen: Bool) -> List<Graph> {
  if is_frozen {
    rewired_graphs(shape, movable, fixed)
  } else {
    avoiding(rewired_graphs(shape, movable), fixed)
  }
}

const matching: List<Edge> = [(0, 1), (2, 3), (4, 5)]

// In each of these, some graphs allow more long swaps than others.
test "long swaps favor no graph, past frozen edges or forbidden pairs" {
  (shape, movable, fixed) = each<(Shape, List<Edge>, List<Edge>)>(
    (:undirected(6), matching, [(0, 2), (0, 3), (1, 4)]),
    (:directed(4), diagonal(4, 1), [(0, 2)]),
    (:two_sided(3, 4), [(0, 0), (0, 1), (1, 2), (2, 3)], [(1, 0), (2, 1)]),
  )

  graphs = rewired_past(shape, movable, fixed, is_frozen: each(true, false))
  expect graphs.size > 2
  expect_no_bias(graphs)
}

test "long swaps favor no connected graph" {
  (frozen, forbidden) = each<(List<Edge>, List<Edge>)>(
    ([(0, 2), (0, 3), (1, 4)], []),
    ([(1, 2), (3, 4)], []),
    ([(1, 2), (3, 4)], [(0, 3)]),
  )

  graphs = avoiding(kept_connected(rewired_graphs(:undirected(6), matching, frozen)), forbidden)
  expect graphs.size > 2
  expect_no_bias(graphs)
}

test "a long swap gets past frozen edges or forbidden pairs that block every short one" {
  // Only the ring 0-1-2-3-4-5-0 is left free, and a graph has every second edge of it. So the swap
  // has to turn some undirected edges round.
  off_ring = model.possible_edges(:undirected(6)).filter(((a, b)) => b - a != 1 and b - a != 5)
  (shape, movable, fixed) = each<(Shape, List<Edge>, List<Edge>)>(
    (:undirected(6), matching, off_ring),
    (:directed(4), [(0, 1), (1, 2), (2, 3)], [(0, 3)]),
    (:two_sided(4, 4), diagonal(4, 0), diagonal(4, 2) + diagonal(4, 3)),
  )

  graphs = rewired_past(shape, movable, fixed, is_frozen: each(true, false))
  expect graphs.size == 2
  expect_no_bias(graphs)
}

// An attempt has too many runs to try them all in the tests below, so they give it these numbers.
fn expect_one_swap(edit graph: Graph, numbers: [Int]) {
  var left = numbers.reversed()
  made = graph.shuffle(1, limit => {
    number = left.pop() else panic("it asked for too many numbers")
    expect number < limit
    number
  })

  expect made == 1 and left.is_empty()
}

// The graph has no other way to change than to move every edge of `before` at once.
test "a long swap can move any number of edges, past frozen edges or forbidden pairs" {
  count = each(3..=40)
  is_frozen = each(true, false)
  (shape, is_kept_connected) = each(
    (Shape.two_sided(count, count), false),
    (Shape.directed(2 * count), false),
    (Shape.undirected(2 * count), false),
    (Shape.undirected(2 * count), true),
  )

  offset = if shape is :two_sided(_, _) { 0 } else { count }
  before = diagonal(count, 0).map(((a, b)) => (a, b + offset))
  after = diagonal(count, 1).map(((a, b)) => (a, b + offset))

  // With no frozen edges to connect the graph, a path through its first half does.
  has_path = is_kept_connected and not is_frozen
  path = List.filled_by(if has_path { count - 1 } else { 0 }, n => (n, n + 1))
  free = before + after + path
  fixed = model.possible_edges(shape).filter(pair => not free.has(pair))
  staying = if is_frozen { fixed } else { path }
  var graph = with_fixed(Graph.from_edges(shape, before + staying), fixed)
  if is_kept_connected { graph.keep_connected() }

  expect_one_swap(edit graph, numbers_to_rotate(shape, count, has_more_edges: has_path))
  expect graph.edges() == (after + staying).sorted()
}

// The numbers that give each of the first `count` movable edges the second end of the next.
fn numbers_to_rotate(shape: Shape, count: Int, has_more_edges: Bool) -> List<Int> {
  // Zeros choose a long swap and lengthen it, until there's a 1 or it has every movable edge.
  choose_length = List.filled(count - 2, 0) + List.filled(Int(has_more_edges), 1)
  pick_each_edge = List.filled_by(count, n => n).flat_map(n => numbers_to_pick(shape, n))
  trade_with_previous = List.filled_by(count - 1, n => n)
  choose_length + pick_each_edge + trade_with_previous
}

// The numbers that pick the movable edge at this position, with its ends as they're listed.
fn numbers_to_pick(shape: Shape, position: Int) -> List<Int> {
  if shape is :undirected(_) { [position, 0] } else { [position] }
}

test "a short swap can pick any edge of a large graph" {
  shape = each(Shape.undirected(2_000), :directed(2_000), :two_sided(2_000, 2_000))
  edges = List.filled_by(1_000, n => (n, n + 1_000))
  start = Graph.from_edges(shape, edges)
  for at, (a, b) in edges {
    other = edges.size - 1 - at
    (c, d) = edges[other]
    var graph = copy start
    expect_one_swap(edit graph, numbers_to_pick(shape, at) + numbers_to_pick(shape, other))
    expect graph.has((a, d)) and graph.has((c, b))
  }
}

test "any triangle of a large graph can be turned round" {
  edges = List.filled_by(900, n => (n, n - n % 3 + (n + 1) % 3))
  start = Graph.from_edges(:directed(900), edges)
  for (a, b) in edges {
    // The edge that leaves a node is at that node's position.
    var graph = copy start
    expect_one_swap(edit graph, [a, b])
    expect graph.has((b, a)) and not graph.has((a, b))
  }
}
