import degrees { Degrees, Edge, Graph, build_connected, check, check_connected }
import random
import ./graph_helpers { diagonal }
import ./model

test "a swap that would split a ring is rejected" {
  var graph = Graph.from_edges(:undirected(6), diagonal(6, 1))
  expect not graph.is_kept_connected()
  graph.keep_connected()
  before = graph.edges()
  expect graph.swap((0, 1), (3, 4)) fails :disconnects
  expect graph.edges() == before and graph.is_kept_connected()
  expect graph.swap((0, 1), (4, 3)) succeeds
}

test "only a connected, undirected graph can be kept connected" {
  var split = Graph.from_edges(:undirected(4), [(0, 1), (2, 3)])
  expect split.keep_connected() fails :no_path(0, 2)
  expect not split.is_kept_connected()

  var directed = Graph.from_edges(:directed(3), diagonal(3, 1))
  expect directed.keep_connected() fails :not_undirected
}

fn why_not_connected(take graph: Graph) -> Text {
  graph.keep_connected() catch why { return "{why}" }
  "connected"
}

expect why_not_connected(Graph.from_edges(:two_sided(1, 1), [(0, 0)]))
  == "only an undirected graph can be kept connected"

expect why_not_connected(Graph.from_edges(:undirected(3), [(0, 2)]))
  == "the graph isn't connected, since node 0 has no path to node 1"

test "every small graph that's connected can be kept so" {
  nodes = each(0..6)
  for edges in model.all_graphs(:undirected(nodes)) {
    var graph = Graph.from_edges(:undirected(nodes), edges)
    expect (graph.keep_connected() succeeds) == model.is_connected(nodes, edges)
  }
}

// A random tree with a few more edges, so that many swaps would disconnect it.
fn sparse_graph(nodes: Size, edit rng: random.Rng) -> Graph {
  var edges = Set.of(List.filled_by(nodes - 1, n => (rng.below(n + 1), n + 1)))
  edges.extend(rng.sample(model.possible_edges(:undirected(nodes)), rng.below(5)))
  var graph = Graph.from_edges(:undirected(nodes), edges.keys()) catch e { panic("{e}") }
  graph.keep_connected() catch e { panic("{e}") }
  graph
}

test "a run of swaps and shuffles rejects just the swaps that it should" (seed: Int) {
  var rng = random.new(seed)
  nodes = rng.between(4, 20)
  var graph = sparse_graph(nodes, edit rng)
  frozen = rng.sample(graph.edges(), rng.below(3))
  for edge in frozen { graph.freeze(edge) }

  for _ in 0..60 {
    before = graph.edges()
    [first, (c, d)] = rng.sample(before, 2) else panic("there are at least three edges")
    second = if rng.chance(0.5) { (c, d) } else { (d, c) }
    var expected = copy before
    if model.swapped(graph.shape, before, first, second) is some(after)
        and model.is_connected(nodes, after)
        and frozen.all(edge => after.has(edge)) {
      expected = after
    }

    graph.swap(first, second) catch _ {}
    expect graph.edges() == expected

    _ = graph.shuffle(3, n => rng.below(n))
    expect model.is_connected(nodes, graph.edges())
  }
}

fn message(list: [Int]) -> Text { check_connected(list).map(why => "{why}") else "possible" }

test message {
  []           => "possible"
  [0]          => "possible"
  [1, 1]       => "possible"
  [1, 0, 1]    => "node 1 has degree 0, so it can't be connected to the others"
  [1, 1, 1, 1] => "the degrees give 2 edges, but connecting the nodes takes at least 3"
  [1, 1, 1]    => "the degrees add up to 3, which is odd, but every edge has two ends"
}

fn expect_built_connected(list: [Int]) {
  graph = build_connected(list)
  expect graph.is_kept_connected() and model.is_connected(list.size, graph.edges())
  expect model.degrees_of(:undirected(list.size), graph.edges()) == :undirected(list)
}

test "a small list is built exactly when a connected graph fits it" {
  nodes = each(0..=6)
  graphs = model.all_graphs(:undirected(nodes)).filter(edges => model.is_connected(nodes, edges))
  possible = Set.of(graphs.map(edges => model.degrees_of(:undirected(nodes), edges)))
  for request in model.all_requests(:undirected(nodes)) {
    :undirected(list) = request else panic("the shape is undirected")
    violation = check_connected(list)
    expect (violation is none) == possible.has(request)
    match violation {
      none => expect_built_connected(list)
      some(:isolated(node)) => expect list[node] == 0
      some(:too_few_edges(edges, needed)) => {
        expect 2 * edges == list.sum() and edges < needed and needed == nodes - 1
      }
      else => expect violation == check(request)
    }
  }
}

expect build_connected([1, 1, 1, 1]) fails :too_few_edges(2, 3)

test "the degrees of a larger sparse graph are built connected" (seed: Int) {
  var rng = random.new(seed)
  graph = sparse_graph(rng.between(2, 60), edit rng)
  :undirected(list) = graph.degrees else panic("the graph is undirected")
  expect_built_connected(list)
}
