// Builds, shuffles and compares large graphs of each kind, checks the results and prints the times.

import degrees { Degrees, Graph }
import random

fn timed<T, E>(label: Str, work: fn() -> T fails E) -> T fails E {
  start = Clock.monotonic()
  answer = work()
  Console.print("{label}: {(Clock.monotonic() - start).ms()} ms")
  answer
}

// Most of these degrees are small, and a few are in the thousands.
fn heavy_tailed(nodes: Size, edit rng: random.Rng) -> List<Int> {
  var list =
    List.filled_by(nodes, _ => (1.0 / (1.0 - rng.float()).pow(0.6)).to_int_clamped(1, 3_000))
  list[0] += list.sum() % 2
  list
}

fn shuffle_and_check(name: Str, take graph: Graph, attempts: Size, edit rng: random.Rng) {
  label = "{name}, {graph.edge_count()} edges, {attempts} attempts"
  made = timed(label, () => graph.shuffle(attempts, n => rng.below(n)))
  if made == 0 { panic("no swap was made") }

  // Making it again from its edges counts the degrees, and refuses loops and repeats.
  var again = Graph.from_edges(graph.shape, graph.edges())
  if again.degrees != graph.degrees { panic("a degree changed") }
  if graph.is_kept_connected() { again.keep_connected() }
}

// The statistics cost next to nothing, so this times the comparison itself.
fn compare_and_check(graph: Graph, samples: Int, attempts: Size, statistics: Size) {
  var rng = random.new(2), calls = 0
  names = List.filled_by(statistics, n => "statistic {n}")
  label = "compare {graph.edge_count()} edges, {samples} x {attempts} attempts, {statistics} names"
  report = timed(label, () => {
    graph.compare(samples, attempts, n => rng.below(n), names, sample => {
      calls += 1
      List.filled_by(statistics, n => F64(Int(sample.has((0, n + 1)))))
    })
  })

  if calls != samples + 1 or report.swaps_made == 0 { panic("the chain is wrong") }
  if "{report}".lines().size != 1 + statistics + report.warnings.size { panic("a line is missing") }
}

// Left node i is linked to the five right nodes from i on, and forbidden from the next 500.
fn forbid_a_million(edit rng: random.Rng) {
  nodes = 2_000
  edges = List.filled_by(5 * nodes, n => (n / 5, (n / 5 + n % 5) % nodes))
  var graph = Graph.from_edges(:two_sided(nodes, nodes), edges)

  start = Clock.monotonic()
  for left in 0..nodes {
    for shift in 5..505 { graph.forbid((left, (left + shift) % nodes)) }
  }

  made = graph.shuffle(1_000_000, n => rng.below(n))
  elapsed = Clock.monotonic() - start
  Console.print("1000000 forbidden pairs and attempts, {made} swaps: {elapsed.ms()} ms")
  if elapsed >= 10s { panic("it took 10 seconds or more") }
  if made <= 100_000 { panic("too few swaps were made") }

  again = Graph.from_edges(graph.shape, graph.edges())
  if again.degrees != :two_sided(List.filled(nodes, 5), List.filled(nodes, 5)) {
    panic("a degree changed")
  }

  if graph.edges().any(((left, right)) => 5 <= (right - left).floor_mod(nodes) < 505) {
    panic("a forbidden pair was linked")
  }

  compare_and_check(graph, 1_000, 1_000, 1)
}

// A caller's own graph may have just the limit on each side, and a built one may have more.
fn reach_the_limit_on_nodes() {
  limit = 100_000_000
  own_edges = timed("own graph of {limit} nodes a side", () => {
    Graph.from_edges(:two_sided(limit, limit), [(0, 1), (2, limit - 1)]).edges()
  })

  if own_edges != [(0, 1), (2, limit - 1)] { panic("an edge changed") }

  built_edges = timed("build {limit + 1} nodes on one side", () => {
    degrees.build(:two_sided([1], List.filled_by(limit + 1, node => Int(node == limit)))).edges()
  })

  if built_edges != [(0, limit)] { panic("the edge is wrong") }
}

fn main() {
  var rng = random.new(1)
  first = heavy_tailed(1_000_000, edit rng)
  var second = copy first
  rng.shuffle(edit second)
  requests = [
    Degrees.undirected(first),
    :directed(first, second),
    :two_sided(first, second),
    :undirected(List.filled(2_000, 1_000)),
  ]

  for request in requests {
    graph = timed("build {request.name}", () => degrees.build(request))
    compare_and_check(graph, 1_000, 2_000, 1)
    shuffle_and_check(request.name, graph, 2_000_000, edit rng)
  }

  small = degrees.build(:undirected(List.filled(20, 3)))
  compare_and_check(small, 2_000_000, 1, 2)
  compare_and_check(small, 9, 100, 100_000)

  // A ring is the worst case for staying connected, since each check has to go right round it.
  connected = [
    ("connected", List.filled(100_000, 6)),
    ("connected with hubs", heavy_tailed(100_000, edit rng).map(degree => degree + 1)),
    ("connected ring", List.filled(10_000, 2)),
  ]

  for (name, list) in connected {
    graph = timed("build {name}", () => degrees.build_connected(list))
    compare_and_check(graph, 1_000, 30, 1)
    shuffle_and_check(name, graph, 30_000, edit rng)
  }

  forbid_a_million(edit rng)
  reach_the_limit_on_nodes()
}
