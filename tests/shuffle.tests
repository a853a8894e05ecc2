import degrees { Degrees, Edge, Graph, Shape, build }
import random
import runtime
import sim
import tasks
import ./graph_helpers { diagonal, friends, star, with_forbidden, with_frozen }
import ./model

fn shuffled(take graph: Graph, attempts: Size, seed: Int) -> List<Edge> {
  var rng = random.new(seed)
  _ = graph.shuffle(attempts, n => rng.below(n))
  graph.edges()
}

test "a shuffled graph is simple, and has the same degrees" (seed: Int) {
  var rng = random.new(seed)
  nodes = rng.below(25)
  for shape in [Shape.undirected(nodes), :directed(nodes), :two_sided(nodes, rng.below(25))] {
    before = model.random_edges(shape, edit rng)
    after = shuffled(Graph.from_edges(shape, before), 300, seed)
    expect model.is_simple(shape, after)
    expect model.degrees_of(shape, after) == model.degrees_of(shape, before)
  }
}

test "the caller's numbers decide the result" {
  graph = build(:undirected(List.filled(20, 3)))
  expect shuffled(graph, 100, 1) == shuffled(graph, 100, 1)
  expect shuffled(graph, 100, 1) != shuffled(graph, 100, 2)
}

// Returns the swaps made, the numbers asked for and the edges, after 1,000 attempts from seed 1.
fn recorded_shuffle(take graph: Graph) -> Text {
  asked = numbers_asked_for(graph, 1_000)
  var rng = random.new(1)
  made = graph.shuffle(1_000, n => rng.below(n))
  "{made} {asked} {graph.edges()}"
}

fn shuffled_ring(shape: Shape, frozen: [Edge]) -> Text {
  recorded_shuffle(with_frozen(Graph.from_edges(shape, diagonal(6, 1)), frozen))
}

// People publish their seeds, so a new feature mustn't change what these give.
test shuffled_ring {
  :undirected(6), []         => "360 4000 [(0, 2), (0, 4), (1, 3), (1, 5), (2, 3), (4, 5)]"
  :undirected(6), [(0, 1)]   => "236 7038 [(0, 1), (0, 4), (1, 2), (2, 3), (3, 5), (4, 5)]"
  :directed(6), []           => "541 2000 [(0, 5), (1, 3), (2, 1), (3, 4), (4, 2), (5, 0)]"
  :directed(6), [(0, 1)]     => "405 4643 [(0, 1), (1, 0), (2, 5), (3, 2), (4, 3), (5, 4)]"
  :two_sided(6, 6), []       => "817 2000 [(0, 4), (1, 0), (2, 2), (3, 3), (4, 1), (5, 5)]"
  :two_sided(6, 6), [(0, 1)] => "601 4643 [(0, 1), (1, 5), (2, 0), (3, 2), (4, 3), (5, 4)]"
}

fn shuffled_ring_with_forbidden_pair(shape: Shape, is_kept_connected: Bool) -> Text {
  var graph = with_forbidden(Graph.from_edges(shape, diagonal(6, 1)), [(0, 3)])
  if is_kept_connected { graph.keep_connected() }
  recorded_shuffle(graph)
}

test shuffled_ring_with_forbidden_pair {
  :undirected(6), false   => "208 7057 [(0, 4), (0, 5), (1, 2), (1, 3), (2, 5), (3, 4)]"
  :undirected(6), true    => "149 7057 [(0, 4), (0, 5), (1, 3), (1, 5), (2, 3), (2, 4)]"
  :directed(6), false     => "397 4733 [(0, 5), (1, 0), (2, 4), (3, 1), (4, 2), (5, 3)]"
  :two_sided(6, 6), false => "598 4733 [(0, 2), (1, 4), (2, 5), (3, 1), (4, 0), (5, 3)]"
}

test "the count is of the attempts that changed the graph" {
  var rng = random.new(1), graph = build(:directed([2, 2, 1, 1, 1], [1, 1, 1, 2, 2]))
  for _ in 0..200 {
    before = graph.edges()
    made = graph.shuffle(1, n => rng.below(n))
    expect made == Int(graph.edges() != before)
  }
}

// Stopping early, or skipping attempts, would favor some graphs even if each attempt is fair.
test "a shuffle makes every attempt, and counts those that changed the graph" (seed: Int) {
  var rng = random.new(seed)
  nodes = rng.between(3, 7)
  attempts = rng.below(3_000)
  for shape in [Shape.undirected(nodes), :directed(nodes), :two_sided(nodes, 3)] {
    edges = model.random_edges(shape, edit rng)
    share = rng.float()
    var graph = with_frozen(Graph.from_edges(shape, edges), edges.filter(_ => rng.chance(share)))
    if shape is :undirected(_) and model.is_connected(nodes, edges) { graph.keep_connected() }

    var stepped = copy graph, same_rng = copy rng, changes = 0
    for _ in 0..attempts {
      before = stepped.edges()
      _ = stepped.shuffle(1, n => same_rng.below(n))
      changes += Int(stepped.edges() != before)
    }

    expect graph.shuffle(attempts, n => rng.below(n)) == changes
    expect graph.edges() == stepped.edges() and rng.float() == same_rng.float()
  }
}

fn numbers_asked_for(take graph: Graph, attempts: Size) -> Int {
  var rng = random.new(1), asked = 0
  _ = graph.shuffle(attempts, n => {
    asked += 1
    rng.below(n)
  })

  asked
}

// Trying again after a rejection would favor the graphs that allow the most swaps.
test "a shuffle of a star, whose swaps are all rejected, tries none again" {
  expect numbers_asked_for(star(30), 10) == 40
}

test "a shuffle tries no rejected swap again, in a large graph of any kind" {
  // Swaps in these make self-loops and repeated edges, and in the ring they also disconnect it.
  nodes = each(30, 300)
  var ring = Graph.from_edges(:undirected(nodes), diagonal(nodes, 1))
  ring.keep_connected()
  edges = List.filled_by(10, n => n + 1).flat_map(shift => diagonal(nodes, shift))

  // An attempt picks two edges, and a way round for each if they're undirected.
  expect numbers_asked_for(ring, 1_000) == 4_000
  expect numbers_asked_for(Graph.from_edges(:undirected(nodes), edges), 1_000) == 4_000
  expect numbers_asked_for(Graph.from_edges(:directed(nodes), edges), 1_000) == 2_000
  expect numbers_asked_for(Graph.from_edges(:two_sided(nodes, nodes), edges), 1_000) == 2_000
}

test "a shuffle tries no rejected swap again, short or long, with a frozen edge or forbidden pair" {
  count = each(30, 300)
  spokes = List.filled_by(count, n => (0, n + 1))
  var graph = each(
    with_frozen(Graph.from_edges(:directed(count + 1), spokes), spokes[..1]),
    with_forbidden(Graph.from_edges(:two_sided(count, count), diagonal(count, 0)), [(5, 6)]),
  )

  // These choose a short swap and its two edges, or a long swap, its length, its three edges and
  // how to deal their ends. Either would repeat an edge of the first graph, or link the second's
  // forbidden pair.
  var left: List<Int> = each([1, 5, 6].reversed(), [0, 1, 5, 6, 7, 0, 1].reversed())
  expect graph.shuffle(1, _ => left.pop() else fail OutOfNumbers {}) == 0
  expect left.is_empty()
}

test "a pair that's allowed again leaves no trace in a shuffle" {
  var untouched = friends()
  untouched.unfreeze((0, 5))
  var graph = with_forbidden(untouched, [(0, 11)])
  graph.allow((0, 11))
  expect shuffled(graph, 1_000, 7) == shuffled(untouched, 1_000, 7)
  expect numbers_asked_for(graph, 1_000) == numbers_asked_for(untouched, 1_000)
}

test "a graph that's the only one with its degrees is left as it is" {
  graph = build(:undirected(each([], [0, 0], [1, 1], [3, 1, 1, 1], [3, 3, 3, 3])))
  expect shuffled(graph, 100, 1) == graph.edges()
}

data OutOfNumbers {}

test "a source of numbers may fail, and the swaps before that stay made" {
  var graph = Graph.from_edges(:two_sided(2, 2), [(0, 0), (1, 1)]), numbers: List<Int> = [0, 0, 1]
  expect graph.shuffle(5, _ => numbers.pop() else fail OutOfNumbers {}) fails OutOfNumbers {}
  expect graph.edges() == [(0, 1), (1, 0)]
}

test "a failure is passed on, wherever a number is asked for" {
  // These are enough numbers for several short and long swaps.
  var left = each(0..80), rng = random.new(1)
  edges = List.filled_by(5, n => (n, n + 5))
  var graph = with_frozen(Graph.from_edges(:undirected(10), edges), edges[..1])
  expect graph.shuffle(100, n => {
    left -= 1
    if left == -1 { fail OutOfNumbers {} }
    rng.below(n)
  }) fails OutOfNumbers {}
}

test "a shuffle of fewer than two movable edges asks for no numbers" {
  edges: List<Edge> = [(0, 1), (2, 3), (4, 5)]
  shape = each(Shape.undirected(6), :directed(6), :two_sided(6, 6))
  movable = each(0, 1)
  frozen = edges[movable..each(movable, 3)]
  var graph = with_frozen(Graph.from_edges(shape, edges[..movable] + frozen), frozen)
  expect graph.shuffle(10, _ => fail OutOfNumbers {}) == 0
}

// Shuffles with good numbers, apart from the one at `bad_at`, which is just out of range.
fn shuffle_with_bad_number(take graph: Graph, bad_at: Int, is_negative: Bool) {
  var rng = random.new(1), asked = 0
  _ = graph.shuffle(100, n => {
    asked += 1
    if asked != bad_at { rng.below(n) } else if is_negative { -1 } else { n }
  })
}

test "a number that's out of range panics, wherever it's asked for" {
  // These are enough numbers for several short and long swaps.
  bad_at = each(1..=80)
  is_negative = each(false, true)
  edges = List.filled_by(5, n => (n, n + 5))
  graph = with_frozen(Graph.from_edges(:undirected(10), edges), edges[..1])
  sim.allow_panics(1)
  expect tasks.isolated(
    () => shuffle_with_bad_number(graph, bad_at, is_negative)
  ) fails tasks.StopReport { reason: :panic, .. }

  // It's the package's own panic, and not an index that's out of range.
  expect runtime.last_stop() is some(stop) and stop.kind == "Panic"
}

test "a source of numbers may use a port" {
  var graph = build(:undirected(List.filled(20, 3)))
  expect graph.shuffle(100, n => Random.below(n)) > 0
}
