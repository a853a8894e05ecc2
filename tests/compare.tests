// Tests how a comparison makes and measures its samples, and how it fails.

import degrees { BadComparison, Edge, Graph, Shape, Statistic }
import random
import runtime
import sim
import tasks
import ./graph_helpers { count_triangles, friends, star, with_forbidden, with_frozen }
import ./model

test "the network is measured first, then each sample, which meets its conditions" {
  network = friends()
  var rng = random.new(2027), seen = List<List<Edge>>()
  report = network.compare(999, 420, n => rng.below(n), ["triangles"], graph => {
    seen.push(graph.edges())
    [count_triangles(graph)]
  })

  expect seen.size == 1_000 and seen[0] == network.edges()
  for edges in seen {
    expect model.is_connected(12, edges) and edges.has((0, 5))
    expect model.degrees_of(network.shape, edges) == network.degrees
  }

  expect report.statistics[0].observed == 12.0 and report.swaps_attempted == 419_580
}

test "forbidden pairs stay forbidden and unlinked in every sample, beside the other conditions" {
  unlinked = model.pairs(4, 4).map(((a, b)) => (a, b + 8)).filter(pair => pair != (1, 8))
  network = with_forbidden(friends(), unlinked)
  var rng = random.new(2027), calls = 0
  report = network.compare(999, 420, n => rng.below(n), ["triangles"], graph => {
    calls += 1
    edges = graph.edges()
    expect model.is_connected(12, edges) and edges.has((0, 5))
    expect model.degrees_of(network.shape, edges) == network.degrees
    expect unlinked.all(pair => graph.is_forbidden(pair) and not edges.has(pair))
    [count_triangles(graph)]
  })

  expect unlinked.size == 15 and calls == 1_000 and report.swaps_made > 0
}

// Compares two groups of two plants and two pollinators, on the links within the first group.
fn compare_pollinators(forbidden: [Edge]) -> Statistic {
  edges = model.pairs(4, 4).filter(((a, b)) => a / 2 == b / 2)
  network = with_forbidden(Graph.from_edges(:two_sided(4, 4), edges), forbidden)
  var rng = random.new(2027)
  report = network.compare(999, 200, n => rng.below(n), ["links"], graph => {
    expect not forbidden.any(pair => graph.has(pair))
    [F64(graph.edges().count(((a, b)) => a < 2 and b < 2))]
  })

  report.statistics[0]
}

test "a pattern is less surprising once the pairs that can't be linked are forbidden" {
  free = compare_pollinators([])
  expect free.observed == 4.0 and 1.9 <= free.mean <= 2.1

  limited = compare_pollinators([(0, 3), (3, 0)])
  expect limited.observed == 4.0 and 2.3 <= limited.mean <= 2.5
  expect 0.015 <= limited.upper_p <= 0.07
}

test "the same numbers give the same report, and the network shuffles as it did before" {
  var network = friends(), before = copy network
  reports = [1, 1, 2].map(seed => {
    var rng = random.new(seed)
    network.compare(999, 420, n => rng.below(n), ["triangles"], graph => [count_triangles(graph)])
  })

  expect reports[0] == reports[1] and reports[0] != reports[2]

  var rng = random.new(3), same_rng = random.new(3)
  expect network.shuffle(420, n => rng.below(n)) == before.shuffle(420, n => same_rng.below(n))
  expect network.edges() == before.edges()
}

// Two numbers that between them tell most small graphs apart.
fn fingerprint(graph: Graph) -> List<F64> {
  edges = graph.edges()
  [F64(edges.sum(((a, b)) => a * b)), F64(edges.sum(((a, b)) => (a * a + 1) * b * b * b)) / 8.0]
}

test "the samples are a chain of shuffles, with the given graph at its place" (seed: Int) {
  var rng = random.new(seed)
  nodes = rng.below(9)
  samples = rng.between(2, 12)
  attempts = rng.below(20)
  for shape in [Shape.undirected(nodes), :directed(nodes), :two_sided(nodes, 4)] {
    edges = model.random_edges(shape, edit rng)
    var given = with_frozen(Graph.from_edges(shape, edges), edges.filter(_ => rng.chance(0.1)))
    if shape is :undirected(_) and model.is_connected(nodes, edges) { given.keep_connected() }

    var same_rng = copy rng, chain: List<Graph> = [given], swaps_made = 0
    place = same_rng.below(samples + 1)
    for done in 0..samples {
      var next = copy chain[if done < place { 0 } else { chain.size - 1 }]
      swaps_made += next.shuffle(attempts, n => same_rng.below(n))
      chain.insert(if done < place { 0 } else { chain.size }, next)
    }

    report = given.compare(samples, attempts, n => rng.below(n), ["b", "a"], fingerprint)
    expect report.place == place and rng.float() == same_rng.float()
    expect report.swaps_made == swaps_made and report.swaps_attempted == samples * attempts
    expect report.statistics.map(statistic => statistic.name) == ["b", "a"]
    for at, statistic in report.statistics {
      expect statistic.sampled[..place] + [statistic.observed] + statistic.sampled[place..]
        == chain.map(graph => fingerprint(graph)[at])
    }
  }
}

// Shuffling again until a swap is made would favor the graphs that allow the most swaps.
test "a long chain in which no swap is made has no extra shuffle" {
  var rng = random.new(1), asked = 0
  report = star(30)
    .compare(
      99,
      10,
      n => {
        asked += 1
        rng.below(n)
      },
      ["edges"],
      sample => [F64(sample.edge_count())],
    )

  // The place takes one number, and each attempt takes four.
  expect asked == 3_961
  expect report.swaps_made == 0 and report.swaps_attempted == 990
}

data CantDraw { asked: Int }
data CantMeasure { calls: Int }

test "a bad request is refused before anything is measured or drawn" {
  (samples, names, why) = each<(Int, List<Text>, BadComparison)>(
    (1, ["triangles"], :too_few_samples(1)),
    (0, ["triangles"], :too_few_samples(0)),
    (-5, [], :too_few_samples(-5)),
    (2, [], :no_names),
    (2, ["triangles", "triangles"], :repeated_name("triangles")),
    (2, ["a", "b", "c", "b", "a"], :repeated_name("b")),
  )

  var calls = 0, asked = 0
  network = friends()
  _ = network.compare(
    samples,
    10,
    _ => {
      asked += 1
      0
    },
    names,
    _ => {
      calls += 1
      [0.0]
    },
  ) catch bad {
    expect bad == why and calls == 0 and asked == 0
    expect network.edges() == friends().edges()
    return
  }

  expect false
}

// Compares two statistics over five samples, whose values are fine until this call of the measure.
fn compare_until(network: Graph, bad_call: Int, bad_values: [F64]) {
  var rng = random.new(1), calls = 0
  _ = network.compare(5, 100, n => rng.below(n), ["triangles", "clustering"], _ => {
    calls += 1
    expect calls <= bad_call
    if calls == bad_call { copy bad_values } else { [1.0, 0.5] }
  })
}

test "a measure has to return a finite number for each name, every time" {
  network = friends()
  call = each(1..=6)
  bad = each(F64.infinity(), -F64.infinity(), F64.nan())
  expect compare_until(network, call, [1.0]) fails :wrong_count(2, 1)
  expect compare_until(network, call, []) fails :wrong_count(2, 0)
  expect compare_until(network, call, [bad, 2.0, 3.0]) fails :wrong_count(2, 3)
  expect compare_until(network, call, [1.0, bad]) fails :not_finite("clustering")
  expect compare_until(network, call, [bad, bad]) fails :not_finite("triangles")
  expect network.edges() == friends().edges()
}

test "a failure of the measure is passed on, at any call" {
  network = friends()
  bad_call = each(1..=6)
  var rng = random.new(1), calls = 0
  expect network.compare(5, 100, n => rng.below(n), ["triangles"], graph => {
    calls += 1
    if calls == bad_call { fail CantMeasure { calls } }
    [count_triangles(graph)]
  }) fails CantMeasure { calls: failed_at } and failed_at == bad_call

  expect calls == bad_call and network.edges() == friends().edges()
}

test "a failure of the random numbers is passed on, wherever one is asked for" {
  // The place takes one number, and each of the five shuffles takes eight.
  bad_at = each(1..=41)
  graph = star(4)
  var rng = random.new(1), asked = 0
  expect graph.compare(
    5,
    2,
    n => {
      asked += 1
      if asked == bad_at { fail CantDraw { asked } }
      rng.below(n)
    },
    ["edges"],
    sample => [F64(sample.edge_count())],
  ) fails CantDraw { asked: failed_at } and failed_at == bad_at
  expect asked == bad_at
}

test "the measure and the random numbers may fail in different ways, after swaps were made" {
  network = friends()
  last_number = each(1_000, 1_000_000)
  var rng = random.new(1), asked = 0, calls = 0
  _ = network.compare(
    9,
    100,
    n => {
      asked += 1
      if asked > last_number { fail CantDraw { asked } }
      rng.below(n)
    },
    ["triangles"],
    graph => {
      calls += 1
      if calls == 5 { fail CantMeasure { calls } }
      [count_triangles(graph)]
    },
  ) catch problem {
    match problem {
      CantDraw(failure) => expect failure.asked == 1_001
      CantMeasure(failure) => expect failure.calls == 5 and last_number == 1_000_000
      BadComparison(_) => expect false
    }

    expect network.edges() == friends().edges()
    return
  }

  expect false
}

fn compare_at(place: Int) { _ = star(3).compare(4, 0, _ => place, ["one"], _ => [1.0]) }

test "a place that's out of range panics" {
  place = each(-1, 5)
  sim.allow_panics(1)
  expect tasks.isolated(() => compare_at(place)) fails tasks.StopReport { reason: :panic, .. }
  expect runtime.last_stop() is some(stop) and stop.kind == "Panic"
}

test "the measure and the random numbers may use ports" {
  report = friends().compare(2, 100, n => Random.below(n), ["noise"], _ => [F64(Random.below(9))])
  expect report.swaps_made > 0
}

fn message(bad: BadComparison) -> Text { "{bad}" }

test message {
  :too_few_samples(1)         => "a comparison needs at least 2 samples, but was given 1"
  :no_names                   => "a comparison needs the name of at least one statistic"
  :repeated_name("triangles") => `the statistic "triangles" is named twice`
  :wrong_count(2, 1)          => "the measure returned 1 number for 2 names"
  :wrong_count(1, 3)          => "the measure returned 3 numbers for 1 name"
  :not_finite("clustering")   => `the measure's value for "clustering" is infinite or not a number`
}
