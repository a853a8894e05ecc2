// Tests that a report warns when its numbers could mislead, and the order of its warnings.

import degrees { Comparison, Graph, Statistic, Warning }
import random
import ./graph_helpers { count_triangles, diagonal, friends, star, with_fixed }
import ./model
import ./report_helpers { has_no_spread, p_values, report_of, report_with_warnings }

fn sentences(report: Comparison) -> List<Text> { report.warnings.map(warning => "{warning}") }

test "a star is the only graph with its degrees, so no swap is made" {
  var rng = random.new(1)
  report = star(30).compare(9, 10, n => rng.below(n), ["edges"], graph => [F64(graph.edge_count())])
  expect report.swaps_made == 0 and report.swaps_attempted == 90 and report.warnings == [:no_swaps]
  edges = report.statistics[0]
  expect edges.mean == 30.0 and p_values(edges) == [1.0; 4] and has_no_spread(edges)
}

test "one swap is enough to lift the warning of no swaps" {
  // After the place, these pick one edge twice, apart from a first attempt that may pick both.
  (second_edge, warning) = each((0, Warning.no_swaps), (1, Warning.never_changed("one")))
  var asked = 0
  graph = Graph.from_edges(:two_sided(2, 2), [(0, 0), (1, 1)])
  report = graph.compare(
    99,
    1,
    _ => {
      asked += 1
      if asked == 3 { second_edge } else { 0 }
    },
    ["one"],
    _ => [1.0],
  )

  expect report.swaps_made == second_edge and report.warnings == [warning]
}

test "shuffles of one attempt are too short for the friends" {
  var rng = random.new(2027)
  report =
    friends().compare(999, 1, n => rng.below(n), ["triangles"], graph => [count_triangles(graph)])
  expect report.statistics[0].correlation is some(correlation) and correlation > 0.8
  expect report.warnings == [:correlated("triangles")]
}

// An observed value, and samples of 1 and -1 in an even number of runs, whose mean is 0. Their
// correlation is (samples + 1 - 2 * runs) / samples.
fn in_runs(samples: Int, runs: Int) -> List<F64> {
  singles = List.filled_by(runs - 2, at => if at % 2 == 0 { 1.0 } else { -1.0 })
  rest = (samples - singles.size) / 2
  [0.0] + singles + List.filled(rest, 1.0) + List.filled(rest, -1.0)
}

test "a correlation is warned of only if it's above both 0.1 and 3/√N" {
  // The limits are 0.3, 0.1 and 0.75.
  (samples, runs_above, runs_below) = each((100, 34, 36), (10_000, 4_500, 4_502), (16, 2, 4))
  above = in_runs(samples, runs_above)
  report = report_of(
    ["z", "below", "a", "alternating"],
    [above, in_runs(samples, runs_below), above, in_runs(samples, samples)],
  )

  expect report.warnings == [:correlated("z"), :correlated("a")]
}

test "a correlation that's just at the limit isn't warned of" {
  // For 36 samples the limit is 0.5.
  report = report_of(["x"], [[0.0, 1.0, 1.0] + List.filled(32, 0.0) + [-1.0, -1.0]])
  expect report.statistics[0].correlation == 0.5 and report.warnings.is_empty()
}

// Each side has ten groups of three nodes, and then one of 300. A small group has just two forms,
// since its other pairs are forbidden or frozen, and only a swap of three edges changes it.
fn small_groups(is_frozen: Bool) -> Graph {
  fixed = model.pairs(330, 330)
    .filter(((a, b)) => { min(a, b) < 30 and (a / 3 != b / 3 or b % 3 == (a + 2) % 3) })

  large = [0, 1, 2].flat_map(shift => diagonal(300, shift)).map(((a, b)) => (a + 30, b + 30))
  var edges = diagonal(30, 0) + large
  if is_frozen { edges.extend(fixed) }
  with_fixed(Graph.from_edges(:two_sided(330, 330), edges), fixed)
}

test "a statistic that the shuffles were too short to change is warned of" {
  graph = small_groups(is_frozen: each(false, true))
  var rng = random.new(2027)
  report = graph.compare(99, 9_300, n => rng.below(n), ["matches"], sample => {
    [F64(diagonal(30, 0).count(edge => sample.has(edge)))]
  })

  matches = report.statistics[0]
  expect 0.76 < F64(report.swaps_made) / F64(report.swaps_attempted) < 0.78
  expect matches.sampled == List.filled(99, 30.0) and p_values(matches) == [1.0; 4]
  expect sentences(report) == [
    `The statistic "matches" never changed, so either the conditions fix it or the shuffles were `
      + "too short to change it.",
  ]
}

test "a statistic that the degrees fix is warned of, and one that varies beside it isn't" {
  var rng = random.new(2027)
  report = friends().compare(999, 420, n => rng.below(n), ["triangles", "edges"], graph => {
    [count_triangles(graph), F64(graph.edge_count())]
  })

  expect sentences(report) is [only] and only.starts_with(`The statistic "edges" never changed`)
}

// Each node adds up to 1 over its edges, so only rounding keeps this sum from being 3,600.
test "rounding that looks like a strong pattern is warned of" {
  set_time_limit(120s)
  list = List.filled_by(3_600, node => 1 + node % 9)
  names: List<Text> = ["sum", "excess", "rounded"]
  var rng = random.new(2027)
  report = degrees.build(:undirected(list)).compare(99, 90_000, n => rng.below(n), names, graph => {
    var sum = 0.0
    for (a, b) in graph.edges() { sum += 1.0 / F64(list[a]) + 1.0 / F64(list[b]) }
    [sum, sum - 3_600.0, ((sum - 3_600.0) * 1e6).round() / 1e6]
  })

  expect report.statistics[1].upper_p == 0.01
  expect report.warnings
    == [:never_changed("sum"), :maybe_rounding("excess"), :never_changed("rounded")]
  expect sentences(report)[1]
    == `The differences in "excess" are so small that they may be only rounding.`
}

fn warnings_of(observed: F64, sampled: [F64]) -> List<Warning> {
  report_of(["x"], [[observed] + sampled], attempts: 30).warnings
}

test warnings_of {
  0.0, [0.0, 0.0, 0.0, 1e-8]               => [:maybe_rounding("x")]
  0.0, [0.0, 0.0, 0.0, 2e-8]               => []
  0.0, [0.0, 0.0, -1e-8, 1e-8]             => []
  1.0, [1.0, 1.0, 1.0, 1.0 + 5e-10]        => [:maybe_rounding("x")]
  1e3, [1e3, 1e3, 1e3, 1e3 + 5e-10]        => [:never_changed("x")]
  12.0, [0.0, 0.0, 0.0, 0.0]               => []
  1.0, [1e-10, 2e-10, 3e-10, 4e-10]        => []
  1e-10, [0.0, 0.0, 0.0, 0.0]              => [:maybe_rounding("x")]
  0.0, [0.0, -0.0, 0.0, -0.0]              => [:never_changed("x")]
  F64.max_value(), [0.0, -F64.max_value()] => []
}

test "samples can all tie with the observed value, and be correlated too" {
  sampled = List.filled(50, 1.0 - 0.9e-12) + List.filled(50, 1.0 + 0.9e-12)
  expect warnings_of(1.0, sampled) == [:correlated("x"), :never_changed("x")]
}

test "warnings follow the names, and that of no swaps stands for a statistic that never changed" {
  (attempts, first) = each((30, Warning.never_changed("z")), (0, Warning.no_swaps))
  expect report_with_warnings(["z", "m", "a"], attempts).warnings
    == [first, :correlated("m"), :maybe_rounding("m"), :correlated("a")]
}

// The warnings that README.md calls for, in its order.
fn plain_warnings(report: Comparison) -> List<Warning> {
  var warnings = List<Warning>()
  if report.swaps_made == 0 { warnings.push(:no_swaps) }
  for statistic in report.statistics {
    Statistic { name, observed, sampled, correlation, .. } = statistic
    differing = sampled.count(value => {
      (value - observed).abs() > 1e-12 * max(value.abs(), observed.abs())
    })

    if correlation is some(r) and r > 0.1 and r > 3.0 / F64(sampled.size).sqrt() {
      warnings.push(:correlated(name))
    }

    if report.swaps_made > 0 and differing == 0 { warnings.push(:never_changed(name)) }

    values = [observed] + sampled
    if differing > 0 and values.all(a => values.all(b => a - b <= 1e-8)) {
      warnings.push(:maybe_rounding(name))
    }
  }

  warnings
}

// Values that change never, seldom or often, by steps on either side of a tie and of rounding.
fn drawn_values(count: Size, edit rng: random.Rng) -> List<F64> {
  base = one_of([0.0, 1e-9, 1.0, -1_000.0, 1e6, -1e300], edit rng)
  step = one_of([1e-300, 7e-13, 7e-10, 5e-9, 7e-9, 2e-8, 1.0, 8e307], edit rng)
  chance = one_of([0.0, 0.05, 1.0], edit rng)
  var value = base
  List.filled_by(count, _ => {
    if rng.chance(chance) { value = base + step * F64(rng.below(3) - 1) }
    value
  })
}

fn one_of(choices: [F64], edit rng: random.Rng) -> F64 { choices[rng.below(choices.size)] }

test "a report has just the warnings that its values call for, in order" (seed: Int) {
  var rng = random.new(seed)
  places = rng.between(3, 60)
  names = List.filled_by(20, n => "{20 - n}")
  values = names.map(_ => drawn_values(places, edit rng))
  for attempts in [0, 1, 30] {
    report = report_of(names, values, attempts)
    expect report.warnings == plain_warnings(report)
  }
}
