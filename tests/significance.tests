// Tests the p-values on given numbers, and that they never overstate surprise.

import degrees { Comparison, Graph }
import math
import random
import ./graph_helpers { avoiding, rewired_graphs }
import ./model
import ./report_helpers { p_values, report_of, statistic_of }
import ./runs { Run }

test "the given graph counts as one of the chain, in both tails" {
  shift = each(0.0, 1e9)
  sampled = [1.0, 2.0, 3.0, 10.0].map(value => value + shift)
  expect p_values(statistic_of(10.0 + shift, sampled)) == [0.4, 1.0, 0.8, 0.8]
  expect p_values(statistic_of(shift, sampled)) == [1.0, 0.2, 0.4, 0.4]
  expect p_values(statistic_of(2.5 + shift, sampled)) == [0.6, 0.6, 1.0, 1.0]
  expect statistic_of(1.0, List.filled(99_999, 0.0)).upper_p == 0.00001
}

test "Holm's method corrects the two-sided p-values" {
  report = report_of(
    ["a", "b", "c", "d"],
    [
      [1.0, 2.0] + List.filled(98, 0.0),
      [1.0] + List.filled(99, 2.0),
      List.filled(100, 1.0),
      [1.0, 1.0] + List.filled(98, 2.0),
    ],
  )

  expect report.statistics.map(statistic => statistic.two_sided_p) == [0.04, 0.02, 1.0, 0.04]
  expect report.statistics.map(statistic => statistic.corrected_p) == [0.12, 0.08, 1.0, 0.12]
}

test "values that differ only by rounding count in both tails" {
  sum = 0.1 + 0.2
  expect sum != 0.3
  expect p_values(statistic_of(each(0.3, sum), [0.3, 0.3, sum, sum])) == [1.0; 4]
  expect p_values(statistic_of(0.0, [0.0, -0.0])) == [1.0; 4]
}

test "a tie is a difference of at most a trillionth, at any size" {
  size = each(1e-300, 1.0, 1e12, 1e300) * each(1.0, -1.0)
  near = size * each(1.0 + 0.99e-12, 1.0 - 0.99e-12)
  expect p_values(statistic_of(size, [near, near])) == [1.0; 4]
  expect p_values(statistic_of(size, [size * (1.0 + 1.01e-12), size * (1.0 - 1.01e-12), size]))
    == [0.75, 0.75, 1.0, 1.0]

  // These differ by exactly a trillionth of the larger.
  expect p_values(statistic_of(1e12, [1e12 - 1.0, 1e12 - 1.0])) == [1.0; 4]
  expect p_values(statistic_of(1e12 - 1.0, [1e12, 1e12])) == [1.0; 4]

  // Nothing ties with zero, or with its own opposite.
  expect statistic_of(0.0, [size, size, size]).two_sided_p == 0.5
  expect statistic_of(F64.max_value(), List.filled(3, -F64.max_value())).upper_p == 0.25
}

// Holm's test at this level: while the least p-value left is at most the level over the number
// left, it's called significant. Everything is a count of the chain's places.
fn passes_holm(counts: [Int], at: Int, level: Int) -> Bool {
  var left = counts.sorted()
  while left.first() is some(least) and least * left.size <= level {
    if least == counts[at] { return true }
    left.remove(0)
  }

  false
}

test "the p-values agree with plain counting, and with Holm's test at every level" (seed: Int) {
  var rng = random.new(seed)
  places = rng.between(3, 80)
  values = List.filled_by(rng.between(1, 6), _ => {
    [F64(rng.below(30) - 15)] + List.filled_by(places - 1, _ => (6.0 * rng.normal()).round())
  })

  uppers = values.map(list => list.count(value => value >= list[0]))
  lowers = values.map(list => list.count(value => value <= list[0]))
  both = List.filled_by(values.size, at => min(places, min(2 * uppers[at], 2 * lowers[at])))
  for at, statistic in report_of(List.filled_by(values.size, n => "{n}"), values).statistics {
    var level = 0
    while level < places and not passes_holm(both, at, level) { level += 1 }
    expect p_values(statistic).map(p => p)
      == [uppers[at], lowers[at], both[at], level].map(count => F64(count) / F64(places))
  }
}

data Outcome { report: Comparison, chance: F64 }

// Compares each of the graphs on which of them it is, with every possible run of random numbers.
fn all_outcomes(graphs: [Graph], samples: Int) -> List<Outcome> {
  edge_lists = graphs.map(graph => graph.edges())
  var outcomes = List<Outcome>()
  for graph in graphs {
    var run = Run.new()
    loop {
      report = graph.compare(samples, 1, n => run.below(n), ["which"], sample => {
        [F64(edge_lists.find(sample.edges()) else panic("a sample breaks a condition"))]
      })

      outcomes.push(Outcome { report, chance: run.chance() / F64(graphs.size) })
      if not run.advance() { break }
    }
  }

  outcomes
}

// The tolerances here allow only for rounding.
test "a fair draw's p-value is x or less with a chance of at most x" {
  set_time_limit(120s)
  (graphs, samples) = each(
    (rewired_graphs(:two_sided(2, 3), [(0, 0), (0, 1), (1, 2)]), 4),
    (rewired_graphs(:two_sided(3, 3), [(0, 0), (0, 1), (1, 0), (2, 2)]), 3),
    (rewired_graphs(:directed(3), [(0, 1), (1, 2), (2, 0)]), 4),
    (rewired_graphs(:directed(4), [(0, 1), (1, 2), (2, 3)], [(0, 3)]), 2),
    (rewired_graphs(:undirected(4), [(0, 1), (2, 3)]), 3),
    (avoiding(rewired_graphs(:two_sided(3, 3), [(0, 0), (1, 1), (2, 2)]), [(0, 1)]), 2),
  )

  outcomes = all_outcomes(graphs, samples)
  for kind in 0..4 {
    for count in 0..=samples + 1 {
      x = F64(count) / F64(samples + 1)
      chance = math.sum_of(outcomes, outcome => {
        if p_values(outcome.report.statistics[0])[kind] <= x { outcome.chance } else { 0.0 }
      })

      expect chance <= x + 1e-9
    }
  }

  // That holds for any statistic, since a chain gives no sign of which graph in it was given.
  var odds_by_chain = Map<List<u64>, List<F64>>()
  for Outcome { report, chance } in outcomes {
    var chain = copy report.statistics[0].sampled
    chain.insert(report.place, report.statistics[0].observed)
    key = chain.map(value => value.bits())
    odds_by_chain.get_or_insert(key, List.filled(samples + 1, 0.0))[report.place] += chance
  }

  expect odds_by_chain.size > graphs.size
  for _, odds in odds_by_chain {
    expect odds.all(chance => chance.is_near(odds[0], 1e-9 * chance))
  }
}

fn edges_in_first_half(graph: Graph) -> List<F64> {
  var count = 0
  for a in 0..20 {
    for b in 0..a { count += Int(graph.has((a, b))) }
  }

  [F64(count)]
}

test "random graphs aren't called significant too often, even with short shuffles" {
  set_time_limit(120s)
  possible = model.possible_edges(:undirected(40))
  var rng = random.new(2027), upper_ps = List<F64>(), places = Set<Int>()
  for _ in 0..4_000 {
    graph = Graph.from_edges(:undirected(40), possible.filter(_ => rng.chance(0.5)))
    report = graph.compare(99, 5, n => rng.below(n), ["edges"], edges_in_first_half)
    upper_ps.push(report.statistics[0].upper_p)
    places.add(report.place)
  }

  expect upper_ps.count(p => p <= 0.05) <= 200 and upper_ps.count(p => p <= 0.01) <= 40
  expect places.keys().sorted() == List.filled_by(100, n => n)
}
