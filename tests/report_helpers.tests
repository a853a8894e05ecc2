// Makes reports from given values, for several files of tests.

import degrees { Comparison, Graph, Statistic }
import random

// Compares a graph by a measure that ignores it. Each list has one statistic's values in the order
// that they're measured, so the observed one is first. `place` is the first random number, and if
// it's 0 the samples stay in that order.
pub fn report_of(
  names: [Text],
  values: [List<F64>],
  attempts: Size = 4,
  place: Int = 0,
) -> Comparison {
  var rng = random.new(1), is_place_drawn = false, calls = 0
  graph = Graph.from_edges(:two_sided(2, 2), [(0, 0), (1, 1)])
  graph.compare(
    values[0].size - 1,
    attempts,
    n => if replace(edit is_place_drawn, true) { rng.below(n) } else { place },
    names,
    _ => {
      calls += 1
      values.map(list => list[calls - 1])
    },
  )
}

// Of these three statistics, the first never changes, the second creeps up and the third climbs.
pub fn report_with_warnings(names: [Text], attempts: Size = 30) -> Comparison {
  calls = List.filled_by(1_000, at => F64(at + 1))
  report_of(names, [calls.map(_ => 7.0), calls.map(k => k * 1e-12), calls], attempts)
}

pub fn statistic_of(observed: F64, sampled: [F64]) -> Statistic {
  report_of(["x"], [[observed] + sampled]).statistics[0]
}

pub fn p_values(statistic: Statistic) -> [F64; 4] {
  [statistic.upper_p, statistic.lower_p, statistic.two_sided_p, statistic.corrected_p]
}

pub fn has_no_spread(statistic: Statistic) -> Bool {
  statistic.deviation == 0.0 and statistic.z_score is none and statistic.correlation is none
}
