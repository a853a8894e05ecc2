// Tests a report's means, deviations and correlations, and whole comparisons.

import degrees { Graph, Statistic }
import random
import ./graph_helpers { count_triangles, friends }
import ./report_helpers { has_no_spread, p_values, report_of, statistic_of }

fn is_near(value: F64?, expected: F64, tolerance: F64) -> Bool {
  value is some(number) and number.is_near(expected, tolerance)
}

test "the mean, deviation, z-score and correlation are of the samples alone" {
  small = statistic_of(10.0, [1.0, 2.0, 3.0, 10.0])
  expect small.mean == 4.0 and small.deviation.is_near(4.0825, 0.00005)
  expect is_near(small.z_score, 1.4697, 0.00005) and small.correlation == 0.04

  sampled = small.sampled.map(value => value + 1e9)
  expect statistic_of(1e9 + 10.0, sampled)
    == Statistic { ..small, observed: 1e9 + 10.0, sampled, mean: 1e9 + 4.0 }
}

test "the samples on either side of the given graph count as successive" {
  report = report_of(["x"], [[10.0, 2.0, 1.0, 3.0, 10.0]], place: 2)
  statistic = report.statistics[0]
  expect report.place == 2 and statistic.sampled == [1.0, 2.0, 3.0, 10.0]
  expect statistic.correlation == 0.04
}

test "they agree with exact arithmetic, even far from zero" (seed: Int) {
  var rng = random.new(seed)
  values = List.filled_by(rng.between(1, 50), _ => rng.below(100)) + [100]
  observed = rng.below(200)

  // These are n times the differences from the mean, which makes them whole.
  n = values.size
  differences = values.map(value => n * value - values.sum())
  squares = F64(differences.sum(difference => difference * difference))
  products = F64(List.filled_by(n - 1, at => differences[at] * differences[at + 1]).sum())
  deviation = (squares / F64(n - 1)).sqrt() / F64(n)

  for shift in [0.0, -50.0, 1e9, -9e11] {
    statistic = statistic_of(F64(observed) + shift, values.map(value => F64(value) + shift))
    expect statistic.mean == (F64(values.sum()) + F64(n) * shift) / F64(n)
    expect statistic.deviation.is_near(deviation, 1e-12)
    expect is_near(statistic.z_score, F64(n * observed - values.sum()) / F64(n) / deviation, 1e-12)
    expect is_near(statistic.correlation, products / squares, 1e-14)
  }
}

test "values whose sums or squares are out of an F64's range are described as well" {
  exponent = each(-1070, -600, 600, 1020)
  plain = statistic_of(10.0, [1.0, 2.0, 3.0, 10.0])
  scaled = statistic_of(10.0.ldexp(exponent), plain.sampled.map(value => value.ldexp(exponent)))
  expect scaled.mean == 4.0.ldexp(exponent) and scaled.deviation == plain.deviation.ldexp(exponent)
  expect scaled.z_score == plain.z_score and scaled.correlation == plain.correlation
}

test "only an answer that's too large for an F64 is infinite" {
  most = F64.max_value()
  wide = statistic_of(most, [most, -most])
  expect wide.mean == 0.0 and wide.deviation == F64.infinity() and wide.correlation == -0.5
  expect is_near(wide.z_score, 0.5.sqrt(), 1e-15)
  expect statistic_of(-1e300, [0.0, 1e-300]).z_score == -F64.infinity()
  expect statistic_of(0.0, [1e20, 3.0, -1e20]).mean == 1.0
}

test "samples that all tie have no deviation, z-score or correlation" {
  value = each(0.0, 0.1, 1.0, 2.0, -7.3, F64.max_value())
  same = statistic_of(1.0, List.filled(each(2, 3, 99), value))
  expect same.mean == value and has_no_spread(same)
  expect has_no_spread(statistic_of(0.3, [0.3, 0.3, 0.1 + 0.2, 0.1 + 0.2]))

  // Each of these ties with the first, but the least and the greatest don't.
  expect statistic_of(1.0, [1.0, 1.0 + 0.9e-12, 1.0 - 0.9e-12]).deviation > 0.0
}

test "the friends have more triangles than chance gives" {
  var rng = random.new(2027)
  report =
    friends().compare(999, 420, n => rng.below(n), ["triangles"], graph => [count_triangles(graph)])
  triangles = report.statistics[0]
  expect triangles.observed == 12.0 and 3.2 < triangles.mean < 3.8
  expect triangles.z_score is some(z) and 5.0 < z < 6.5
  expect p_values(triangles) == [0.001, 1.0, 0.002, 0.002] and report.warnings.is_empty()
}

test "a directed or two-sided graph that has one other form keeps an edge half the time" {
  (graph, edge) = each(
    (Graph.from_edges(:directed(3), [(0, 1), (1, 2), (2, 0)]), (0, 1)),
    (Graph.from_edges(:two_sided(2, 2), [(0, 0), (1, 1)]), (0, 0)),
  )

  var rng = random.new(2027)
  report =
    graph.compare(999, 30, n => rng.below(n), ["has"], sample => [F64(Int(sample.has(edge)))])
  has = report.statistics[0]
  expect has.observed == 1.0 and has.lower_p == 1.0
  expect 0.43 < has.mean < 0.57 and 0.43 < has.upper_p < 0.57
}
