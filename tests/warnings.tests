// Tests that a report warns of a statistic whose numbers could mislead.

import degrees { Comparison, Graph }
import random
import ./helpers { count_triangles, diagonal, friends, p_values, with_forbidden, with_frozen }
import ./model

fn sentences(report: Comparison) -> List<Text> { report.warnings.map(warning => "{warning}") }

// Each side has ten groups of three nodes, and then one of 300. A small group has just two forms,
// since its other pairs are forbidden or frozen, and only a swap of three edges changes it.
fn small_groups(is_frozen: Bool) -> Graph {
  fixed = model.pairs(330, 330)
    .filter(((a, b)) => { min(a, b) < 30 and (a / 3 != b / 3 or b % 3 == (a + 2) % 3) })

  large = [0, 1, 2].flat_map(shift => diagonal(300, shift)).map(((a, b)) => (a + 30, b + 30))
  edges = diagonal(30, 0) + large
  if is_frozen {
    with_frozen(Graph.from_edges(:two_sided(330, 330), edges + fixed), fixed)
  } else {
    with_forbidden(Graph.from_edges(:two_sided(330, 330), edges), fixed)
  }
}

test "a statistic that the shuffles were too short to change is warned of" {
  graph = small_groups(is_frozen: each(false, true))
  var rng = random.new(2027)
  report = graph.compare(99, 9_300, n => rng.below(n), ["matches"], sample => {
    [F64(diagonal(30, 0).count(edge => sample.has(edge)))]
  })

  matches = report.statistics[0]
  expect 0.76 < F64(report.swaps_made) / F64(report.swaps_attempted) < 0.78
  expect matches.sampled == List.filled(99, 30.0) and p_values(matches) == [1.0; 4]
  expect sentences(report) == [
    `The statistic "matches" never changed, so either the conditions fix it or the shuffles were `
      + "too short to change it.",
  ]
}

test "a statistic that the degrees fix is warned of, and one that varies beside it isn't" {
  var rng = random.new(2027)
  report = friends().compare(999, 420, n => rng.below(n), ["triangles", "edges"], graph => {
    [count_triangles(graph), F64(graph.edge_count())]
  })

  expect sentences(report) is [only] and only.starts_with(`The statistic "edges" never changed`)
}
