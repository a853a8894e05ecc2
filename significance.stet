// Works out p-values. Each is kept as a number of the chain's N + 1 places, so that nothing is
// rounded before the one division at the end.

// This allows for a measure whose rounding depends on the order in which it adds things up.
const tie_tolerance = 1e-12

pub fn are_tied(a: F64, b: F64) -> Bool { (a - b).abs() <= tie_tolerance * max(a.abs(), b.abs()) }

pub data Tails { upper: Int, lower: Int, two_sided: Int }

// The given graph counts in both tails, and so does a sample that ties with it.
pub fn Tails.of(observed: F64, sampled: [F64]) -> Tails {
  // No allowance for ties can leave out a sample that's at least as extreme.
  claim 1 + sampled.count(value => value >= observed) <= result.upper <= sampled.size + 1
  claim 1 + sampled.count(value => value <= observed) <= result.lower <= sampled.size + 1
  claim result.two_sided == min(2 * min(result.upper, result.lower), sampled.size + 1)

  upper = 1 + sampled.count(value => value >= observed or are_tied(value, observed))
  lower = 1 + sampled.count(value => value <= observed or are_tied(value, observed))
  Tails { upper, lower, two_sided: min(2 * min(upper, lower), sampled.size + 1) }
}

// Corrects k p-values by Holm's method. The least is multiplied by k, the next by k - 1, and so on,
// but none ends up below an earlier one, or above 1.
pub fn corrected(counts: [Int], places: Int) -> List<Int> {
  // A correction never makes a result more surprising.
  claim result.size == counts.size
  claim every at, count in counts {
    if 0 <= count <= places { count <= result[at] <= places }
  }

  ranked = List.filled_by(counts.size, at => at).sorted_by(at => counts[at])
  var raised = copy counts, highest = 0
  for rank, at in ranked {
    highest = max(highest, (counts.size - rank) * counts[at])
    raised[at] = min(highest, places)
  }

  raised
}
