// What a comparison found.

import ./significance { Tails }

pub data Comparison {
  // Where the given graph stands in the chain, which is how many samples come before it.
  place: Int,
  swaps_made: Int,
  swaps_attempted: Int,
  // These are in the order that they were named.
  statistics: List<Statistic>,
}

pub data Statistic {
  name: Text,
  observed: F64,
  // These are in the chain's order.
  sampled: List<F64>,
  // The share of the chain, counting the given graph, that's at or above the observed value.
  upper_p: F64,
  // The same, at or below it.
  lower_p: F64,
  two_sided_p: F64,
  // The two-sided one, corrected for the number of statistics by Holm's method.
  corrected_p: F64,
}

// Each of the three lists has an item for each statistic.
pub fn Comparison.of(
  place: Int,
  swaps_made: Int,
  swaps_attempted: Int,
  names: [Text],
  observed: [F64],
  sampled: [List<F64>],
) -> Comparison {
  places = sampled[0].size + 1
  tails = List.filled_by(names.size, at => Tails.of(observed[at], sampled[at]))
  corrected = significance.corrected(tails.map(each => each.two_sided), places)
  statistics = List.filled_by(names.size, at => {
    Statistic {
      name: names[at],
      observed: observed[at],
      sampled: sampled[at],
      upper_p: F64(tails[at].upper) / F64(places),
      lower_p: F64(tails[at].lower) / F64(places),
      two_sided_p: F64(tails[at].two_sided) / F64(places),
      corrected_p: F64(corrected[at]) / F64(places),
    }
  })

  Comparison { place, swaps_made, swaps_attempted, statistics }
}
