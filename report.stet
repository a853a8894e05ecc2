// What a comparison found.

pub data Comparison {
  // Where the given graph stands in the chain, which is how many samples come before it.
  place: Int,
  swaps_made: Int,
  swaps_attempted: Int,
  // These are in the order that they were named.
  statistics: List<Statistic>,
}

pub data Statistic {
  name: Text,
  observed: F64,
  // These are in the chain's order.
  sampled: List<F64>,
}

// Each of the three lists has an item for each statistic.
pub fn Comparison.of(
  place: Int,
  swaps_made: Int,
  swaps_attempted: Int,
  names: [Text],
  observed: [F64],
  sampled: [List<F64>],
) -> Comparison {
  statistics = List.filled_by(names.size, at => {
    Statistic { name: names[at], observed: observed[at], sampled: sampled[at] }
  })

  Comparison { place, swaps_made, swaps_attempted, statistics }
}
