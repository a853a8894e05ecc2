// Describes how the samples are spread, and where the observed value stands among them.

import math
import ./significance { are_tied }

pub data Spread { mean: F64, deviation: F64, z_score: F64?, correlation: F64? }

// There have to be two samples or more, and every value has to be finite.
pub fn Spread.of(observed: F64, sampled: [F64]) -> Spread {
  (least, greatest) = extremes(sampled)

  // Scaling by a power of two keeps the digits, and stops sums and squares from leaving the range.
  (_, exponent) = max(least.abs(), greatest.abs()).frexp()
  scaled = sampled.map(value => value.ldexp(-exponent))
  (rough_mean, remainder) = mean_in_two_parts(scaled)
  mean = (rough_mean + remainder).ldexp(exponent)
  if are_tied(least, greatest) {
    return Spread { mean, deviation: 0.0, z_score: none, correlation: none }
  }

  differences = scaled.map(value => value - rough_mean - remainder)
  squares = math.exact_dot(differences, differences)
  deviation = (squares / F64(sampled.size - 1)).sqrt()
  Spread {
    mean,
    deviation: deviation.ldexp(exponent),
    z_score: (observed.ldexp(-exponent) - rough_mean - remainder) / deviation,
    correlation: math.exact_dot(differences[1..], differences[..sampled.size - 1]) / squares,
  }
}

// Returns the least sample and the greatest.
pub fn extremes(sampled: [F64]) -> (F64, F64) {
  (some(least), some(greatest)) = (sampled.min(), sampled.max()) else panic("there are no samples")
  (least, greatest)
}

// The second part is what rounding left out of the first, which matters if the values are large and
// close together.
fn mean_in_two_parts(values: [F64]) -> (F64, F64) {
  count = F64(values.size)
  var total = math.ExactSum.new()
  total.add_all(values)
  rough = total.value() / count
  total.add_product(-rough, count)
  (rough, total.value() / count)
}
