// What a comparison found, or why it failed.

part printing, warnings

import unicode { Align }
import ./significance { Tails, are_tied }
import ./spread { Spread, extremes }

pub data Comparison {
  // Where the given graph stands in the chain, which is how many samples come before it.
  place: Int,
  swaps_made: Int,
  swaps_attempted: Int,
  // These are in the order that they were named.
  statistics: List<Statistic>,
  warnings: List<Warning>,
}

pub data Statistic {
  name: Text,
  observed: F64,
  // These are in the chain's order.
  sampled: List<F64>,
  // These two are of the samples alone. The deviation divides by N - 1, and is 0 if they all tie.
  mean: F64,
  deviation: F64,
  // This and the correlation are none if the samples all tie.
  z_score: F64?,
  // The share of the chain, counting the given graph, that's at or above the observed value.
  upper_p: F64,
  // The same, at or below it.
  lower_p: F64,
  two_sided_p: F64,
  // The two-sided one, corrected for the number of statistics by Holm's method.
  corrected_p: F64,
  // Between successive samples.
  correlation: F64?,
}

pub type Warning =
  | no_swaps
  // Successive samples of this statistic are alike, so the shuffles were too short.
  | correlated(name: Text)
  // Swaps were made, but every sample of this statistic ties with the observed value.
  | never_changed(name: Text)
  // This statistic changed, but by so little that it may be only the measure's rounding.
  | maybe_rounding(name: Text)

Warning is Shown {
  fn text(self) -> Text {
    match self {
      :no_swaps => "No swap was made, so every sample is the given graph."
      :correlated(name) => {
        "Successive samples of {quoted(name)} are correlated, so the shuffles were too short."
      }
      :never_changed(name) => {
        "The statistic {quoted(name)} never changed, so either the conditions fix it or the "
          + "shuffles were too short to change it."
      }
      :maybe_rounding(name) => {
        "The differences in {quoted(name)} are so small that they may be only rounding."
      }
    }
  }
}

// Why a comparison has no report.
pub type BadComparison =
  | too_few_samples(Int)
  | no_names
  | repeated_name(Text)
  // These are faults in what the measure returned.
  | wrong_count(names: Int, numbers: Int)
  | not_finite(name: Text)

BadComparison is Shown {
  fn text(self) -> Text {
    match self {
      :too_few_samples(samples) => "a comparison needs at least 2 samples, but was given {samples}"
      :no_names => "a comparison needs the name of at least one statistic"
      :repeated_name(name) => "the statistic {quoted(name)} is named twice"
      :wrong_count(names, numbers) => {
        "the measure returned {numbers.with_noun("number")} for {names.with_noun("name")}"
      }
      :not_finite(name) => "the measure's value for {quoted(name)} is infinite or not a number"
    }
  }
}

// Each of the three lists has an item for each statistic.
pub fn statistics_of(names: [Text], observed: [F64], sampled: [List<F64>]) -> List<Statistic> {
  places = sampled[0].size + 1
  tails = List.filled_by(names.size, at => Tails.of(observed[at], sampled[at]))
  corrected = significance.corrected(tails.map(tail => tail.two_sided), places)
  List.filled_by(names.size, at => {
    Spread { mean, deviation, z_score, correlation } = Spread.of(observed[at], sampled[at])
    Statistic {
      name: names[at],
      observed: observed[at],
      sampled: sampled[at],
      mean,
      deviation,
      z_score,
      upper_p: F64(tails[at].upper) / F64(places),
      lower_p: F64(tails[at].lower) / F64(places),
      two_sided_p: F64(tails[at].two_sided) / F64(places),
      corrected_p: F64(corrected[at]) / F64(places),
      correlation,
    }
  })
}
