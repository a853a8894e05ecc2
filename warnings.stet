// Picks the warnings for a report whose numbers could mislead.

part of report

// Values that span no more than this may differ only by rounding. A tie goes by the values' own
// size, so it allows for none near 0.
const rounding_span = 1e-8

pub fn warnings_for(statistics: [Statistic], has_swaps: Bool) -> List<Warning> {
  claim has_swaps or result.has(:no_swaps)
  claim every statistic in statistics {
    if has_swaps and not statistic.has_changed() { result.has(:never_changed(statistic.name)) }
  }

  claim every statistic in statistics {
    if statistic.has_changed() and are_all_close([statistic.observed] + statistic.sampled) {
      result.has(:maybe_rounding(statistic.name))
    }
  }

  first: List<Warning> = if has_swaps { [] } else { [:no_swaps] }
  first + statistics.flat_map(statistic => statistic.warnings(has_swaps))
}

fn Statistic.warnings(self, has_swaps: Bool) -> List<Warning> {
  var warnings = List<Warning>()
  if @is_correlated() { warnings.push(:correlated(@name)) }

  // Without swaps, :no_swaps already says why nothing changed.
  if has_swaps and not @has_changed() { warnings.push(:never_changed(@name)) }
  if @may_be_rounding() { warnings.push(:maybe_rounding(@name)) }
  warnings
}

// Independent samples have a correlation of about 1/√N by chance, and one of 0.1 does little harm.
fn Statistic.is_correlated(self) -> Bool {
  @correlation is some(correlation) and correlation > max(0.1, 3.0 / F64(@sampled.size).sqrt())
}

fn Statistic.has_changed(self) -> Bool { not @sampled.all(value => are_tied(value, @observed)) }

fn Statistic.may_be_rounding(self) -> Bool {
  claim if are_all_close([@observed] + @sampled) { result == @has_changed() }

  (least, greatest) = extremes(@sampled)
  @has_changed() and max(greatest, @observed) - min(least, @observed) <= rounding_span
}

// This has its own copy of the span, so that a slip in the code's can't change the claims too.
pub spec fn are_all_close(values: [F64]) -> Bool {
  every a in values {
    every b in values { a - b <= 1e-8 }
  }
}
