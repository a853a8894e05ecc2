// This file is only here for its proofs, and the package's users can't import it. A file of this
// name has Stet prove the modules that it imports as a library, for all callers. That takes in only
// those in its own folder and below, so it's here and not in proofs/.

import ./graph { Edge, Graph }
import ./report { BadComparison, Comparison, are_all_close }
import ./significance { are_tied }

pub data OutOfNumbers {}

// A function that takes a closure is proved for the closures that the package gives it. This one
// can return any numbers, and can fail at any point.
pub fn shuffle_by(edit subject: Graph, attempts: Size, take numbers: List<Int>) fails OutOfNumbers {
  claim subject.degrees == old subject.degrees
  claim every edge: Edge {
    if (old subject).is_frozen(edge) { subject.has(edge) and subject.is_frozen(edge) }
  }

  claim every pair: Edge {
    if (old subject).is_forbidden(pair) { subject.is_forbidden(pair) and not subject.has(pair) }
  }

  claim if (old subject).is_kept_connected() {
    subject.is_kept_connected() and subject.is_connected()
  }

  _ = subject.shuffle(attempts, _ => numbers.pop() else fail OutOfNumbers {})
}

// Both closures here can return anything, and can fail at any point.
pub fn compare_by(
  subject: Graph,
  samples: Int,
  attempts: Size,
  take numbers: List<Int>,
  names: [Text],
  take answers: List<List<F64>>,
) -> Comparison fails BadComparison | OutOfNumbers {
  claim before next_answer(sample, _) {
    sample.shape == subject.shape and sample.degrees == subject.degrees
  }

  claim before next_answer(sample, _) {
    every edge: Edge {
      if subject.is_frozen(edge) { sample.has(edge) and sample.is_frozen(edge) }
    }
  }

  claim before next_answer(sample, _) {
    every pair: Edge {
      if subject.is_forbidden(pair) { sample.is_forbidden(pair) and not sample.has(pair) }
    }
  }

  claim before next_answer(sample, _) {
    if subject.is_kept_connected() { sample.is_kept_connected() and sample.is_connected() }
  }

  claim if succeeds { next_answer.calls.size == samples + 1 }
  claim if succeeds {
    0 <= result.place <= samples and result.statistics.size == names.size
  }

  claim if samples < 2 or names.is_empty() or not names.all_distinct(name => name) {
    fails and next_answer never called and next_number never called
  }

  // The measure is blamed only for a fault in its latest answer.
  claim if fails BadComparison(:wrong_count(wanted, given)) {
    wanted == names.size
      and given != wanted
      and last next_answer returned values
      and values.size == given
  }

  claim if fails BadComparison(:not_finite(name)) {
    last next_answer returned values
      and any at, value in values { names.get(at) == name and not value.is_finite() }
  }

  // A statistic in which no sample differs from the given graph never passes for "no pattern".
  claim if succeeds {
    every statistic in result.statistics {
      if statistic.sampled.all(value => are_tied(value, statistic.observed)) {
        if result.swaps_made == 0 {
          result.warnings.has(:no_swaps)
        } else {
          result.warnings.has(:never_changed(statistic.name))
        }
      }
    }
  }

  // Nor do differences that are as small as rounding pass for a pattern.
  claim if succeeds {
    every statistic in result.statistics {
      if are_all_close([statistic.observed] + statistic.sampled) {
        statistic.sampled.all(value => are_tied(value, statistic.observed))
          or result.warnings.has(:maybe_rounding(statistic.name))
      }
    }
  }

  subject.compare(
    samples,
    attempts,
    _ => next_number(edit numbers),
    names,
    sample => next_answer(sample, edit answers),
  )
}

fn next_number(edit numbers: List<Int>) -> Int fails OutOfNumbers {
  numbers.pop() else fail OutOfNumbers {}
}

fn next_answer(_sample: Graph, edit answers: List<List<F64>>) -> List<F64> fails OutOfNumbers {
  answers.pop() else fail OutOfNumbers {}
}

// In any chain, at most k of the graphs have k or fewer at or above them, and the same below. So if
// the given graph is as likely to be any of them, and `Tails.of` counts at least those, its p-value
// is k / (N + 1) or less with no more than that chance.
pub proof fn few_are_extreme(chain: [F64], k: Int) {
  require k >= 0, every value in chain { value.is_finite() }
  claim chain.count(value => at_or_above(chain, value) <= k) <= k
  claim chain.count(value => at_or_below(chain, value) <= k) <= k

  // All such graphs are at or beyond the least extreme of them.
  if chain.filter(value => at_or_above(chain, value) <= k).min() is some(least) {
    prove chain.count(value => at_or_above(chain, value) <= k) <= at_or_above(chain, least)
  }

  if chain.filter(value => at_or_below(chain, value) <= k).max() is some(greatest) {
    prove chain.count(value => at_or_below(chain, value) <= k) <= at_or_below(chain, greatest)
  }
}

spec fn at_or_above(chain: [F64], value: F64) -> Int { chain.count(other => other >= value) }

spec fn at_or_below(chain: [F64], value: F64) -> Int { chain.count(other => other <= value) }
