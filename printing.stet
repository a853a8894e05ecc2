// Prints a comparison as a table, followed by its warnings.

part of report

const headings: List<Text> = [
  "statistic", "observed", "mean", "deviation", "z-score", "upper p", "lower p", "two-sided p",
  "corrected p", "correlation",
]

const significant_digits = 4

Comparison is Shown {
  fn text(self) -> Text {
    rows = [headings] + @statistics.map(statistic => statistic.cells())
    alignments = List.filled_by(headings.size, at => if at == 0 { Align.left } else { :right })
    lines = unicode.format_table(rows, alignments).lines().map(line => Text(line))
    (lines + @warnings.map(warning => "{warning}")).join("\n")
  }
}

// A statistic's name, for use in a sentence. It's printed as a table of one cell, so that it gets
// just the replacements that it does in the report's table.
fn quoted(name: Text) -> Text { "\"{unicode.format_table([[name]], []).trim_suffix("\n")}\"" }

fn Statistic.cells(self) -> List<Text> {
  // The observed value and the mean may differ only in digits as small as the deviation's.
  finest = last_power(@deviation)
  [
    @name,
    nearest(@observed, finest),
    nearest(@mean, finest),
    nearest(@deviation),
    @z_score.map(z_score => nearest(z_score)) else "-",
    rounded_up(@upper_p),
    rounded_up(@lower_p),
    rounded_up(@two_sided_p),
    rounded_up(@corrected_p),
    @correlation.map(correlation => nearest(correlation)) else "-",
  ]
}

// Keeps the value's significant digits, and every digit down to 10^`power`.
fn nearest(value: F64, power: Int = 0) -> Text {
  "{rounded(value, min(power, last_power(value)), :half_even)}"
}

// A p-value that was rounded down would overstate surprise.
fn rounded_up(p: F64) -> Text { "{rounded(p, last_power(p), :ceiling)}" }

// The power of ten of the last digit that's worth printing. A whole part is always printed in full.
fn last_power(value: F64) -> Int {
  (digits, exponent) = value.decimal_digits() else return 0
  if digits == 0 {
    0
  } else {
    min(0, exponent + "{digits.abs()}".size - significant_digits)
  }
}

// Rounds to a multiple of 10^`power`. It goes by the digits that the value prints as, so that 0.001
// isn't rounded up for being a little more than that in binary.
fn rounded(value: F64, power: Int, rounding: Round) -> F64 {
  (digits, exponent) = value.decimal_digits() else return value
  if exponent >= power { return value }

  kept = digits.mul_div(1, 10.pow(power - exponent), rounding) else panic("it can only shrink")
  F64.from_decimal(kept, power)
}
