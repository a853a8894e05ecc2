import degrees { BadComparison, Comparison, Statistic, Warning }
import random
import ./graph_helpers { star }
import ./report_helpers { report_of, report_with_warnings, statistic_of }

test "a report prints as a table, with a line for each statistic" {
  report = report_of(["triangles", "größe"], [[10.0, 1.0, 2.0, 3.0, 10.0], List.filled(5, 0.25)])
  expect "{report}" == """
    statistic  observed  mean  deviation  z-score  upper p  lower p  two-sided p  corrected p  correlation
    triangles        10     4      4.082     1.47      0.4        1          0.8            1         0.04
    größe          0.25  0.25          0        -        1        1            1            1            -
    The statistic "größe" never changed, so either the conditions fix it or the shuffles were too short to change it.
    """
}

test "the warnings follow the table, as sentences" {
  var rng = random.new(1), calls = 0.0
  report = star(30).compare(99, 10, n => rng.below(n), ["calls"], _ => {
    calls += 1.0
    [calls]
  })

  expect "{report}".lines()[2..] == [
    "No swap was made, so every sample is the given graph.",
    `Successive samples of "calls" are correlated, so the shuffles were too short.`,
  ]
}

test "a name can't garble a warning, and the caller still reads it as it was given" {
  names: List<Text> = ["z\nz", "m\rm", "a\u{1b}a"]
  report = report_with_warnings(names)
  expect report.statistics.map(statistic => statistic.name) == names
  expect report.warnings == [
    :never_changed(names[0]),
    :correlated(names[1]),
    :maybe_rounding(names[1]),
    :correlated(names[2]),
  ]

  printed = "{report}"
  lines = printed.split('\n').list()
  expect lines.size == 8 and not lines.any(line => line.has_controls())

  (z, m, a) = ("z\u{fffd}z", "m\u{fffd}m", "a\u{fffd}a")
  expect lines[1..4].map(line => line.cut(' ').0) == [z, m, a]
  expect lines[4..].filter_map(line => line.split('"').get(1)) == [z, m, m, a]
}

test "a direction mark is left out of a name, and an override, separator or tab is replaced" {
  (name, printed) = each<(Text, Text)>(
    ("a\u{200e}b", "ab"),
    ("a\u{202e}b", "a\u{fffd}b"),
    ("a\u{2028}b", "a\u{fffd}b"),
    ("a\tb", "a\u{fffd}b"),
  )

  report = report_of([name], [List.filled(5, 1.0)])
  expect report.statistics[0].name == name and report.warnings == [:never_changed(name)]
  expect "{report}".lines() is [_, row, warning]
    and row.cut(' ').0 == printed
    and warning.starts_with("The statistic \"{printed}\" never changed")
}

fn failure_of(names: [Text], value: F64) -> BadComparison {
  _ = report_of(names, names.map(_ => List.filled(3, value))) catch BadComparison(bad) {
    return bad
  }

  panic("the comparison succeeded")
}

test "a name can't garble a failure, which holds it as it was given" {
  name = "inner\nlinks"
  repeated = failure_of([name, name], 1.0)
  infinite = failure_of([name], F64.infinity())
  expect repeated == :repeated_name(name) and infinite == :not_finite(name)
  expect "{repeated}" == "the statistic \"inner\u{fffd}links\" is named twice"
  expect "{infinite}"
    == "the measure's value for \"inner\u{fffd}links\" is infinite or not a number"
}

// Every warning and failure that holds a name.
fn sentences_about(name: Text) -> List<Text> {
  warnings = [Warning.correlated(name), :never_changed(name), :maybe_rounding(name)]
  failures = [BadComparison.repeated_name(name), :not_finite(name)]
  warnings.map(warning => "{warning}") + failures.map(bad => "{bad}")
}

// Between them, these ranges have every control character, line separator and direction mark.
fn drawn_char(edit rng: random.Rng) -> Char {
  ranges = [
    (0, 0x22),
    (0x7e, 0xa0),
    (0x61b, 0x61d),
    (0x200b, 0x200f),
    (0x2028, 0x202f),
    (0x2066, 0x2069),
  ]
  (first, last) = ranges[rng.below(ranges.size)]
  Char.of(u32(rng.between(first, last))) else panic("they're all characters")
}

test "any name keeps to its line, and prints everywhere as it does in the table" (
  text: Text,
  seed: Int,
) {
  var rng = random.new(seed), name = copy text
  for _ in 0..rng.below(6) { name = "{drawn_char(edit rng)}{name}{drawn_char(edit rng)}" }

  report = report_with_warnings(["<{name}>", name, "{name}."], attempts: 1)
  printed = "{report}"
  lines = printed.split('\n').list()
  expect report.warnings.size == 4 and lines.size == 8
  expect not lines.any(line => line.chars.any(char => char.is_unsafe_to_print()))

  in_table = lines[1][1..].cut_last('>').0
  expect sentences_about(name)
    == sentences_about("@").map(sentence => sentence.replace("@", in_table))
}

// The cells of the statistic's line, after its name.
fn cells(statistic: Statistic) -> List<Text> {
  report = Comparison {
    place: 0,
    swaps_made: 1,
    swaps_attempted: 1,
    statistics: [statistic],
    warnings: [],
  }

  "{report}".lines()[1].words().map(word => Text(word)).split_off(1)
}

fn printed_p(p: F64) -> Text {
  plain = statistic_of(1.0, [1.0, 1.0])
  printed = cells(Statistic { ..plain, upper_p: p, lower_p: p, two_sided_p: p, corrected_p: p })
  expect printed[4..8] == List.filled(4, printed[4])
  printed[4]
}

test printed_p {
  1.0           => "1"
  0.001         => "0.001"
  0.05          => "0.05"
  0.050001      => "0.05001"
  1.0 / 3.0     => "0.3334"
  1.0 / 1_001.0 => "0.0009991"
  0.99999       => "1"
  1e-12 / 3.0   => "3.334e-13"
}

test "a small p-value doesn't print as zero" {
  expect cells(statistic_of(1.0, List.filled(99_999, 0.0)))[4] == "0.00001"
}

test "no p-value prints as less than it is" (count: u32, others: u32) {
  p = (F64(count) + 1.0) / (F64(count) + 1.0 + F64(others))
  expect printed_p(p).to_float() is some(printed) and p <= printed <= 1.001 * p
}

// The observed value, the mean, the deviation and the z-score.
fn printed_spread(observed: F64, sampled: [F64]) -> Text {
  cells(statistic_of(observed, sampled))[..4].join(" ")
}

test printed_spread {
  123_456.0, [123_456.0, 123_456.0] => "123456 123456 0 -"
  0.1 + 0.2, [0.0, 0.0]             => "0.3 0 0 -"
  -2.0 / 3.0, [-1.0, 0.0, 1.0]      => "-0.6667 0 1 -0.6667"
  1e9 + 0.75, [1e9, 1e9 + 0.5]      => "1000000000.75 1000000000.25 0.3536 1.414"
  3e-9, [1e-9, 2e-9]                => "3e-9 1.5e-9 7.071e-10 2.121"
  -1e300, [0.0, 1e-300]             => "-1e+300 5e-301 7.071e-301 -Infinity"
}

test "any finite values can be compared and printed" (observed: F64, a: F64, b: F64, c: F64) {
  if not [observed, a, b, c].all(value => value.is_finite()) { return }

  printed = cells(statistic_of(observed, [a, b, c]))
  expect printed.size == 9 and not printed.has("NaN")
}
