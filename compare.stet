// Compares a graph with shuffled ones, by Besag and Clifford's serial test.
//
// A shuffle is as likely to lead from one graph to another as back again. So if the given graph is
// a fair draw, shuffling away from it in both directions makes a chain that gives no sign of where
// it began. The given graph is then no likelier than any sample to have an extreme value, however
// short the shuffles are. That stops being true if its place isn't drawn evenly.

part of graph

// Compares the graph with `samples` shuffled ones, each `attempts` attempts on from its neighbor in
// a chain. `below` is as for `shuffle`. `measure` returns a number for each name, and is called
// once for this graph and then once for each sample.
pub fn Graph.compare<E>(
  self,
  samples: Int,
  attempts: Size,
  below: fn(Int) -> Int fails E,
  names: [Text],
  measure: fn(Graph) -> List<F64> fails E,
) -> Comparison fails BadComparison | E uses nothing {
  check_comparison(samples, names)
  observed = measured(self, names, measure)
  place = draw(samples + 1, below)

  var sampled = List.filled(names.size, List<F64>()), swaps_made = 0
  swaps_made += @walk(place, attempts, below, names, measure, edit sampled)

  // Those samples come before this graph in the chain, and were made from it backward.
  for edit values in sampled { values.reverse() }
  swaps_made += @walk(samples - place, attempts, below, names, measure, edit sampled)

  statistics = statistics_of(names, observed, sampled)
  warnings = warnings_for(statistics, has_swaps: swaps_made != 0)
  Comparison { place, swaps_made, swaps_attempted: samples * attempts, statistics, warnings }
}

fn check_comparison(samples: Int, names: [Text]) fails BadComparison {
  claim succeeds == (samples >= 2 and not names.is_empty() and names.all_distinct(name => name))
  claim if fails bad {
    match bad {
      :too_few_samples(given) => given == samples and samples < 2
      :no_names => names.is_empty()
      :repeated_name(name) => any at, other in names { other == name and names[..at].has(name) }
      else => false
    }
  }

  if samples < 2 { fail :too_few_samples(samples) }
  if names.is_empty() { fail :no_names }

  var seen = Set<Text>()
  for done, name in names {
    invariant every other: Text { seen.has(other) == names[..done].has(other) }

    if not seen.add(name) { fail :repeated_name(name) }
  }
}

// Shuffles a copy of the graph `steps` times, and after each adds a value to every statistic's
// list. Returns the number of swaps made.
fn Graph.walk<E>(
  self,
  steps: Int,
  attempts: Size,
  below: fn(Int) -> Int fails E,
  names: [Text],
  measure: fn(Graph) -> List<F64> fails E,
  edit sampled: [List<F64>],
) -> Int fails BadComparison | E {
  var sample = copy self, swaps_made = 0
  for _ in 0..steps {
    swaps_made += sample.shuffle(attempts, below)
    for at, value in measured(sample, names, measure) { sampled[at].push(value) }
  }

  swaps_made
}

fn measured<E>(graph: Graph, names: [Text], measure: fn(Graph) -> List<F64> fails E) -> List<F64>
    fails BadComparison | E {
  values = measure(graph)
  if values.size != names.size { fail BadComparison.wrong_count(names.size, values.size) }
  if values.find_where(value => not value.is_finite()) is some(at) {
    fail BadComparison.not_finite(names[at])
  }

  values
}
