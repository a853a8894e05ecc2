# degrees

This Stet package tells you whether a pattern in your network is surprising. It compares the network with shuffled ones in which every node has the same number of links, which is called its degree. It also builds a graph from a list of degrees, or explains why no graph has them. A graph can be undirected, directed or two-sided.

## Comparing your network with shuffled ones

Add the package to your project with `stet add PATH/TO/THIS/FOLDER lab/degrees`. If you have no project yet, `stet new FOLDER tool empty` makes one. Put this in src/main.stet, and run it with `stet run src/main.stet`.

```stet
import lab/degrees { Graph }
import random

fn main() {
  // People 0 to 4 are in one club, and 5 to 9 in another. Do they favor their own club?
  friendships = [
    (0, 1), (0, 2), (0, 3), (1, 2), (1, 4), (2, 3), (2, 4), (3, 4), (4, 5),
    (5, 6), (5, 7), (6, 7), (6, 8), (7, 8), (7, 9), (8, 9), (9, 0),
  ]

  network = Graph.from_edges(:undirected(10), friendships)

  // Measure the network and 999 shuffled ones. Each shuffle tries 100 swaps for every edge.
  var rng = random.new(42)
  attempts = 100 * network.edge_count()
  report = network.compare(999, attempts, n => rng.below(n), ["same club"], graph => {
    [F64(graph.edges().count(((a, b)) => a / 5 == b / 5))]
  })

  Console.print("{report}")
}
```

It prints:

```text
statistic  observed   mean  deviation  z-score  upper p  lower p  two-sided p  corrected p  correlation
same club        15  7.621       1.77    4.169    0.001        1        0.002        0.002      0.02521
```

The answer is yes. Here is how to read it:
- The network has 15 friendships within a club (`observed`). The shuffled ones, or samples, have 7.6 on average, give or take 1.8 (`mean` and `deviation`). So it's 4.2 deviations above them (`z-score`).
- `upper p` is the share of all 1,000 networks, counting yours, that have 15 or more. A small one means that your value is surprisingly high, and 0.001 is the least that 999 samples can give. `lower p` does the same for a low value.
- Use `two-sided p` if you didn't choose a direction beforehand, and `corrected p` if you measure several statistics.
- A `correlation` near 0 is a sign that the shuffles were long enough. Read any warnings below the table before you trust it. Here there are none.

demo/main.stet is a longer example, which counts triangles while it keeps a network connected and one edge in place.

## Building, shuffling and explaining a refusal

```stet
import lab/degrees { Graph }
import random

fn main() {
  var rng = random.new(42)

  // Build a graph from degrees, and shuffle it, since it isn't random yet.
  var built = degrees.build(:undirected([3, 2, 2, 2, 1]))
  _ = built.shuffle(100 * built.edge_count(), n => rng.below(n))
  Console.print("{built.edges()}")

  // Or shuffle a graph of your own, keeping it connected and one edge in place.
  var ring = Graph.from_edges(:undirected(5), [(0, 1), (1, 2), (2, 3), (3, 4), (4, 0)])
  ring.keep_connected()
  ring.freeze((0, 1))
  swaps = ring.shuffle(100 * ring.edge_count(), n => rng.below(n))
  Console.print("{ring.edges()} after {swaps} swaps")

  // Ask why no graph has these degrees.
  if degrees.check(:undirected([3, 3, 1, 1])) is some(why) { Console.print("{why}") }
}
```

It prints:

```text
[(0, 2), (0, 3), (0, 4), (1, 2), (1, 3)]
[(0, 1), (0, 2), (1, 3), (2, 4), (3, 4)] after 74 swaps
the Erdős–Gallai inequality fails at k = 2: nodes 0, 1 need a total degree of 6, but can have at most 4
```

## The calls

Nodes are numbered from 0, and an edge is a pair of them. A two-sided graph numbers each side separately, so its edge `(2, 2)` links left node 2 to right node 2.

| Kind | Its `Degrees` | Its `Shape` | An edge |
|-|-|-|-|
| Undirected | `:undirected(list)` | `:undirected(nodes)` | either way round |
| Directed | `:directed(outgoing, incoming)` | `:directed(nodes)` | `(from, to)` |
| Two-sided | `:two_sided(left, right)` | `:two_sided(left, right)` | `(left, right)` |

| Call | What it does |
|-|-|
| `check(degrees)` | Returns the `Violation` that makes the degrees impossible, or none. |
| `build(degrees)` | Returns a `Graph` with those degrees, or fails with the `Violation`. |
| `check_connected(list)`, `build_connected(list)` | The same for a connected, undirected graph, which is then kept connected. |
| `Graph.from_edges(shape, edges)` | Takes your own graph. It fails with a `BadEdge` on too many nodes, an unknown node, a self-loop or a repeated edge. |
| `edges()`, `edge_count()`, `has(edge)`, `degrees`, `shape` | Read a graph. The edges come in ascending order. |
| `freeze(edge)`, `unfreeze(edge)`, `is_frozen(edge)` | Hold an edge in place, or let it go. |
| `forbid(pair)`, `allow(pair)`, `is_forbidden(pair)` | Keep a pair of nodes unlinked, or let it be linked again. |
| `keep_connected()`, `is_kept_connected()` | Reject later swaps that would disconnect the graph. It has to be undirected and connected already. |
| `swap((a, b), (c, d))` | Replaces those edges with `(a, d)` and `(c, b)`, or fails with a `Rejection` that says why. |
| `shuffle(attempts, below)` | Tries that many random swaps, and returns how many were made. `below(n)` is your random number from 0 to n - 1. |
| `compare(samples, attempts, below, names, measure)` | Measures the graph and that many shuffled ones, and returns a `Comparison`. `measure(graph)` is your `List<F64>`, with a number for each name. |

Memory is used for every node, even one with no edge, so number them without gaps, and not by database ids. Your own graph can have at most 100,000,000 nodes, or that many on each side. For more, `from_edges` fails with `:too_many_nodes(count)` before it looks at any edge, with the left's count if both are too large. Checking a list of degrees, or building from one, has no such limit.

A `Violation` prints as a sentence, and also holds the numbers. It's a degree that's out of range, an odd sum, lists whose sizes or sums differ, or the Erdős–Gallai, Fulkerson–Chen–Anstee or Gale–Ryser inequality with the nodes that break it. For a connected graph it may also be an isolated node or too few edges.

## Forbidding pairs

Some links can't exist, as between a plant and a pollinator that are out in different seasons. Forbid those pairs, or a comparison may call a pattern surprising when it only reflects them. Shuffles and comparisons never link a forbidden pair, and it's still forbidden in each sample. That works together with frozen edges and staying connected.

A pair is written as an edge is. An undirected one is the same either way round, and forbidding a directed one says nothing of its opposite. A new graph has none forbidden, and a copy has its own. `check` and `build` know nothing of them, so start from a graph that has none of them as an edge.

- `forbid(pair)` fails with a `BadPair`, and changes nothing, if the pair is an edge now (`:linked`), names a node that the graph doesn't have (`:unknown_node`) or would be a self-loop (`:self_loop`). Forbidding a pair twice is the same as once.
- `allow(pair)` never fails, and does nothing if the pair isn't forbidden.
- A `swap` that would link a forbidden pair fails with the `Rejection` `:forbidden(pair)`, unless it's told of another fault that it has.

An attempt looks its new edges up in a hash set, so it doesn't go through the forbidden pairs. Forbidding a million pairs and then making a million attempts takes about a second.

## How a comparison works, and what it reports

`compare` uses Besag and Clifford's serial test. Your graph and the N samples form one chain, in which neighbors are one shuffle of `attempts` apart, and your graph is equally likely to stand at any of the N + 1 places. So if it's a fair draw from the graphs that meet its conditions, a p-value is x or less with a chance of at most x, however short the shuffles. That needs a measure that depends only on the graph, and statistics and a seed that you chose before seeing the report. Short shuffles can still hide a real pattern, and bias the mean, deviation and z-score.

Your graph is measured first, then each sample, and yours is left as it was. Apart from measuring, it takes the time of the shuffles and of copying the graph twice. It holds one copy at a time.

A `Comparison` has your graph's `place` from 0, `swaps_made`, `swaps_attempted`, `warnings`, and `statistics` in the order named. Each `Statistic` has:

| Field | What it is |
|-|-|
| `name`, `observed`, `sampled` | Your graph's value, and the N samples' values in the chain's order. |
| `mean`, `deviation`, `z_score` | The samples' mean and standard deviation (dividing by N - 1), and (observed - mean) / deviation. |
| `upper_p`, `lower_p` | (1 + the samples at or above the observed value) / (N + 1), and the same for those at or below it. |
| `two_sided_p` | Twice the smaller of those, and at most 1. |
| `corrected_p` | That, corrected for the number of statistics by Holm's method. |
| `correlation` | The correlation between successive samples. |

Two values tie if they differ by at most 10⁻¹² times the larger magnitude, and a sample that ties with the observed value counts in both tails. If the least and greatest samples tie, the deviation is 0, and the z-score and correlation are none.

| `Warning` | When it's given | What it means |
|-|-|-|
| `:no_swaps` | No swap was made. | Every sample is your graph. |
| `:correlated(name)` | The correlation exceeds both 0.1 and 3/√N. | The shuffles need more attempts. |
| `:never_changed(name)` | Some swap was made, and yet every sample ties with the observed value. | Either the conditions fix the statistic, or the shuffles were too short to change it. |
| `:maybe_rounding(name)` | Some sample doesn't tie with the observed value, and yet the greatest and least of all N + 1 values differ by at most 10⁻⁸. | The differences may be only rounding in your measure, however small the p-value. |

`:no_swaps` comes first, and the others follow in the order of the names. For one statistic, `:correlated` comes first.

A statistic can be partly stuck with no warning. If one part of it varies freely, and another waits on a change that the shuffles seldom make (see "How long to shuffle"), its samples look settled and still lean toward your graph.

Rounding that's larger than 10⁻⁸ goes unwarned, and the values can't tell rounding from a statistic that's really tiny. So in your measure, round a noisy statistic to the places that you trust, and scale up a tiny one.

A report prints as a table, with its p-values rounded up, and then the warnings as sentences, one on each line. The table, the warnings and the failures all print a name the same way: a control character, line separator or direction override becomes U+FFFD, and an invisible direction mark is left out. The name that you read from any of them is exactly as you gave it.

`compare` fails with a `BadComparison` for fewer than two samples, no names or a repeated name, or if the measure returns the wrong count of numbers or one that isn't finite. A failure of `measure` or `below` is passed on.

## How long to shuffle

In the long run, every graph that meets your conditions is equally likely. So that all of them can be reached, a shuffle also turns directed triangles round and, while any edge is frozen or any pair is forbidden, sometimes exchanges ends among three or more edges.

No number of attempts is known to be enough for every graph. It's usual to make 10 to 100 for each edge. Dense graphs need more, and so do those with many frozen edges or forbidden pairs. So look at how many swaps were made, and check that your statistic has settled, as a comparison's warnings help you to. Fix the number of attempts before you sample, since stopping after a number of *successful* swaps is biased.

Those checks can miss a change that swaps of two edges can't make. It may stay unmade while other swaps succeed, and your samples then lean toward the graph that you began with. With m movable edges:
- Turning one particular directed triangle takes about m²/3 attempts. In one graph of 5,000 edges, 100 attempts for each edge turned its triangle in 5% of samples, where half would be fair, though most attempts made a swap.
- One particular exchange of k edges, past frozen edges or forbidden pairs, can take mᵏ attempts or more. That matters in small graphs too. With six nodes on each side and 24 of 30 edges frozen, the only possible change can take 1.5 million, and so it can with six edges and 24 pairs forbidden.

On one core, a graph of two million edges takes under half a second to build, or two seconds if it's directed, and about 0.5 µs for each attempt. Staying connected takes a search for each swap: about 8 µs with 100,000 well-linked nodes. In a ring or a tree, that search can cover the whole graph, so a shuffle's time grows with the square of the size, or a little faster. Ten attempts for each edge take 11 seconds for a ring of 10,000, and five minutes for one of 40,000. A swap at a hub also takes time in proportion to the hub's degree.

## What's proved and what's tested

The proofs cover calls that return, and none says that a call does. The small graphs in the tests are all or some of those with up to six nodes (four if directed, three by four if two-sided).

### Graphs

| Rule | What's proved | What's only tested |
|-|-|-|
| Degrees and edges | Every graph's edges give each node exactly its degree, which no swap or shuffle changes. No graph has a self-loop, a repeated edge or an edge to an unknown node. | |
| Your own graph | `from_edges` refuses too many nodes, with the right count, before it begins the graph. Otherwise it gives just your edges, or names one that really is a self-loop, repeated or to an unknown node. | |
| Refusals | Degrees are refused only if no graph fits them (no connected one, for the `_connected` calls). They break the rule that the `Violation` names, and its numbers are right. Building fails exactly when checking gives a `Violation`, and with the same one. | Which of several broken rules is told, and which nodes are named, are tested on small and random graphs. Wording is tested on examples. |
| Building | Accepted degrees meet the textbook conditions: sizes, ranges, parity or sums, and the inequality for every group of highest-degree nodes. For the `_connected` calls, they also give enough edges and no isolated node. | Every impossible list is refused, and every other is built without a panic. That's tested on small and random graphs, and by the known counts of undirected lists of up to ten nodes. |
| Frozen edges | A frozen edge stays through every swap and shuffle. | |
| Forbidden pairs | A forbidden pair is never an edge, and stays forbidden until it's allowed. A new graph has none. `forbid` accepts exactly the pairs that could be edges and aren't, or else gives a true reason and changes nothing. It and `allow` affect just the pair named, and no edge. | |
| Staying connected | `keep_connected` accepts exactly the undirected graphs whose nodes can't be split into two groups with no edge between them. Those, and the graphs from `build_connected`, stay so through every swap and shuffle. | |
| Swaps | A swap is made exactly when it names two different edges that are there and not frozen, its new edges aren't self-loops, forbidden or there already, and it wouldn't disconnect a graph that's kept connected. It changes just those two. A rejected swap changes no edge, and its reason and any edge that it names are right. | |

### Shuffles and comparisons

| Rule | What's proved | What's only tested |
|-|-|-|
| Fair shuffles | Nothing is, not even that an edge moves. | A shuffle can reach every graph that meets the conditions, and favors none. That's tested on small graphs alone, by sampling and by the exact odds of swaps of up to four edges. One family of graphs of each kind shows that swaps of up to 40 can be made, and graphs of about 1,000 edges show that any edge or triangle can be picked. |
| Attempts and seeds | | A shuffle makes every attempt, counts those that changed the graph, and passes on a failure of your numbers. It retries no rejected swap, in graphs of up to 3,000 edges. A few seeds give their recorded graphs and reports. |
| Samples | Every measured graph has your graph's shape and degrees, and keeps its frozen edges and forbidden pairs. It's connected if yours is kept so. A comparison that succeeds calls the measure exactly N + 1 times. | The chain's order is tested against a plain version on random inputs. |
| P-values and other numbers | Each tail counts your graph and every sample that's at least as extreme. Counted that way, at most k of a chain's graphs rank in its top k, or its bottom k, even with ties. Holm's correction never lowers a count. | A p-value doesn't overstate surprise, by the exact odds of chains of up to five small graphs of each kind, and on 4,000 random graphs of 40 nodes. A report's numbers, including Holm's, match plain versions on random inputs. Ties and extreme values are tested on examples. |
| Warnings | If every sample ties with the observed value, the report has `:no_swaps` if it counts no swap, and otherwise that statistic's `:never_changed`. If some don't tie, and no two values differ by more than 10⁻⁸, it has its `:maybe_rounding`. | Which values tie, just which warnings there are, and their order are tested against a plain version on random inputs. |
| Failed comparisons | Fewer than two samples, no names or a repeated name is refused before anything is measured or drawn. Your measure is blamed only for a fault that its latest answer had. | The rest is tested on examples. |
| Printing | | The table is tested on examples. Random names break no line, and print the same way in the table, the warnings and the failures. |

Three rules are checked on every call, with a panic if one is false: a built graph has the degrees that you asked for, one from `build_connected` is connected, and each of your random numbers is in range. Neither the code that builds a graph, nor the known theorem that the textbook conditions are enough for one, is proved here. If either were wrong, `build` would panic, and not give a wrong graph.

The compiler checks that a comparison can't change your graph, and that building, shuffling and comparing use no clock, file or random numbers of their own.

`stet prove --thorough` runs the proofs, and `stet test --thorough --scripts` runs the tests and two scripts. test/readme.sh runs and proves this page's examples from another project. test/large.stet checks and times graphs with a million nodes, a million forbidden pairs, just the most nodes and, from `build`, more than that. It needs 4 GB.
