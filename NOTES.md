# Notes

## Rules that must always hold
1. Every node has exactly the degree that I asked for, however much the graph is shuffled.
2. No graph has a self-loop or a repeated edge.
3. A list is refused only if no graph fits it, and the refusal names a rule that the list really breaks.
4. My graph, and every sample in a comparison, meets all my conditions. An edge that I froze stays where it is, a graph that I asked to keep connected stays connected, and a pair that I forbade is never an edge until I allow it again.
5. A rejected swap leaves my graph as it was. So does a comparison, even one that fails.
6. A shuffle depends only on my random numbers. It can reach every graph that meets my conditions, including forbidden pairs, and in the long run it favors none. A short one needn't be fair.
7. A p-value never overstates surprise, however short the shuffles. If my graph is itself a fair draw from those that meet its conditions, a p-value is x or less with a chance of at most x.
8. If no sample differs from my graph in a statistic, beyond a tie, the report has a warning that covers it.
9. A printed report has one line of headings, one for each statistic and one for each warning, whatever the names.

## Other rules

### Refusals
- If a request breaks several rules, it's told the first of these: sizes, ranges, parity or sums, the inequality, an isolated node, too few edges. If several nodes are out of range or isolated, it names the lowest, from the first list that has one. The inequality is given at the least k that fails, for the k nodes of highest degree, and a tie goes to the lower number.
- A violation's message names at most ten nodes. Its `Shortfall` has them all.

### Graphs and their conditions
- In a directed graph, an edge from a to b and one from b to a are distinct, so both may be there.
- A graph with no nodes or one node counts as connected.
- Staying connected has no promised speed, and can't be turned off. For a free graph, use `build`, or give the edges to `from_edges`.
- Freezing a frozen edge, or unfreezing one that isn't, does nothing. Both fail for an edge that the graph doesn't have.
- A pair that both names an unknown node and would be a self-loop is refused for the unknown node. A failure to forbid names the pair as it was given, and a rejected swap names it as the swap would have made it.

### Swaps and shuffles
- A swap that would give back the same two edges is rejected as repeating an edge.
- The same calls with the same random numbers give the same graph. The order in which edges were given or frozen is part of that. So is any forbidden pair, even one that no swap could link, until it's allowed again.
- A shuffle of fewer than two movable edges asks for no random numbers. If the caller's source of them fails, the swaps so far stay made.

### Comparisons
- A comparison measures the given graph, draws its place, and then measures the samples before it, nearest first, and those after it. It stops at the first failure.
- A comparison that has several faults is told the first of these: too few samples, no names, a repeated name. Names are compared exactly. A wrong count of numbers is told before one that isn't finite, and of several such numbers, the first is named.
- A comparison's attempts are N times those of one shuffle, even if fewer than two edges can move. Shuffles of no attempts are allowed. A total that doesn't fit in an Int panics.
- In the correlation, the two samples on either side of the given graph count as successive.
- The table rounds p-values up to four significant digits. Other numbers are rounded to the nearest, and keep their whole part and at least four significant digits. The observed value and the mean keep at least as many places as the deviation.
- A deviation or a z-score that's too large for an F64 is infinite.
