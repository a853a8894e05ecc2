# Notes

## Open questions about the spec
- **Must a shuffle be fair after the usual number of attempts, or only in the long run?** It's taken to mean the long run. Where only a triangle or a long swap can make a change, 100 attempts for each edge can leave samples badly biased, with no sign of it (README.md, "How long to shuffle"). The alternative is to pick those swaps by following neighbors, which would find them much sooner. It needs neighbor lists in every kind of graph, and would change what each seed gives.
- **How large a sparse graph has to be kept connected?** The spec gives no sizes. Each swap is checked by a search, so shuffling a ring or a tree of 40,000 nodes takes minutes. The alternative is a structure that tracks connectivity as edges change, which would need new proofs.
- **May a shuffle do more than swap two edges?** The spec says "swapping edge ends". Swaps of two edges can't turn a directed triangle round, and can't always get past frozen edges, so some graphs would never come up and a comparison would be biased. So a shuffle also exchanges ends among three or more edges in those two cases.
- **Is "kept connected" about building or shuffling?** It's taken to mean both.
- **Is an edge from a to b repeated by one from b to a?** In a directed graph it isn't, so both may be there.

## Rules that must always hold
1. Every node has exactly the degree that I asked for, however much the graph is shuffled.
2. No graph has a self-loop or a repeated edge.
3. A list is refused only if no graph fits it, and the refusal names a rule that the list really breaks.
4. A rejected swap leaves my graph as it was.
5. An edge that I froze stays where it is.
6. A graph that I asked to keep connected stays connected.
7. A long shuffle favors no graph over another, and depends only on my random numbers.

## Other rules
- If a request breaks several rules, it's told the first of these: sizes, ranges, parity or sums, the inequality, an isolated node, too few edges. If several nodes are out of range or isolated, it names the lowest, from the first list that has one. The inequality is given at the least k that fails, for the k nodes of highest degree, and a tie goes to the lower number.
- A violation's message names at most ten nodes. Its `Shortfall` has them all.
- A graph with no nodes or one node counts as connected.
- A swap that would give back the same two edges is rejected as repeating an edge.
- Freezing a frozen edge, or unfreezing one that isn't, does nothing. Both fail for an edge that the graph doesn't have.
- A graph that's kept connected can't stop being so. For a free one, use `build`, or give its edges to `from_edges`.
- The same calls with the same random numbers give the same graph. The order in which edges were given or frozen is part of that.
- A shuffle of fewer than two movable edges asks for no random numbers. If the caller's source of them fails, the failure is passed on, and the swaps so far stay made.
