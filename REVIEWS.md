# Reviews

The owner has since settled all the questions in the two reviews below. README.md has the rules that came of them, for warnings, the most nodes and the printing of names.

## 2027-01-07, of commit 6c285d8

No bug was found.

### What was tried
All of it ran in separate projects that import the package. Answers were checked by independent code in Python.
- **Building.** 100,000 lists of up to 30 nodes, of every kind and connected too, with many ties and many on the edge of being impossible. Each was refused or built as the textbook's inequalities say, and each built graph had its degrees.
- **Fairness.** 240 graphs of up to eight nodes (six a side if two-sided), with mixes of frozen edges, forbidden pairs and staying connected, against a list of every graph that fits. No sample broke a condition. Two were uneven at 2,000 attempts for each shuffle, and even at 200,000.
- **Reports.** 5,000 comparisons against exact fractions, with ties, large offsets and values from 5e-324 to 1e303, and their printed tables. All agreed, except that a mean can lose a value that's over 300 powers of ten below the largest. Names that are empty, long or wide keep to their line of the table. A line break or an escape code in a name is replaced there, but a warning prints it as it is.
- **Size.** Stars, matchings, complete graphs and tournaments of up to two million edges, nearly a million forbidden pairs in regular patterns, and freezing two million edges. Each build, and each million attempts, took under a second.
- **Importing.** A project with the README's example proves and releases.

### For the owner to decide
README.md names both of these gaps, and neither breaks a rule, but each could hurt a user.

1. **With forbidden pairs, a comparison can miss a strong pattern and give no warning.**
   - Input: a two-sided graph with 330 nodes a side. Nodes 0 to 29 form ten groups of three, the other 300 form one group, and every pair across two groups is forbidden. In a small group, left node i is linked to right node i, and forbidden from the right node two further round its group. In the large group, each left node is linked to the right node of its own number and the next two round the group. It's compared on the number of edges (i, i) with i below 30, by 999 samples and 93,000 attempts for each shuffle, which is 100 for each edge.
   - A fair answer: each small group has two equally likely forms, so the mean is 15, and the observed 30 has a chance of 1 in 1,024.
   - What it did: in four runs of five, it gave a mean of 30, a deviation of 0, every p-value 1 and no warning, while 77% of the attempts made a swap. The fifth gave a mean of 29.3, and warned. So the runs that mixed least are the ones that don't warn, and they read as if the conditions fixed the statistic.
   - To decide: should a report warn when swaps were made but a statistic never changed? Should a shuffle find such changes sooner?
2. **Memory goes by the highest node number.** `from_edges` with two edges takes 760 MB for 100 million nodes. For 10¹⁵ nodes, as when database ids are used as node numbers, it ends the program for lack of memory, and doesn't return a failure. To decide: is the README's advice to number nodes without gaps enough?

Two other named gaps are as described, and need no decision. Ten attempts for each edge of a connected ring of 40,000 took 157 seconds, and the owner has already said that staying connected has no promised speed. A comparison whose total of attempts doesn't fit in an Int panics, but no run that makes so many could finish.

## 2027-01-07, a second review, of commit 5b24e24

No bug was found. This one looked where the review above didn't, and its two questions are still open.

### What was tried
All of it ran in separate projects that import the package.
- **Mixed calls.** 6,000 graphs of every kind, of up to eight nodes (eight a side if two-sided), each given a random run of freezes, forbids, their undoing, `keep_connected`, swaps, shuffles and comparisons. Some named nodes just out of range or at the ends of an Int, and some sources of numbers were stuck on one end or failed partway. After each of about 675,000 calls the graph agreed with a model in Python, and 260,000 measured graphs met their conditions. Only seven of the direct swaps were rejected for disconnecting, so this says little about that.
- **Other callers.** A comparison inside a measure, a measure that writes a file, a source that fails with the package's own `Rejection`, and 32 comparisons of one graph in tasks, which gave the same samples as one after another. Those projects prove, and so does one with claims of its own about a shuffle, under `must only panic explicitly`.
- **Time and memory.** An attempt took 0.1 to 0.4 µs at 36 sizes around those where a hash set might grow, with node numbers 65,536 apart, and all through 160 million attempts. Forbidding and allowing four million pairs three times left no trace in a shuffle. Directed lists of two million nodes, sorted either way, and a tree of that size each built in under two seconds. With two million edges, 20,000 samples took no more memory to speak of than 10.

### For the owner to decide
Neither breaks a rule, but each could hurt a user.

1. **Rounding in a measure can be reported as a strong pattern, if the true value is near 0.** The rule for ties goes by the values' own size, as the ticket asked, so it allows for no rounding there.
   - Input: `build` an undirected graph of 3,600 nodes, where node i has degree 1 + i mod 9. Add up 1/degree(a) + 1/degree(b) over `edges()`, which is exactly 3,600 in every graph with those degrees. Compare on that sum, and on the sum less 3,600, by 999 samples and 10 attempts for each edge.
   - A fair answer: neither can vary, so every p-value is 1.
   - What it did: that, for the sum. For the sum less 3,600, each of five runs gave a z-score over 8, an upper p-value of 0.001 and no warning. The only sign is that the observed value is 1.5e-10. Someone who measures a difference from an expected value, not knowing that the degrees fix it, could report that as a finding.
   - To decide: should a caller be able to say how small a difference is a tie, or should the README tell them to round such a statistic?
2. **The first question above isn't only about forbidden pairs.** README.md names these slow changes too, and a comparison misses them in the same way. In each input, ten groups have two equally likely forms, so the observed value has a chance of 1 in 1,024.
   - Frozen edges: take that question's graph, with its 18,840 forbidden pairs linked and frozen instead. With the same samples and attempts, all five runs gave a deviation of 0, every p-value 1 and no warning, while 77% of the attempts made a swap.
   - No conditions at all: a directed graph of 3,030 nodes. Nodes 0 to 29 form ten triangles 3i→3i+1→3i+2→3i, and each points to every node above its own triangle. Each of the other 3,000 points to the next three round a ring of them. It's compared on the number of edges 3i→3i+1 with i below 10, by 99 samples and 10 attempts for each edge. Three runs of five gave a deviation of 0, every p-value 1 and no warning, and the other two warned. Under 1% of the attempts made a swap.
   - To decide: the same as there. A warning for a statistic that never changed would flag all of these runs, and a remedy for forbidden pairs alone would not.

One more named gap is as described, and needs no decision. In a graph that's kept connected, with ten hubs and 80,000 leaves, ten attempts for each edge took 74 seconds, and the owner has said that this has no promised speed.
