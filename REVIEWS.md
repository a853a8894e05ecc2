# Reviews

## 2027-01-07, of commit 6c285d8

No bug was found.

### What was tried
All of it ran in separate projects that import the package. Answers were checked by independent code in Python.
- **Building.** 100,000 lists of up to 30 nodes, of every kind and connected too, with many ties and many on the edge of being impossible. Each was refused or built as the textbook's inequalities say, and each built graph had its degrees.
- **Fairness.** 240 graphs of up to eight nodes (six a side if two-sided), with mixes of frozen edges, forbidden pairs and staying connected, against a list of every graph that fits. No sample broke a condition. Two were uneven at 2,000 attempts for each shuffle, and even at 200,000.
- **Reports.** 5,000 comparisons against exact fractions, with ties, large offsets and values from 5e-324 to 1e303, and their printed tables. All agreed, except that a mean can lose a value that's over 300 powers of ten below the largest. Names that are empty, long or wide keep to their line of the table. A line break or an escape code in a name is replaced there, but a warning prints it as it is.
- **Size.** Stars, matchings, complete graphs and tournaments of up to two million edges, nearly a million forbidden pairs in regular patterns, and freezing two million edges. Each build, and each million attempts, took under a second.
- **Importing.** A project with the README's example proves and releases.

### For the owner to decide
README.md names both of these gaps, and neither breaks a rule, but each could hurt a user.

1. **With forbidden pairs, a comparison can miss a strong pattern and give no warning.**
   - Input: a two-sided graph with 330 nodes a side. Nodes 0 to 29 form ten groups of three, the other 300 form one group, and every pair across two groups is forbidden. In a small group, left node i is linked to right node i, and forbidden from the right node two further round its group. In the large group, each left node is linked to the right node of its own number and the next two round the group. It's compared on the number of edges (i, i) with i below 30, by 999 samples and 93,000 attempts for each shuffle, which is 100 for each edge.
   - A fair answer: each small group has two equally likely forms, so the mean is 15, and the observed 30 has a chance of 1 in 1,024.
   - What it did: in four runs of five, it gave a mean of 30, a deviation of 0, every p-value 1 and no warning, while 77% of the attempts made a swap. The fifth gave a mean of 29.3, and warned. So the runs that mixed least are the ones that don't warn, and they read as if the conditions fixed the statistic.
   - To decide: should a report warn when swaps were made but a statistic never changed? Should a shuffle find such changes sooner?
2. **Memory goes by the highest node number.** `from_edges` with two edges takes 760 MB for 100 million nodes. For 10¹⁵ nodes, as when database ids are used as node numbers, it ends the program for lack of memory, and doesn't return a failure. To decide: is the README's advice to number nodes without gaps enough?

Two other named gaps are as described, and need no decision. Ten attempts for each edge of a connected ring of 40,000 took 157 seconds, and the owner has already said that staying connected has no promised speed. A comparison whose total of attempts doesn't fit in an Int panics, but no run that makes so many could finish.
