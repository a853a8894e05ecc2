// Asks whether a small network of friends has more triangles than its degrees alone would explain.

import degrees { Graph }
import random

const people = 12
const samples = 999

// Three circles of four friends, with one friendship between each two circles.
fn friendships() -> List<(Int, Int)> {
  var edges: List<(Int, Int)> = [(0, 5), (4, 9), (8, 1)]
  for a in 0..people {
    for b in a + 1..people {
      if a / 4 == b / 4 { edges.push((a, b)) }
    }
  }

  edges
}

fn count_triangles(graph: Graph) -> Int {
  var count = 0
  for (a, b) in graph.edges() {
    for c in b + 1..people { count += Int(graph.has((a, c)) and graph.has((b, c))) }
  }

  count
}

fn main() {
  var graph = Graph.from_edges(:undirected(people), friendships())
  observed = count_triangles(graph)
  Console.print("The network has {graph.edge_count()} friendships and {observed} triangles.")

  // Compare it only with connected networks in which 0 and 5 are still friends.
  graph.keep_connected()
  graph.freeze((0, 5))

  var rng = random.new(2027)
  attempts = 20 * graph.edge_count()
  report = graph.compare(samples, attempts, n => rng.below(n), ["triangles"], sample => {
    [F64(count_triangles(sample))]
  })

  Console.print("{report.swaps_made} of {report.swaps_attempted} attempts made a swap.")
  Console.print("{report}")

  if degrees.check(:undirected([3, 3, 1, 1])) is some(violation) {
    Console.print("No network has the degrees 3, 3, 1, 1: {violation}.")
  }
}
