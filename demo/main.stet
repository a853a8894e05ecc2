// Asks whether a small network of friends has more triangles than its degrees alone would explain.

import degrees { Graph }
import random

const people = 12
const samples = 1_000

// Three circles of four friends, with one friendship between each two circles.
fn friendships() -> List<(Int, Int)> {
  var edges: List<(Int, Int)> = [(0, 5), (4, 9), (8, 1)]
  for a in 0..people {
    for b in a + 1..people {
      if a / 4 == b / 4 { edges.push((a, b)) }
    }
  }

  edges
}

fn count_triangles(graph: Graph) -> Int {
  var count = 0
  for (a, b) in graph.edges() {
    for c in b + 1..people { count += Int(graph.has((a, c)) and graph.has((b, c))) }
  }

  count
}

fn main() {
  var graph = Graph.from_edges(:undirected(people), friendships())
  observed = count_triangles(graph)
  Console.print("The network has {graph.edge_count()} friendships and {observed} triangles.")

  // Compare it only with connected networks in which 0 and 5 are still friends.
  graph.keep_connected()
  graph.freeze((0, 5))

  var rng = random.new(2027), total = 0, as_many = 0
  for _ in 0..samples {
    _ = graph.shuffle(20 * graph.edge_count(), n => rng.below(n))
    triangles = count_triangles(graph)
    total += triangles
    as_many += Int(triangles >= observed)
  }

  mean = F64(total) / F64(samples)
  Console.print("Shuffled, it has {mean.to_fixed(1)} triangles on average.")
  Console.print("{as_many} of {samples} shuffles had {observed} or more.")

  if degrees.check(:undirected([3, 3, 1, 1])) is some(violation) {
    Console.print("No network has the degrees 3, 3, 1, 1: {violation}.")
  }
}
