import degrees { Degrees, Edge, Graph, Shape, build }
import random
import ./model

fn shuffled(take graph: Graph, attempts: Size, seed: Int) -> List<Edge> {
  var rng = random.new(seed)
  _ = graph.shuffle(attempts, n => rng.below(n))
  graph.edges()
}

test "a shuffled graph is simple, and has the same degrees" (seed: Int) {
  var rng = random.new(seed)
  nodes = rng.below(25)
  for shape in [Shape.undirected(nodes), :directed(nodes), :two_sided(nodes, rng.below(25))] {
    before = model.random_edges(shape, edit rng)
    after = shuffled(Graph.from_edges(shape, before), 300, seed)
    expect model.is_simple(shape, after)
    expect model.degrees_of(shape, after) == model.degrees_of(shape, before)
  }
}

test "the caller's numbers decide the result" {
  graph = build(:undirected(List.filled(20, 3)))
  expect shuffled(graph, 100, 1) == shuffled(graph, 100, 1)
  expect shuffled(graph, 100, 1) != shuffled(graph, 100, 2)
}

test "the count is of the attempts that changed the graph" {
  var rng = random.new(1), graph = build(:directed([2, 2, 1, 1, 1], [1, 1, 1, 2, 2]))
  for _ in 0..200 {
    before = graph.edges()
    made = graph.shuffle(1, n => rng.below(n))
    expect made == Int(graph.edges() != before)
  }
}

test "a graph that's the only one with its degrees is left as it is" {
  graph = build(:undirected(each([], [0, 0], [1, 1], [3, 1, 1, 1], [3, 3, 3, 3])))
  expect shuffled(graph, 100, 1) == graph.edges()
}

data OutOfNumbers {}

test "a source of numbers may fail, and the swaps before that stay made" {
  var graph = Graph.from_edges(:two_sided(2, 2), [(0, 0), (1, 1)]), numbers: List<Int> = [0, 0, 1]
  expect graph.shuffle(5, _ => numbers.pop() else fail OutOfNumbers {}) fails OutOfNumbers {}
  expect graph.edges() == [(0, 1), (1, 0)]
}
