import degrees { Graph, NoSuchEdge, Shape }
import random
import ./model

test "a frozen edge can't be swapped until it's unfrozen" {
  var graph = Graph.from_edges(:undirected(4), [(0, 1), (2, 3)])
  graph.freeze((3, 2))
  graph.freeze((2, 3))
  expect graph.is_frozen((2, 3)) and not graph.is_frozen((0, 1))
  expect graph.swap((0, 1), (2, 3)) fails :frozen((2, 3))
  expect graph.swap((3, 2), (0, 1)) fails :frozen((3, 2))
  expect graph.edges() == [(0, 1), (2, 3)] and graph.edge_count() == 2

  graph.unfreeze((2, 3))
  graph.unfreeze((0, 1))
  graph.swap((0, 1), (2, 3))
  expect graph.edges() == [(0, 3), (1, 2)]
}

test "a swap can't repeat a frozen edge" {
  var graph = Graph.from_edges(:directed(4), [(0, 1), (2, 3), (0, 3)])
  graph.freeze((0, 3))
  expect graph.swap((0, 1), (2, 3)) fails :repeated((0, 3))
}

test "only an edge of the graph can be frozen or unfrozen" {
  var graph = Graph.from_edges(:directed(2), [(0, 1)])
  expect graph.freeze((1, 0)) fails NoSuchEdge { edge: (1, 0) }
  expect graph.unfreeze((1, 0)) fails NoSuchEdge { edge: (1, 0) }
  expect "{NoSuchEdge { edge: (1, 0) }}" == "the graph has no edge (1, 0)"
}

test "frozen edges are still there after a shuffle" (seed: Int) {
  var rng = random.new(seed)
  nodes = rng.below(15)
  share = rng.float()
  for shape in [Shape.undirected(nodes), :directed(nodes), :two_sided(nodes, rng.below(15))] {
    before = model.random_edges(shape, edit rng)
    frozen = before.filter(_ => rng.chance(share))
    var graph = Graph.from_edges(shape, before)
    for edge in frozen { graph.freeze(edge) }
    _ = graph.shuffle(300, n => rng.below(n))

    after = graph.edges()
    expect after.filter(edge => graph.is_frozen(edge)) == frozen
    expect model.is_simple(shape, after)
    expect model.degrees_of(shape, after) == model.degrees_of(shape, before)
  }
}
