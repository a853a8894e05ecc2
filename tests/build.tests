import degrees { Degrees, Shape, build, check }
import random
import ./model

expect build(:undirected([])).edges() == []
expect build(:undirected([1, 3, 1, 1, 0])).edges() == [(0, 1), (1, 2), (1, 3)]
expect build(:directed([2, 0, 1], [1, 1, 1])).edges() == [(0, 1), (0, 2), (2, 0)]
expect build(:two_sided([2, 1], [1, 2])).edges() == [(0, 0), (0, 1), (1, 1)]
expect build(:undirected([1, 1, 1])) fails :odd_sum(3)

fn expect_built(shape: Shape, request: Degrees) {
  edges = build(request).edges()
  expect model.is_simple(shape, edges) and model.degrees_of(shape, edges) == request
}

test "every small possible request is built" {
  shape = each(model.small_shapes())
  for request in model.all_requests(shape) {
    if check(request) is none { expect_built(shape, request) }
  }
}

test "the degrees of a larger graph are built" (seed: Int) {
  var rng = random.new(seed)
  nodes = rng.between(5, 40)
  for shape in [Shape.undirected(nodes), :directed(nodes), :two_sided(nodes, rng.below(40))] {
    expect_built(shape, model.degrees_of(shape, model.random_edges(shape, edit rng)))
  }
}

test "any request is built or refused" (request: Degrees) {
  graph = build(request) catch violation {
    expect check(request) == violation
    return
  }

  expect model.degrees_of(graph.shape, graph.edges()) == request
}
