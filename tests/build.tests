import degrees { Degrees, Shape, build, build_connected, check, check_connected }
import random
import ./model

expect build(:undirected([])).edges() == []
expect build(:undirected([1, 3, 1, 1, 0])).edges() == [(0, 1), (1, 2), (1, 3)]
expect build(:directed([2, 0, 1], [1, 1, 1])).edges() == [(0, 1), (0, 2), (2, 0)]
expect build(:two_sided([2, 1], [1, 2])).edges() == [(0, 0), (0, 1), (1, 1)]
expect build(:undirected([1, 1, 1])) fails :odd_sum(3)

fn expect_built(shape: Shape, request: Degrees) {
  edges = build(request).edges()
  expect model.is_simple(shape, edges) and model.degrees_of(shape, edges) == request
}

test "every small possible request is built" {
  shape = each(model.small_shapes())
  for request in model.all_requests(shape) {
    if check(request) is none { expect_built(shape, request) }
  }
}

// Every list of this size whose degrees go down from at most `largest`.
fn descending_lists(size: Size, largest: Int) -> List<List<Int>> {
  var lists: List<List<Int>> = [[]]
  for _ in 0..size {
    lists = lists.flat_map(list => List.filled_by((list.last() else largest) + 1, n => list + [n]))
  }

  lists
}

// The counts are those of OEIS A004251 and A007721.
test "as many lists are built as are known to be possible" {
  (nodes, possible, connected) =
    each((7, 342, 236), (8, 1_213, 863), (9, 4_361, 3_137), (10, 16_016, 11_636))
  var rng = random.new(1), lists = descending_lists(nodes, nodes - 1)
  for edit list in lists { rng.shuffle(edit list) }

  lists.retain(list => check(:undirected(list)) is none)
  expect lists.size == possible
  for list in lists { expect_built(:undirected(nodes), :undirected(list)) }

  lists.retain(list => check_connected(list) is none)
  expect lists.size == connected
  for list in lists {
    expect model.is_connected(nodes, build_connected(list).edges())
  }
}

test "the degrees of a larger graph are built" (seed: Int) {
  var rng = random.new(seed)
  nodes = rng.between(5, 40)
  for shape in [Shape.undirected(nodes), :directed(nodes), :two_sided(nodes, rng.below(40))] {
    expect_built(shape, model.degrees_of(shape, model.random_edges(shape, edit rng)))
  }
}

test "any request is built or refused" (request: Degrees) {
  graph = build(request) catch violation {
    expect check(request) == violation
    return
  }

  expect model.degrees_of(graph.shape, graph.edges()) == request
}
