import degrees { Degrees, OutOfRange, Shape, Shortfall, Violation, build, check }
import random
import ./model

fn message(request: Degrees) -> Text { check(request).map(why => "{why}") else "possible" }

test message {
  :undirected([])              => "possible"
  :undirected([3, 2, 2, 2, 1]) => "possible"
  :undirected([1, -1])         => "node 1 has degree -1, which must be from 0 to 1"
  :undirected([2, 2])          => "node 0 has degree 2, which must be from 0 to 1"
  :undirected([1, 1, 1])       => "the degrees add up to 3, which is odd, but every edge has two ends"
  :undirected([1, 3, 1, 3])    => "the Erdős–Gallai inequality fails at k = 2: nodes 1, 3 need a total degree of 6, but can have at most 4"
  :directed([0], [])           => "the lists have sizes 1 and 0, but every node needs a degree in each"
  :directed([1], [1])          => "node 0 has out-degree 1, which must be from 0 to 0"
  :directed([1, 1], [0, 2])    => "node 1 has in-degree 2, which must be from 0 to 1"
  :directed([1, 1], [0, 1])    => "the lists add up to 2 and 1, but every edge adds one to each"
  :directed([0, 1], [0, 1])    => "the Fulkerson–Chen–Anstee inequality fails at k = 1: node 1 needs a total out-degree of 1, but can have at most 0"
  :two_sided([1], [])          => "node 0 has left degree 1, which must be from 0 to 0"
  :two_sided([1], [0, 2])      => "node 1 has right degree 2, which must be from 0 to 1"
  :two_sided([2, 0], [2, 0])   => "the Gale–Ryser inequality fails at k = 1: node 0 needs a total left degree of 2, but can have at most 1"
}

test "a message names only the first few nodes" {
  // Twelve left nodes each need both right nodes, and the second can take only eleven.
  request = Degrees.two_sided(List.filled(12, 2) + [0], [13, 11])
  expect message(request).contains("k = 12: nodes 0, 1, 2, 3, 4, 5, 6, 7, 8, 9 and 2 more need")
  expect check(request) is some(:gale_ryser(short)) and short.nodes == List.filled_by(12, n => n)
}

test "a message names all of ten nodes" {
  request = Degrees.two_sided(List.filled(10, 2) + [0], [11, 9])
  expect message(request).contains("k = 10: nodes 0, 1, 2, 3, 4, 5, 6, 7, 8, 9 need")
}

test "a list is refused though its inequality fails only at a large k" {
  // A thousand nodes each need a link to one of the last two, which have room for only 998.
  list = List.filled(1_000, 1_000) + [499, 499]
  short = Shortfall { nodes: List.filled_by(999, n => n), needed: 999_000, available: 998_999 }
  expect check(:undirected(list)) == :erdos_gallai(short)
  expect check(:directed(list, list)) == :fulkerson(short)
  expect check(:two_sided(List.filled(999, 2) + [0], [1_000, 998]))
    == :gale_ryser(Shortfall { ..short, needed: 1_998, available: 1_997 })
}

test "a degree too large to add up is refused" {
  huge = Int.max_value()
  expect check(:undirected([huge, huge])) is some(:out_of_range(_))
  expect check(:directed([0, 0], [huge, huge])) is some(:out_of_range(_))
  expect check(:two_sided([Int.min_value(), -1], [0])) is some(:out_of_range(_))
}

test "a small request is refused exactly when no graph fits it, and for a true reason" {
  shape = each(model.small_shapes())
  possible = Set.of(model.all_graphs(shape).map(edges => model.degrees_of(shape, edges)))
  for request in model.all_requests(shape) {
    violation = check(request)
    expect (violation is none) == possible.has(request)
    if violation is some(why) { expect is_true_of(why, request) }
  }
}

test "any refusal gives a true reason" (request: Degrees) {
  if check(request) is some(why) { expect is_true_of(why, request) }
}

// Moves one link to a node that has at least as many, which takes a list toward being impossible.
fn skew(edit list: List<Int>, partners: Int, edit rng: random.Rng) {
  (from, to) = (rng.below(list.size), rng.below(list.size))
  if 0 < list[from] <= list[to] < partners {
    list[from] -= 1
    list[to] += 1
  }
}

test "a larger request is built until the step that makes it impossible" (seed: Int) {
  var rng = random.new(seed)
  nodes = rng.between(7, 16)
  for shape in [Shape.undirected(nodes), :directed(nodes), :two_sided(nodes, nodes + 3)] {
    var request = model.degrees_of(shape, model.random_edges(shape, edit rng))
    for _ in 0..300 {
      if check(request) is some(why) {
        expect is_true_of(why, request)
        break
      }

      expect model.degrees_of(shape, build(request).edges()) == request
      match edit request {
        :undirected(list) => skew(edit list, nodes - 1, edit rng)
        :directed(first, second) => {
          skew(edit first, nodes - 1, edit rng)
          skew(edit second, nodes - 1, edit rng)
        }
        :two_sided(left, right) => {
          skew(edit left, nodes + 3, edit rng)
          skew(edit right, nodes, edit rng)
        }
      }
    }
  }
}

// Works a violation out again, by the textbook's formula.
fn is_true_of(violation: Violation, request: Degrees) -> Bool {
  match (violation, request) {
    (:out_of_range(bad), _) => is_out_of_range(bad, request)
    (:odd_sum(sum), :undirected(list)) => sum == list.sum() and sum % 2 == 1
    (:unequal_sizes(a, b), :directed(first, second)) =>
      a != b and (a, b) == (first.size, second.size)
    (:unequal_sums(a, b), :directed(first, second) | :two_sided(first, second)) => {
      a != b and (a, b) == (first.sum(), second.sum())
    }
    (:erdos_gallai(short), :undirected(list)) => {
      k = short.nodes.size
      bounds =
        List.filled_by(list.size, n => if short.nodes.has(n) { k - 1 } else { min(list[n], k) })
      exceeds(short, list, bounds)
    }
    (:fulkerson(short), :directed(outgoing, incoming)) => {
      k = short.nodes.size
      bounds = List.filled_by(incoming.size, n => min(incoming[n], k - Int(short.nodes.has(n))))
      exceeds(short, outgoing, bounds)
    }
    (:gale_ryser(short), :two_sided(left, right)) => {
      exceeds(short, left, right.map(degree => min(degree, short.nodes.size)))
    }
    else => false
  }
}

fn exceeds(short: Shortfall, list: [Int], bounds: [Int]) -> Bool {
  Set.of(short.nodes).size == short.nodes.size
    and short.needed == short.nodes.sum(node => list[node])
    and short.available == bounds.sum()
    and short.needed > short.available
}

fn is_out_of_range(bad: OutOfRange, request: Degrees) -> Bool {
  (degree, partners) = match (bad.kind, request) {
    (:undirected, :undirected(list)) => (list[bad.node], list.size - 1)
    (:outgoing, :directed(list, _)) | (:incoming, :directed(_, list)) =>
      (list[bad.node], list.size - 1)
    (:left, :two_sided(list, other)) | (:right, :two_sided(other, list)) =>
      (list[bad.node], other.size)
    else => return false
  }

  bad.degree == degree and bad.partners == partners and not (0 <= degree <= partners)
}
