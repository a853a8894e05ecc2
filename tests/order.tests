// Checks which rule a request is told, when it breaks several.

import degrees { DegreeKind, Degrees, OutOfRange, Shape, Shortfall, Violation }
import random
import ./model

// Every rule that the request breaks, in the order that NOTES.md gives.
fn broken_rules(request: Degrees) -> List<Violation> {
  match request {
    :undirected(list) => {
      ranges(:undirected, list, list.size - 1)
        + only_if(list.sum() % 2 != 0, :odd_sum(list.sum()))
        + shortfalls(request, list).map(short => Violation.erdos_gallai(short))
    }
    :directed(a, b) => {
      only_if(a.size != b.size, :unequal_sizes(a.size, b.size))
        + ranges(:outgoing, a, a.size - 1)
        + ranges(:incoming, b, b.size - 1)
        + only_if(a.sum() != b.sum(), :unequal_sums(a.sum(), b.sum()))
        + shortfalls(request, a).map(short => Violation.fulkerson(short))
    }
    :two_sided(a, b) => {
      ranges(:left, a, b.size)
        + ranges(:right, b, a.size)
        + only_if(a.sum() != b.sum(), :unequal_sums(a.sum(), b.sum()))
        + shortfalls(request, a).map(short => Violation.gale_ryser(short))
    }
  }
}

fn broken_connected_rules(list: [Int]) -> List<Violation> {
  edges = list.sum() / 2
  broken_rules(:undirected(list))
    + numbers(list.size)
      .flat_map(node => only_if(list.size > 1 and list[node] == 0, :isolated(node)))
    + only_if(edges < list.size - 1, :too_few_edges(edges, list.size - 1))
}

fn numbers(count: Size) -> List<Int> { List.filled_by(count, n => n) }

fn only_if(is_broken: Bool, violation: Violation) -> List<Violation> {
  if is_broken { [violation] } else { [] }
}

fn ranges(kind: DegreeKind, list: [Int], partners: Int) -> List<Violation> {
  numbers(list.size)
    .filter(node => not (0 <= list[node] <= partners))
    .map(node => Violation.out_of_range(OutOfRange { kind, node, degree: list[node], partners }))
}

// Tries the k nodes of highest degree for each k, with a tie going to the lower number.
fn shortfalls(request: Degrees, list: [Int]) -> List<Shortfall> {
  ranked = numbers(list.size).sorted_by(node => (-list[node], node))
  numbers(list.size)
    .map(last => ranked[..=last].sorted())
    .map(nodes => Shortfall {
      nodes,
      needed: nodes.sum(n => list[n]),
      available: bound(request, nodes),
    })
    .filter(short => short.needed > short.available)
}

// The right side of the textbook's inequality.
fn bound(request: Degrees, nodes: [Int]) -> Int {
  k = nodes.size
  match request {
    :undirected(list) =>
      numbers(list.size).sum(n => if nodes.has(n) { k - 1 } else { min(list[n], k) })
    :directed(_, incoming) =>
      numbers(incoming.size).sum(n => min(incoming[n], k - Int(nodes.has(n))))
    :two_sided(_, right) => right.sum(degree => min(degree, k))
  }
}

fn expect_first_rule(request: Degrees) {
  expect degrees.check(request) == broken_rules(request).first()
  if request is :undirected(list) {
    expect degrees.check_connected(list) == broken_connected_rules(list).first()
  }
}

test "a small request is told the first rule that it breaks" {
  shape = each(Shape.undirected(5), :undirected(6), :directed(4), :two_sided(3, 4))
  for request in model.all_requests(shape) { expect_first_rule(request) }
}

test "sizes and ranges come before the other rules" {
  lists = numbers(4).flat_map(size => model.all_lists(size, 4)).map(list => list.map(n => n - 1))
  for first in lists {
    expect_first_rule(:undirected(first))
    for second in lists {
      expect_first_rule(:directed(first, second))
      expect_first_rule(:two_sided(first, second))
    }
  }
}

test "a larger request with many ties is told the first rule that it breaks" (seed: Int) {
  var rng = random.new(seed)
  nodes = rng.between(7, 60)
  choices = List.filled_by(3, _ => rng.below(nodes))
  first = List.filled_by(nodes, _ => choices[rng.below(3)])
  var second = copy first
  rng.shuffle(edit second)
  for request in [Degrees.undirected(first), :directed(first, second), :two_sided(first, second)] {
    expect_first_rule(request)
  }
}
