// Builds graphs in which each node has a requested number of links, explains impossible requests,
// rewires graphs without changing those numbers, and compares a graph with rewired ones.

pub module

import ./construct
import ./feasibility { is_true_of, is_true_of_connected }
import ./graph
import ./report
import ./request

pub type Degrees = request.Degrees

pub type Graph = graph.Graph
pub type Edge = graph.Edge
pub type Shape = graph.Shape
pub type NodeCount = graph.NodeCount
pub type BadEdge = graph.BadEdge
pub type BadPair = graph.BadPair
pub type NoSuchEdge = graph.NoSuchEdge
pub type NotConnected = graph.NotConnected
pub type Rejection = graph.Rejection

pub type Comparison = report.Comparison
pub type Statistic = report.Statistic
pub type Warning = report.Warning
pub type BadComparison = report.BadComparison

pub type Violation = feasibility.Violation
pub type OutOfRange = feasibility.OutOfRange
pub type DegreeKind = feasibility.DegreeKind
pub type Shortfall = feasibility.Shortfall

// Returns the rule that these degrees break, or none if some graph has them.
pub fn check(degrees: Degrees) -> Violation? {
  claim if result is some(violation) { is_true_of(violation, degrees) }
  claim if result is not none { not is_possible(degrees) }
  claim if result is none { feasibility.meets_conditions(degrees) }

  violation = try feasibility.check(degrees)
  prove every other: Graph { other.degrees != degrees } by {
    feasibility.no_graph_breaks(other, violation)
  }

  violation
}

// Returns the rule that these degrees break, or none if some connected, undirected graph has them.
pub fn check_connected(degrees: [Int]) -> Violation? {
  claim if result is some(violation) { is_true_of_connected(violation, degrees) }
  claim if result is not none { not can_be_connected(degrees) }
  claim if result is none { feasibility.meets_connected_conditions(degrees) }

  violation = try feasibility.check_connected(degrees)
  prove every other: Graph {
    if other.is_connected() and other.degrees is :undirected(list) { list != degrees }
  } by {
    if other.degrees is :undirected(own) {
      feasibility.no_connected_graph_breaks(other, own, violation)
    }
  }

  violation
}

// Returns a graph with exactly these degrees, or fails with the rule that they break. The same
// degrees always give the same graph, which is far from a typical one until it's shuffled.
pub fn build(degrees: Degrees) -> Graph fails Violation uses nothing {
  // The construction isn't proved. Its answer is checked on every call, so these claims don't rule
  // out a panic on degrees that `check` accepts.
  claim if succeeds { result.degrees == degrees }
  claim if succeeds { result.is_free() }
  claim succeeds == is_possible(degrees)
  claim fails == (check(degrees) is not none)
  claim if fails violation {
    check(degrees) == violation and is_true_of(violation, degrees)
  }

  if check(degrees) is some(violation) { fail violation }
  built = graph.make_graph(shape_of(degrees), construct.edges_for(degrees)) catch bad {
    panic("the construction went wrong: {bad}")
  }

  if built.degrees != degrees { panic("the construction gave a node the wrong degree") }
  built
}

// Returns a connected, undirected graph with these degrees, which swaps and shuffles keep
// connected.
pub fn build_connected(degrees: [Int]) -> Graph fails Violation uses nothing {
  claim if succeeds { result.degrees is :undirected(list) and list == degrees }
  claim if succeeds { result.is_kept_connected() and result.is_connected() }
  claim if succeeds {
    every pair: Edge { not result.is_forbidden(pair) }
  }

  claim succeeds == can_be_connected(degrees)
  claim fails == (check_connected(degrees) is not none)
  claim if fails violation {
    check_connected(degrees) == violation and is_true_of_connected(violation, degrees)
  }

  if check_connected(degrees) is some(violation) { fail violation }
  var built = build(:undirected(degrees))
  built.keep_connected() catch problem { panic("the construction went wrong: {problem}") }
  built
}

fn shape_of(degrees: Degrees) -> Shape {
  match degrees {
    :undirected(list) => :undirected(list.size)
    :directed(outgoing, _) => :directed(outgoing.size)
    :two_sided(left, right) => :two_sided(left.size, right.size)
  }
}

// The claims above are written in these terms.

spec fn is_possible(degrees: Degrees) -> Bool {
  any built: Graph { built.degrees == degrees }
}

spec fn can_be_connected(degrees: [Int]) -> Bool {
  any built: Graph {
    built.is_connected() and built.degrees is :undirected(list) and list == degrees
  }
}
