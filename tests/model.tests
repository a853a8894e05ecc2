// A slow and obvious account of small graphs, which uses none of the package's code, apart from its
// types.

import degrees { Degrees, Edge, Shape }
import random

// Every edge that such a graph could have, in order.
pub fn possible_edges(shape: Shape) -> List<Edge> {
  match shape {
    :undirected(nodes) => pairs(nodes, nodes).filter(((a, b)) => a < b)
    :directed(nodes) => pairs(nodes, nodes).filter(((a, b)) => a != b)
    :two_sided(left, right) => pairs(left, right)
  }
}

pub fn pairs(firsts: Size, seconds: Size) -> List<Edge> {
  List.filled_by(firsts * seconds, n => (n / seconds, n % seconds))
}

// The edges of every graph of this shape.
pub fn all_graphs(shape: Shape) -> List<List<Edge>> {
  var graphs: List<List<Edge>> = [[]]
  for edge in possible_edges(shape) { graphs.append(graphs.map(edges => edges + [edge])) }
  graphs
}

// A graph whose nodes differ widely in how likely they are to be linked.
pub fn random_edges(shape: Shape, edit rng: random.Rng) -> List<Edge> {
  possible = possible_edges(shape)
  weights = List.filled_by(possible.size + 1, _ => rng.float())
  density = 3.0 * rng.float()
  possible.filter(((a, b)) => rng.float() < density * weights[a] * weights[b])
}

// Whether every edge is possible, and none is there twice.
pub fn is_simple(shape: Shape, edges: [Edge]) -> Bool {
  distinct = Set.of(edges)
  distinct.size == edges.size and Set.of(possible_edges(shape)).has_all(distinct)
}

pub fn degrees_of(shape: Shape, edges: [Edge]) -> Degrees {
  firsts = edges.map(edge => edge.0)
  seconds = edges.map(edge => edge.1)
  match shape {
    :undirected(nodes) => :undirected(tally(nodes, firsts + seconds))
    :directed(nodes) => :directed(tally(nodes, firsts), tally(nodes, seconds))
    :two_sided(left, right) => :two_sided(tally(left, firsts), tally(right, seconds))
  }
}

fn tally(nodes: Size, ends: [Int]) -> List<Int> {
  var counts = List.filled(nodes, 0)
  for node in ends { counts[node] += 1 }
  counts
}

// Every request of this shape in which no node asks for more partners than there are.
pub fn all_requests(shape: Shape) -> List<Degrees> {
  match shape {
    :undirected(nodes) => all_lists(nodes, nodes - 1).map(list => Degrees.undirected(list))
    :directed(nodes) => {
      lists = all_lists(nodes, nodes - 1)
      lists.flat_map(first => lists.map(second => Degrees.directed(first, second)))
    }
    :two_sided(left, right) => {
      seconds = all_lists(right, left)
      all_lists(left, right)
        .flat_map(first => seconds.map(second => Degrees.two_sided(first, second)))
    }
  }
}

pub fn all_lists(size: Size, largest: Int) -> List<List<Int>> {
  var lists: List<List<Int>> = [[]]
  for _ in 0..size {
    lists = lists.flat_map(list => List.filled_by(largest + 1, n => list + [n]))
  }

  lists
}

// The shapes that are small enough to try every graph and every request.
pub fn small_shapes() -> List<Shape> {
  List.filled_by(7, nodes => Shape.undirected(nodes))
    + List.filled_by(5, nodes => Shape.directed(nodes))
    + pairs(4, 5).map(((left, right)) => Shape.two_sided(left, right))
}

pub fn as_listed(shape: Shape, edge: Edge) -> Edge {
  if shape is :undirected(_) { (min(edge.0, edge.1), max(edge.0, edge.1)) } else { edge }
}

// The edges after a swap, if it gives a different simple graph. Both lists are in order.
pub fn swapped(shape: Shape, edges: [Edge], first: Edge, second: Edge) -> List<Edge>? {
  var after = copy edges
  for edge in [first, second] { after.remove(try after.find(as_listed(shape, edge))) }
  for edge in [(first.0, second.1), (second.0, first.1)] { after.push(as_listed(shape, edge)) }
  after.sort()
  if after != edges and is_simple(shape, after) { after } else { none }
}

pub fn is_connected(nodes: Size, edges: [Edge]) -> Bool {
  var reached = List.filled_by(nodes, node => node == 0)
  for _ in 0..nodes {
    for (a, b) in edges {
      if reached[a] or reached[b] { (reached[a], reached[b]) = (true, true) }
    }
  }

  not reached.has(false)
}
