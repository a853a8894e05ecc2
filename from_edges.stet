// Makes a graph from a list of its edges.

part of graph

// A graph takes memory for every node, so this limits a caller's own, or each side of one.
const max_nodes = 100_000_000

pub type BadEdge = unknown_node(Edge) | self_loop(Edge) | repeated(Edge) | too_many_nodes(Int)

BadEdge is Shown {
  fn text(self) -> Text {
    match self {
      :unknown_node(edge) => "edge {edge} names a node that the graph doesn't have"
      :self_loop(edge) => "edge {edge} links a node to itself"
      :repeated(edge) => "edge {edge} is given twice"
      :too_many_nodes(count) => {
        "{count.with_commas()} nodes are more than the limit of {max_nodes.with_commas()}, "
          + "so number the nodes from 0 without gaps"
      }
    }
  }
}

// Makes a graph from the caller's own edges. At first, none is frozen and no pair is forbidden.
pub fn Graph.from_edges(shape: Shape, edges: [Edge]) -> Graph fails BadEdge {
  claim succeeds
    == (count_over_limit(shape) is none
      and are_distinct(shape, edges)
      and every edge in edges { is_possible_edge(shape, shape.stored_form(edge)) })
  claim if succeeds {
    result.shape == shape and every edge: Edge { result.has(edge) == is_among(shape, edge, edges) }
  }

  claim if succeeds { result.is_free() }
  claim if fails bad { is_true_fault(bad, shape, edges) }
  claim if count_over_limit(shape) is not none {
    fails :too_many_nodes(_) and make_graph never called
  }

  check_node_limit(shape)
  make_graph(shape, edges)
}

fn check_node_limit(shape: Shape) fails BadEdge {
  (first_count, second_count) = shape.node_counts()
  if first_count > max_nodes { fail :too_many_nodes(first_count) }
  if second_count > max_nodes { fail :too_many_nodes(second_count) }
}

// Makes a graph with just these edges, however many nodes it has. `build` needs no limit on those,
// since its caller's list of degrees already takes memory for each one.
pub fn make_graph(shape: Shape, edges: [Edge]) -> Graph fails BadEdge {
  var movable = Set<Edge>()
  movable.reserve(edges.size)
  for done, edge in edges {
    invariant are_distinct(shape, edges[..done])
    invariant every other: Edge {
      movable.has(other) == is_stored_form(shape, other, edges[..done])
    }

    if not shape.has_nodes(edge) { fail :unknown_node(edge) }
    if shape.is_loop(edge) { fail :self_loop(edge) }
    if not movable.add(shape.stored_form(edge)) { fail :repeated(edge) }
  }

  Graph { shape, degrees: count_degrees(shape, movable.keys()), movable }
}

fn count_degrees(shape: Shape, edges: [Edge]) -> Degrees {
  proved require every edge in edges { is_possible_edge(shape, edge) }
  claim describes(shape, result) and has_degrees(edges, result)

  (first_count, second_count) = shape.node_counts()
  var firsts = List.filled(first_count, 0), seconds = List.filled(second_count, 0)
  for done, edge in edges {
    invariant every node, degree in firsts { degree == starting_at(edges[..done], node) }
    invariant every node, degree in seconds { degree == ending_at(edges[..done], node) }

    firsts[edge.0] += 1
    seconds[edge.1] += 1
  }

  match shape {
    :undirected(nodes) => :undirected(List.filled_by(nodes, node => firsts[node] + seconds[node]))
    :directed(_) => :directed(firsts, seconds)
    :two_sided(_, _) => :two_sided(firsts, seconds)
  }
}

spec fn is_true_fault(bad: BadEdge, shape: Shape, edges: [Edge]) -> Bool {
  match bad {
    :unknown_node(edge) => edges.has(edge) and not shape.has_nodes(edge)
    :self_loop(edge) => edges.has(edge) and edge.0 == edge.1 and shape is not :two_sided(_, _)
    :repeated(edge) => is_second_mention(shape, edge, edges)
    :too_many_nodes(count) => count_over_limit(shape) == count
  }
}

// This has its own copy of the limit, so that a slip in the code's can't change the claims too.
spec fn count_over_limit(shape: Shape) -> Int? {
  match shape {
    :undirected(nodes) | :directed(nodes) if nodes > 100_000_000 => nodes
    :two_sided(left, _) if left > 100_000_000 => left
    :two_sided(_, right) if right > 100_000_000 => right
    else => none
  }
}
