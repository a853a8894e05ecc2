// Exchanges the ends of edges, which is the only way that a graph's edges change.

part of graph

// Why a swap wasn't made.
pub type Rejection =
  // These hold one of the edges that were named.
  | missing(Edge)
  | frozen(Edge)
  | named_twice(Edge)
  // These hold one of the edges that the swap would have made.
  | self_loop(Edge)
  | repeated(Edge)
  | forbidden(Edge)
  // The graph is being kept connected.
  | disconnects

Rejection is Shown {
  fn text(self) -> Text {
    match self {
      :missing(edge) => "the graph has no edge {edge}"
      :frozen(edge) => "edge {edge} is frozen"
      :named_twice(edge) => "edge {edge} can't be swapped with itself"
      :self_loop(edge) => "the swap would link node {edge.0} to itself"
      :repeated(edge) => "the swap would make edge {edge}, which the graph already has"
      :forbidden(pair) => "the swap would link pair {pair}, which is forbidden"
      :disconnects => "the swap would disconnect the graph"
    }
  }
}

// Replaces the edges (a, b) and (c, d) with (a, d) and (c, b). In an undirected graph, give one of
// them the other way round to get the other pairing.
pub fn Graph.swap(edit self, first: Edge, second: Edge) fails Rejection {
  spec added = [(first.0, second.1), (second.0, first.1)]

  claim if fails { has_same_edges(self, old self) }

  // Unless it would disconnect the graph, a swap is made exactly when it breaks no rule.
  claim (succeeds or fails :disconnects)
    == ((old self).can_remove([first, second]) and (old self).can_add(added))
  claim if fails why { (old self).is_true_reason(why, [first, second], added) }
  claim if succeeds {
    every edge: Edge {
      @has(edge)
        == (is_among(@shape, edge, added)
          or ((old self).has(edge) and not is_among(@shape, edge, [first, second])))
    }
  }

  @rewire([first, second], [(first.0, second.1), (second.0, first.1)])
}

// Replaces some edges with others that have the same ends, unless that would break a rule.
fn Graph.rewire(edit self, removed: [Edge], added: [Edge]) fails Rejection {
  proved require have_same_ends(removed, added)
  claim if fails { has_same_edges(self, old self) }
  claim (succeeds or fails :disconnects)
    == ((old self).can_remove(removed) and (old self).can_add(added))
  claim if fails why { (old self).is_true_reason(why, removed, added) }
  claim if succeeds {
    every edge: Edge {
      @has(edge)
        == (is_among(@shape, edge, added)
          or ((old self).has(edge) and not is_among(@shape, edge, removed)))
    }
  }

  @check_removable(removed)
  @check_addable(added)
  proof if @adjacency is not none { swap_matches_adjacency(self, removed, added) }
  if edit @adjacency is some(adjacency) and not adjacency.try_replace(removed, added) {
    fail :disconnects
  }

  proof ends_are_known(@shape, removed, added)
  proof if @adjacency is not none {
    joined_once(@shape, removed)
    joined_once(@shape, added)
  }

  remove_edges(@shape, edit @movable, removed)
  add_edges(@shape, edit @movable, added)
  prove every node: Int {
    degree(@shape, @movable.keys(), End { node, is_first: true })
        == degree(@shape, (old @movable).keys(), End { node, is_first: true })
      and degree(@shape, @movable.keys(), End { node, is_first: false })
        == degree(@shape, (old @movable).keys(), End { node, is_first: false })
  }
}

fn Graph.check_removable(self, edges: [Edge]) fails Rejection {
  claim succeeds == @can_remove(edges)
  claim if fails why { @stops_removal(why, edges) }

  for at, edge in edges {
    if not @has(edge) { fail :missing(edge) }
    if @is_frozen(edge) { fail :frozen(edge) }
    if @shape.is_listed(edge, edges[..at]) { fail :named_twice(edge) }
  }
}

fn Graph.check_addable(self, edges: [Edge]) fails Rejection {
  claim succeeds == @can_add(edges)
  claim if fails why { @stops_addition(why, edges) }

  for at, edge in edges {
    if @shape.is_loop(edge) { fail :self_loop(edge) }
    if @has(edge) or @shape.is_listed(edge, edges[..at]) { fail :repeated(edge) }
    if @is_forbidden(edge) { fail :forbidden(edge) }
  }
}

fn Shape.is_listed(self, edge: Edge, edges: [Edge]) -> Bool {
  edges.any(other => @stored_form(other) == @stored_form(edge))
}

fn remove_edges(shape: Shape, edit set: Set<Edge>, edges: [Edge]) {
  proved require are_distinct(shape, edges),
    every edge in edges { set.has(shape.stored_form(edge)) }
  claim every edge: Edge {
    set.has(edge) == ((old set).has(edge) and not is_stored_form(shape, edge, edges))
  }

  claim every end: End {
    degree(shape, set.keys(), end)
      == degree(shape, (old set).keys(), end) - degree(shape, edges, end)
  }

  for done, edge in edges {
    invariant every other: Edge {
      set.has(other) == ((old set).has(other) and not is_stored_form(shape, other, edges[..done]))
    }

    invariant every end: End {
      degree(shape, set.keys(), end)
        == degree(shape, (old set).keys(), end) - degree(shape, edges[..done], end)
    }

    set.swap_remove(shape.stored_form(edge))
  }
}

fn add_edges(shape: Shape, edit set: Set<Edge>, edges: [Edge]) {
  proved require are_distinct(shape, edges),
    every edge in edges { not set.has(shape.stored_form(edge)) }
  claim every edge: Edge {
    set.has(edge) == ((old set).has(edge) or is_stored_form(shape, edge, edges))
  }

  claim every end: End {
    degree(shape, set.keys(), end)
      == degree(shape, (old set).keys(), end) + degree(shape, edges, end)
  }

  for done, edge in edges {
    invariant every other: Edge {
      set.has(other) == ((old set).has(other) or is_stored_form(shape, other, edges[..done]))
    }

    invariant every end: End {
      degree(shape, set.keys(), end)
        == degree(shape, (old set).keys(), end) + degree(shape, edges[..done], end)
    }

    set.add(shape.stored_form(edge))
  }
}

// Each end of a new edge was an end of a removed one.
proof fn ends_are_known(shape: Shape, removed: [Edge], added: [Edge]) {
  require have_same_ends(removed, added), fit_in_ints(removed), fit_in_ints(added)
  require every edge in removed { shape.has_nodes(edge) }
  claim every edge in added { shape.has_nodes(edge) } by {
    prove starting_at(removed, edge.0) > 0 and ending_at(removed, edge.1) > 0
  }
}

spec fn Graph.can_remove(self, edges: [Edge]) -> Bool {
  are_distinct(@shape, edges) and every edge in edges { @has(edge) and not @is_frozen(edge) }
}

spec fn Graph.can_add(self, edges: [Edge]) -> Bool {
  are_distinct(@shape, edges) and every edge in edges {
    (edge.0 != edge.1 or @shape is :two_sided(_, _)) and not @has(edge) and not @is_forbidden(edge)
  }
}

spec fn Graph.is_connected_after(self, removed: [Edge], added: [Edge]) -> Bool {
  @shape is :undirected(nodes) and every group: List<Int> {
    if @is_cut_off_after(group, removed, added) { has_all_or_none(group, nodes) }
  }
}

spec fn Graph.is_cut_off_after(self, group: [Int], removed: [Edge], added: [Edge]) -> Bool {
  every edge: Edge {
    if is_among(@shape, edge, added) or (@has(edge) and not is_among(@shape, edge, removed)) {
      not crosses(edge, group)
    }
  }
}

spec fn Graph.is_true_reason(self, why: Rejection, removed: [Edge], added: [Edge]) -> Bool {
  @stops_removal(why, removed)
    or @stops_addition(why, added)
    or (why is :disconnects and @is_kept_connected() and not @is_connected_after(removed, added))
}

spec fn Graph.stops_removal(self, why: Rejection, edges: [Edge]) -> Bool {
  match why {
    :missing(edge) => edges.has(edge) and not @has(edge)
    :frozen(edge) => edges.has(edge) and @is_frozen(edge)
    :named_twice(edge) => is_second_mention(@shape, edge, edges)
    else => false
  }
}

spec fn Graph.stops_addition(self, why: Rejection, edges: [Edge]) -> Bool {
  match why {
    :self_loop(edge) => edges.has(edge) and edge.0 == edge.1 and @shape is not :two_sided(_, _)
    :repeated(edge) => edges.has(edge) and (@has(edge) or is_second_mention(@shape, edge, edges))
    :forbidden(pair) => edges.has(pair) and @is_forbidden(pair)
    else => false
  }
}

// A node, as the first or the second end of an edge.
data End { node: Int, is_first: Bool }

// An undirected graph doesn't tell an edge's two ends apart.
spec fn degree(shape: Shape, edges: [Edge], end: End) -> Int {
  if shape is :undirected(_) {
    return starting_at(edges, end.node) + ending_at(edges, end.node)
  }

  if end.is_first { starting_at(edges, end.node) } else { ending_at(edges, end.node) }
}
