// Holds chosen edges in place.

part of graph

pub data NoSuchEdge { edge: Edge }

NoSuchEdge is Shown {
  fn text(self) -> Text { "the graph has no edge {@edge}" }
}

pub fn Graph.is_frozen(self, edge: Edge) -> Bool { @frozen.has(@shape.stored_form(edge)) }

// Keeps an edge where it is, through every swap and shuffle. It may be frozen already.
pub fn Graph.freeze(edit self, edge: Edge) fails NoSuchEdge {
  claim succeeds == (old self).has(edge)
  claim if fails missing { missing.edge == edge and identical(self, old self) }
  claim if (old self).is_frozen(edge) { identical(self, old self) }
  claim every other: Edge {
    @has(other) == (old self).has(other)
      and @is_frozen(other)
        == ((old self).is_frozen(other) or (succeeds and is_same_edge(@shape, edge, other)))
  }

  if not @has(edge) { fail NoSuchEdge { edge } }
  move_edge(@shape.stored_form(edge), edit @movable, edit @frozen)
}

// Lets an edge move again. It needn't be frozen.
pub fn Graph.unfreeze(edit self, edge: Edge) fails NoSuchEdge {
  claim succeeds == (old self).has(edge)
  claim if fails missing { missing.edge == edge and identical(self, old self) }
  claim if not (old self).is_frozen(edge) { identical(self, old self) }
  claim every other: Edge {
    @has(other) == (old self).has(other)
      and @is_frozen(other)
        == ((old self).is_frozen(other) and not is_same_edge(@shape, edge, other))
  }

  if not @has(edge) { fail NoSuchEdge { edge } }
  move_edge(@shape.stored_form(edge), edit @frozen, edit @movable)
}

fn move_edge(edge: Edge, edit from: Set<Edge>, edit to: Set<Edge>) {
  if from.swap_remove(edge) { to.add(edge) }
}
