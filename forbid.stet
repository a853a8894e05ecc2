// Keeps chosen pairs of nodes unlinked.

part of graph

// Why a pair can't be forbidden.
pub type BadPair = unknown_node(Edge) | self_loop(Edge) | linked(Edge)

BadPair is Shown {
  fn text(self) -> Text {
    match self {
      :unknown_node(pair) => "pair {pair} names a node that the graph doesn't have"
      :self_loop(pair) => "pair {pair} would link a node to itself, which no edge can"
      :linked(pair) => "pair {pair} can't be forbidden, since it's an edge of the graph"
    }
  }
}

pub fn Graph.is_forbidden(self, pair: Edge) -> Bool {
  claim if result { not @has(pair) and not is_among(@shape, pair, @edges()) }

  @forbidden.has(@shape.stored_form(pair))
}

// Keeps a pair unlinked, through every swap and shuffle. It may be forbidden already.
pub fn Graph.forbid(edit self, pair: Edge) fails BadPair {
  claim succeeds
    == (is_possible_edge(@shape, @shape.stored_form(pair)) and not (old self).has(pair))
  claim if fails bad { @stops_forbidding(bad, pair) and identical(self, old self) }
  claim if (old self).is_forbidden(pair) { succeeds and identical(self, old self) }
  claim has_same_edges(self, old self)
  claim every other: Edge {
    @is_forbidden(other)
      == ((old self).is_forbidden(other) or (succeeds and is_same_edge(@shape, pair, other)))
  }

  if not @shape.has_nodes(pair) { fail :unknown_node(pair) }
  if @shape.is_loop(pair) { fail :self_loop(pair) }
  if @has(pair) { fail :linked(pair) }
  @forbidden.add(@shape.stored_form(pair))
}

// Lets a pair be linked again. It needn't be forbidden, or even be a pair of the graph's nodes.
pub fn Graph.allow(edit self, pair: Edge) {
  claim if not (old self).is_forbidden(pair) { identical(self, old self) }
  claim has_same_edges(self, old self)
  claim every other: Edge {
    @is_forbidden(other)
      == ((old self).is_forbidden(other) and not is_same_edge(@shape, pair, other))
  }

  @forbidden.swap_remove(@shape.stored_form(pair))
}

spec fn Graph.stops_forbidding(self, bad: BadPair, pair: Edge) -> Bool {
  match bad {
    :unknown_node(named) => named == pair and not @shape.has_nodes(pair)
    :self_loop(named) => named == pair and pair.0 == pair.1 and @shape is not :two_sided(_, _)
    :linked(named) => named == pair and @has(pair)
  }
}
