// Keeps chosen pairs of nodes unlinked.

part of graph

// Why a pair can't be forbidden.
pub type BadPair = unknown_node(Edge) | self_loop(Edge) | linked(Edge)

BadPair is Shown {
  fn text(self) -> Text {
    match self {
      :unknown_node(pair) => "pair {pair} names a node that the graph doesn't have"
      :self_loop(pair) => "pair {pair} would link a node to itself, which no edge can"
      :linked(pair) => "pair {pair} can't be forbidden, since it's an edge of the graph"
    }
  }
}

pub fn Graph.is_forbidden(self, pair: Edge) -> Bool { @forbidden.has(@shape.stored_form(pair)) }

// Keeps a pair unlinked, through every swap and shuffle. It may be forbidden already.
pub fn Graph.forbid(edit self, pair: Edge) fails BadPair {
  if not @shape.has_nodes(pair) { fail :unknown_node(pair) }
  if @shape.is_loop(pair) { fail :self_loop(pair) }
  if @has(pair) { fail :linked(pair) }
  @forbidden.add(@shape.stored_form(pair))
}

// Lets a pair be linked again. It needn't be forbidden, or even be a pair of the graph's nodes.
pub fn Graph.allow(edit self, pair: Edge) { @forbidden.swap_remove(@shape.stored_form(pair)) }
