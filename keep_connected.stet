// Keeps an undirected graph in one piece. The searches for that are in connectivity.stet.

part of graph

pub type NotConnected = not_undirected | no_path(from: Int, to: Int)

NotConnected is Shown {
  fn text(self) -> Text {
    match self {
      :not_undirected => "only an undirected graph can be kept connected"
      :no_path(from, to) => "the graph isn't connected, since node {from} has no path to node {to}"
    }
  }
}

pub fn Graph.is_kept_connected(self) -> Bool {
  claim if result { @is_connected() }

  proof if @adjacency is some(adjacency) { adjacency_matches(self, adjacency) }
  @adjacency is not none
}

// From now on, rejects any swap that would disconnect the graph. It has to be connected already.
pub fn Graph.keep_connected(edit self) fails NotConnected {
  claim succeeds == (old self).is_connected()
  claim if fails :not_undirected { @shape is not :undirected(_) }
  claim if fails why and why is :no_path(from, to) {
    @shape is :undirected(nodes)
      and 0 <= from < nodes
      and 0 <= to < nodes
      and any group: List<Int> { @is_cut_off(group) and crosses((from, to), group) }
  }

  claim has_same_edges(self, old self)
  claim if succeeds { @is_kept_connected() } else { identical(self, old self) }

  :undirected(nodes) = @shape else fail :not_undirected
  var adjacency = Adjacency.of(nodes, @movable.keys() + @frozen.keys())
  proof joined_once(@shape, @movable.keys() + @frozen.keys())
  unreachable = adjacency.find_unreachable()
  proof adjacency_matches(self, adjacency)
  if unreachable is some(node) { fail :no_path(0, node) }
  @adjacency = adjacency
}
