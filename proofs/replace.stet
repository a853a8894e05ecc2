// Shows that try_replace looks for just enough paths.

part of connectivity

pub proof fn cut_off_by_links(adjacency: Adjacency, group: [Int]) {
  claim is_cut_off(adjacency.neighbors, group) == every pair: Edge {
    if adjacency.links(pair) > 0 { not crosses(pair, group) }
  }

  prove every node, list in adjacency.neighbors {
    every other in list { adjacency.links((node, other)) > 0 }
  }
}

spec fn is_replacement(
  before: Adjacency,
  after: Adjacency,
  removed: [Edge],
  added: [Edge],
) -> Bool {
  after.node_count() == before.node_count() and every pair: Edge {
    after.links(pair) == before.links(pair) - joining(removed, pair) + joining(added, pair)
  }
}

proof fn connected_after(before: Adjacency, after: Adjacency, removed: [Edge], added: [Edge]) {
  require is_replacement(before, after, removed, added)
  claim after.is_connected() == before.is_connected_after(removed, added)

  prove every group: List<Int> {
    is_cut_off(after.neighbors, group) == before.is_cut_off_after(group, removed, added)
  } by {
    cut_off_by_links(after, group)
  }
}

proof fn same_links_keep_connected(before: Adjacency, after: Adjacency) {
  require before.is_connected(), is_replacement(before, after, [], [])
  claim after.is_connected()

  // With no edges replaced, is_connected_after says that `before` is connected in terms of its
  // links alone, which have no order.
  connected_after(before, before, [], [])

  // `after` has the same links, so it's connected too.
  connected_after(before, after, [], [])
}

proof fn paths_keep_connected(before: Adjacency, after: Adjacency, removed: [Edge], added: [Edge]) {
  require before.is_connected(), is_replacement(before, after, removed, added)
  require every pair: Edge { before.links(pair) >= joining(removed, pair) }
  require have_same_ends(removed, added), removed.size >= 1
  require fit_in_ints(removed), fit_in_ints(added)
  require every edge in removed[1..] { are_linked(after.neighbors, edge.0, edge.1) }
  claim after.is_connected()

  prove every group: List<Int> {
    if is_cut_off(after.neighbors, group) { is_cut_off(before.neighbors, group) }
  } by {
    cut_off_by_links(after, group)
    cut_off_by_links(before, group)

    // The new edges are in the lists, so none of them leaves the group.
    prove every edge in added { not crosses(edge, group) }

    none_crosses(removed, added, group)
  }
}

// As many of the removed edges leave the group as enter it, so one can't cross alone.
proof fn none_crosses(removed: [Edge], added: [Edge], group: [Int]) {
  require have_same_ends(removed, added), removed.size >= 1
  require fit_in_ints(removed), fit_in_ints(added)
  require every edge in added { not crosses(edge, group) },
    every edge in removed[1..] { not crosses(edge, group) }
  claim every edge in removed { not crosses(edge, group) }

  same_ends_in_group(removed, added, group)

  // The two counts are equal for the new edges.
  prove added.count(edge => group.has(edge.0)) == added.count(edge => group.has(edge.1))

  // They're also equal for all but the first of the removed ones.
  prove removed[1..].count(edge => group.has(edge.0))
    == removed[1..].count(edge => group.has(edge.1))
}
