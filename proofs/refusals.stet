// Shows that no graph breaks any of the rules, so that a request which does is impossible.

part of feasibility

pub proof fn no_graph_breaks(graph: Graph, violation: Violation) {
  claim not is_true_of(violation, graph.degrees)

  edges = graph.edge_list()
  match graph.degrees {
    :undirected(list) => {
      // Each edge counts as one in each direction.
      undirected_as_directed(edges, list)
      keeps_rules(both_ways(edges), list, list, true)
      if violation is :erdos_gallai(short) and are_nodes(short.nodes, list.size) {
        has_room(both_ways(edges), list, list, true, short.nodes)
        room_is_within_textbook(short.nodes, list)
      }
    }
    :directed(outgoing, incoming) => {
      keeps_rules(edges, outgoing, incoming, true)

      // No node sends to itself.
      if violation is :fulkerson(short) and are_nodes(short.nodes, outgoing.size) {
        has_room(edges, outgoing, incoming, true, short.nodes)
      }
    }
    :two_sided(left, right) => {
      keeps_rules(edges, left, right, false)

      // A left node may send to every right node.
      if violation is :gale_ryser(short) and are_nodes(short.nodes, left.size) {
        has_room(edges, left, right, false, short.nodes)
      }
    }
  }
}

// Each kind of graph is treated as edges from senders to receivers, with these degrees.
spec fn delivers(edges: [Edge], sends: [Int], receives: [Int], are_same_nodes: Bool) -> Bool {
  edges.all_distinct(edge => edge)
    and (every edge in edges { 0 <= edge.0 < sends.size and 0 <= edge.1 < receives.size })
    and (not are_same_nodes
      or (sends.size == receives.size and every edge in edges { edge.0 != edge.1 }))
    and (every node, degree in sends { degree == starting_at(edges, node) })
    and every node, degree in receives { degree == ending_at(edges, node) }
}

spec fn turned(edges: [Edge]) -> List<Edge> { edges.map(edge => (edge.1, edge.0)) }

spec fn both_ways(edges: [Edge]) -> List<Edge> { edges + turned(edges) }

proof fn undirected_as_directed(edges: [Edge], list: [Int]) {
  require edges.all_distinct(edge => edge), every edge in edges { 0 <= edge.0 < edge.1 < list.size }
  require every node, degree in list { degree == starting_at(edges, node) + ending_at(edges, node) }
  claim delivers(both_ways(edges), list, list, true)
}

proof fn keeps_rules(edges: [Edge], sends: [Int], receives: [Int], are_same_nodes: Bool) {
  require delivers(edges, sends, receives, are_same_nodes)
  claim sends.sum() == edges.size and receives.sum() == edges.size
  claim every degree in sends { 0 <= degree <= receives.size - Int(are_same_nodes) }
  claim every degree in receives { 0 <= degree <= sends.size - Int(are_same_nodes) }

  receivers_keep_rules(edges, sends, receives, are_same_nodes)
  receivers_keep_rules(turned(edges), receives, sends, are_same_nodes)
}

proof fn receivers_keep_rules(edges: [Edge], sends: [Int], receives: [Int], are_same_nodes: Bool) {
  require delivers(edges, sends, receives, are_same_nodes)
  claim receives.sum() == edges.size
  claim every degree in receives { 0 <= degree <= sends.size - Int(are_same_nodes) }

  adds_up(edges, receives.size)
  range_has_all(sends.size)
  prove every node in 0..receives.size { receives[node] <= sends.size - Int(are_same_nodes) } by {
    takes_one_from_each(edges, range_list(0, sends.size), node, are_same_nodes)
  }
}

proof fn adds_up(edges: [Edge], count: Int) {
  require every edge in edges { 0 <= edge.1 < count }
  claim edges.size == range_list(0, count).sum(node => ending_at(edges, node))

  range_has_all(count)
  count_by_node(edges, range_list(0, count), edge => edge.1)
}

proof fn takes_one_from_each(edges: [Edge], senders: [Int], receiver: Int, are_same_nodes: Bool) {
  require edges.all_distinct(edge => edge)
  require every edge in edges {
    senders.has(edge.0) and not (are_same_nodes and edge.0 == edge.1)
  }

  claim ending_at(edges, receiver) <= senders.size - Int(are_same_nodes and senders.has(receiver))

  pigeonhole(
    edges.filter(edge => edge.1 == receiver),
    edge => edge.0,
    senders.filter(node => not (are_same_nodes and node == receiver)),
  )
}

// The edges that some nodes send are counted by their senders, and again by their receivers.
proof fn has_room(
  edges: [Edge],
  sends: [Int],
  receives: [Int],
  are_same_nodes: Bool,
  nodes: [Int],
) {
  require delivers(edges, sends, receives, are_same_nodes), are_nodes(nodes, sends.size)
  claim total_degree(nodes, sends) <= room(nodes, receives, are_same_nodes)

  sent = edges.filter(edge => nodes.has(edge.0))
  receivers = range_list(0, receives.size)
  count_by_node(edges, nodes, edge => edge.0)
  prove total_degree(nodes, sends) == sent.size
  adds_up(sent, receives.size)
  prove every node in receivers {
    ending_at(sent, node)
      <= min(degree_of(receives, node), nodes.size - Int(are_same_nodes and nodes.has(node)))
  } by {
    takes_one_from_each(sent, nodes, node, are_same_nodes)
  }
}

proof fn room_is_within_textbook(nodes: [Int], list: [Int]) {
  require are_nodes(nodes, list.size)
  claim room(nodes, list, true) <= erdos_gallai_bound(nodes, list)

  sum_over_all(nodes, list.size, _ => nodes.size - 1)
}

pub proof fn no_connected_graph_breaks(graph: Graph, list: [Int], violation: Violation) {
  require graph.is_connected(), graph.degrees is :undirected(own) and own == list
  claim not is_true_of_connected(violation, list)

  edges = graph.edge_list()
  no_graph_breaks(graph, violation)
  if violation is :isolated(node) and list.size > 1 and list.get(node) == 0 {
    is_whole_if_uncrossed(graph, [node])
    prove [node].has(0) == [node].has(node) and [node].has(1) == [node].has(0)
  }

  undirected_as_directed(edges, list)
  keeps_rules(both_ways(edges), list, list, true)
  if not list.is_empty() { needs_an_edge_for_each(graph, list.size, [0]) }
}

// Each node outside a group takes one more edge to join to it.
proof fn needs_an_edge_for_each(graph: Graph, nodes: Int, group: [Int]) {
  require graph.is_connected(), graph.shape is :undirected(count) and count == nodes
  require are_nodes(group, nodes), group.has(0), group.size <= nodes
  decreases nodes - group.size
  claim graph.edge_list().count(edge => not (group.has(edge.0) and group.has(edge.1)))
    >= nodes - group.size

  edges = graph.edge_list()
  if edges.find_where(edge => crosses(edge, group)) is some(at) {
    larger = group + [if group.has(edges[at].0) { edges[at].1 } else { edges[at].0 }]
    pigeonhole_in_range(larger, node => node, 0, nodes)
    needs_an_edge_for_each(graph, nodes, larger)
    prove edges.count(edge => not (larger.has(edge.0) and larger.has(edge.1)))
      < edges.count(edge => not (group.has(edge.0) and group.has(edge.1)))
  } else {
    is_whole_if_uncrossed(graph, group)
    pigeonhole(range_list(0, nodes), node => node, group)
  }
}

proof fn is_whole_if_uncrossed(graph: Graph, group: [Int]) {
  require graph.is_connected(), every edge in graph.edge_list() { not crosses(edge, group) }
  require graph.shape is :undirected(nodes) and are_nodes(group, nodes) and group.size <= nodes
  claim graph.shape is :undirected(nodes) and has_all_or_none(group, nodes)
}
