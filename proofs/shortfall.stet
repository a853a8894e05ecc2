// Shows that first_shortfall's running totals give the two sides of the inequality.

part of feasibility

// A sum over some of the nodes is a sum over all of them, in which the others count as 0.
proof fn sum_over_all(nodes: [Int], count: Int, f: fn(Int) -> Int) {
  require are_nodes(nodes, count)
  decreases nodes.size
  claim nodes.sum(f) == range_list(0, count).sum(node => if nodes.has(node) { f(node) } else { 0 })

  if nodes.last() is some(last) {
    others = nodes[..nodes.size - 1]
    sum_over_all(others, count, f)
    sum_differs_at(
      range_list(0, count),
      last,
      node => if nodes.has(node) { f(node) } else { 0 },
      node => if others.has(node) { f(node) } else { 0 },
    )
  }
}

proof fn room_by_counts(senders: [Int], receives: [Int], are_same_nodes: Bool) {
  require not are_same_nodes or are_nodes(senders, receives.size)
  claim room(senders, receives, are_same_nodes)
    == receives.sum(degree => min(degree, senders.size))
      - senders.count(node => are_same_nodes and degree_of(receives, node) >= senders.size)

  if are_same_nodes {
    sum_over_all(senders, receives.size, node => Int(degree_of(receives, node) >= senders.size))
  }
}

// How far these nodes' degrees are beyond the room for them, in an undirected graph.
spec fn excess(nodes: [Int], list: [Int]) -> Int {
  total_degree(nodes, list) - room(nodes, list, true)
}

spec fn excess_at(nodes: [Int], list: [Int], node: Int) -> Int {
  degree = degree_of(list, node)
  if nodes.has(node) { degree - min(degree, nodes.size - 1) } else { -min(degree, nodes.size) }
}

proof fn excess_by_node(nodes: [Int], list: [Int]) {
  require are_nodes(nodes, list.size)
  claim excess(nodes, list) == range_list(0, list.size).sum(node => excess_at(nodes, list, node))

  sum_over_all(nodes, list.size, node => degree_of(list, node))
}

// Leaving out the nodes whose degrees are below k - 1 never lowers the excess.
proof fn small_degrees_add_nothing(nodes: [Int], list: [Int], j: Int) {
  require are_nodes(nodes, list.size), 0 <= j < nodes.size
  require every node, degree in list { (degree >= nodes.size - 1) == nodes[..j].has(node) }
  claim excess(nodes[..j], list) >= excess(nodes, list)

  k = nodes.size
  all = range_list(0, list.size)
  excess_by_node(nodes, list)
  excess_by_node(nodes[..j], list)
  sum_over_all(nodes, list.size, _ => j)
  sum_over_all(nodes[..j], list.size, _ => k)
  sum_le(
    all,
    node => excess_at(nodes, list, node) + if nodes[..j].has(node) { k } else { 0 },
    node => excess_at(nodes[..j], list, node) + if nodes.has(node) { j } else { 0 },
  )
}

// At the first k that fails, the room is Erdős and Gallai's own bound.
proof fn first_room_is_textbook(ranked: [Int], list: [Int], k: Int) {
  require are_nodes(ranked, list.size), ranked.size == list.size, 1 <= k <= list.size
  require ranked.sorted((a, b) => degree_of(list, a) > degree_of(list, b))
  require excess(ranked[..k], list) > 0, every j in 0..k { excess(ranked[..j], list) <= 0 }
  claim room(ranked[..k], list, true) == erdos_gallai_bound(ranked[..k], list)

  nodes = ranked[..k]
  if nodes.find_where(node => degree_of(list, node) < k - 1) is some(j) {
    pigeonhole_in_range(ranked, node => node, 0, list.size)
    prove nodes[..j] == ranked[..j]
    small_degrees_add_nothing(nodes, list, j)
  }

  prove every node in nodes { degree_of(list, node) >= k - 1 }
  sum_over_all(nodes, list.size, _ => k - 1)
}

// The order of the nodes makes no difference.
proof fn order_is_ignored(a: [Int], b: [Int], sends: [Int], receives: [Int], are_same_nodes: Bool) {
  require is_permutation(a, b)
  claim total_degree(a, sends) == total_degree(b, sends)
  claim room(a, receives, are_same_nodes) == room(b, receives, are_same_nodes)
  claim erdos_gallai_bound(a, sends) == erdos_gallai_bound(b, sends)

  prove a.size == b.size
    and every node in 0..max(sends.size, receives.size) { a.has(node) == b.has(node) }
}
