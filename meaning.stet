// What each Violation says about a request, and what it means to have none, by the textbook's
// formulas. Only claims use these.

part of feasibility

pub spec fn is_true_of(violation: Violation, request: Degrees) -> Bool {
  match violation {
    :out_of_range(bad) => is_out_of_range(bad, request)
    :odd_sum(sum) => request is :undirected(list) and sum == list.sum() and sum % 2 != 0
    :unequal_sizes(a, b) => {
      request is :directed(first, second) and a == first.size and b == second.size and a != b
    }
    :unequal_sums(a, b) => match request {
      :undirected(_) => false
      :directed(first, second) | :two_sided(first, second) => {
        a == first.sum() and b == second.sum() and a != b
      }
    }
    :erdos_gallai(short) => {
      request is :undirected(list) and exceeds(short, list, erdos_gallai_bound(short.nodes, list))
    }
    :fulkerson(short) => {
      request is :directed(outgoing, incoming)
        and exceeds(short, outgoing, room(short.nodes, incoming, true))
    }
    :gale_ryser(short) => {
      request is :two_sided(left, right) and exceeds(short, left, room(short.nodes, right, false))
    }
    :isolated(_) | :too_few_edges(_, _) => false
  }
}

pub spec fn is_true_of_connected(violation: Violation, list: [Int]) -> Bool {
  match violation {
    :isolated(node) => list.size > 1 and list.get(node) == 0
    :too_few_edges(edges, needed) => {
      2 * edges == list.sum() and needed == list.size - 1 and edges < needed
    }
    else => is_true_of(violation, :undirected(list))
  }
}

// The conditions that are known to be enough for a graph to exist.
pub spec fn meets_conditions(request: Degrees) -> Bool {
  match request {
    :undirected(list) => meets_undirected_conditions(list)
    :directed(outgoing, incoming) => {
      outgoing.size == incoming.size and can_deliver(outgoing, incoming, true)
    }
    :two_sided(left, right) => can_deliver(left, right, false)
  }
}

pub spec fn meets_connected_conditions(list: [Int]) -> Bool {
  meets_undirected_conditions(list)
    and (list.size <= 1 or not list.has(0))
    and list.sum() >= 2 * (list.size - 1)
}

// This bound is never above Erdős and Gallai's, as room_is_within_textbook shows.
spec fn meets_undirected_conditions(list: [Int]) -> Bool {
  list.sum() % 2 == 0 and can_deliver(list, list, true)
}

spec fn can_deliver(sends: [Int], receives: [Int], are_same_nodes: Bool) -> Bool {
  (every degree in sends { 0 <= degree <= receives.size - Int(are_same_nodes) })
    and (every degree in receives { 0 <= degree <= sends.size - Int(are_same_nodes) })
    and sends.sum() == receives.sum()
    and any ranked: List<Int> { fits_at_every_k(ranked, sends, receives, are_same_nodes) }
}

spec fn fits_at_every_k(
  ranked: [Int],
  sends: [Int],
  receives: [Int],
  are_same_nodes: Bool,
) -> Bool {
  is_ranking(ranked, sends) and every k in 0..=ranked.size {
    total_degree(ranked[..k], sends) <= room(ranked[..k], receives, are_same_nodes)
  }
}

// It has all the list's nodes, from the highest degree down.
spec fn is_ranking(ranked: [Int], list: [Int]) -> Bool {
  are_nodes(ranked, list.size)
    and ranked.size == list.size
    and every i in 1..ranked.size { degree_of(list, ranked[i - 1]) >= degree_of(list, ranked[i]) }
}

spec fn is_out_of_range(bad: OutOfRange, request: Degrees) -> Bool {
  match request {
    :undirected(list) => is_bad_degree(bad, :undirected, list, list.size - 1)
    :directed(outgoing, incoming) => {
      is_bad_degree(bad, :outgoing, outgoing, outgoing.size - 1)
        or is_bad_degree(bad, :incoming, incoming, incoming.size - 1)
    }
    :two_sided(left, right) => {
      is_bad_degree(bad, :left, left, right.size) or is_bad_degree(bad, :right, right, left.size)
    }
  }
}

spec fn is_bad_degree(bad: OutOfRange, kind: DegreeKind, list: [Int], partners: Int) -> Bool {
  bad.kind == kind
    and list.get(bad.node) == bad.degree
    and bad.partners == partners
    and not (0 <= bad.degree <= partners)
}

// The shortfall names different nodes of the list, whose degrees add up to more than `bound`.
spec fn exceeds(short: Shortfall, list: [Int], bound: Int) -> Bool {
  are_nodes(short.nodes, list.size)
    and short.needed == total_degree(short.nodes, list)
    and short.available == bound
    and short.needed > bound
}

spec fn are_counts(list: [Int]) -> Bool {
  every degree in list { degree >= 0 }
}

spec fn are_nodes(nodes: [Int], count: Int) -> Bool {
  nodes.all_distinct(node => node) and every node in nodes { 0 <= node < count }
}

spec fn total_degree(nodes: [Int], list: [Int]) -> Int { nodes.sum(node => degree_of(list, node)) }

spec fn degree_of(list: [Int], node: Int) -> Int { list.get(node) else 0 }

// The most edges that the receivers could take from these senders. A receiver takes no more than
// its degree, at most one from each sender, and none from itself.
spec fn room(senders: [Int], receives: [Int], are_same_nodes: Bool) -> Int {
  range_list(0, receives.size).sum(node => {
    min(degree_of(receives, node), senders.size - Int(are_same_nodes and senders.has(node)))
  })
}

spec fn erdos_gallai_bound(nodes: [Int], list: [Int]) -> Int {
  k = nodes.size
  k * (k - 1) + range_list(0, list.size)
    .sum(node => if nodes.has(node) { 0 } else { min(degree_of(list, node), k) })
}
