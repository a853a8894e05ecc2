// Decides whether any graph has the requested degrees, and if none does, says why.

part meaning, proofs/refusals, proofs/shortfall

import ./graph { Edge, Graph, crosses, ending_at, has_all_or_none, starting_at }
import ./proofs/counting { count_by_node, range_has_all }
import ./request { Degrees }

// Which of a request's lists a degree is in.
pub table DegreeKind | noun: Str {
  undirected         | "degree"
  outgoing           | "out-degree"
  incoming           | "in-degree"
  left               | "left degree"
  right              | "right degree"
}

// A degree that isn't from 0 to `partners`, the number of nodes that its node could be linked to.
pub data OutOfRange { kind: DegreeKind, node: Int, degree: Int, partners: Int }

// Some nodes whose degrees add up to `needed`, though no graph could give them more than
// `available` without a self-loop, a repeated edge or another node going over its degree.
pub data Shortfall { nodes: List<Int>, needed: Int, available: Int }

// The rule that an impossible request breaks. In the inequalities, k is the number of nodes in the
// Shortfall.
pub type Violation =
  | out_of_range(OutOfRange)
  | odd_sum(sum: Int)
  | unequal_sizes(outgoing: Int, incoming: Int)
  | unequal_sums(first: Int, second: Int)
  // Their degrees exceed k(k - 1), plus min(degree, k) for each other node.
  | erdos_gallai(Shortfall)
  // Their out-degrees exceed min(in-degree, k - 1) for each of them, plus min(in-degree, k) for
  // each other node.
  | fulkerson(Shortfall)
  // They're left nodes, whose degrees exceed min(degree, k) for each right node.
  | gale_ryser(Shortfall)
  // These two are only for a graph that has to be connected.
  | isolated(node: Int)
  | too_few_edges(edges: Int, needed: Int)

Violation is Shown {
  fn text(self) -> Text {
    match self {
      :out_of_range(bad) => {
        "node {bad.node} has {bad.kind.noun} {bad.degree}, which must be from 0 to {bad.partners}"
      }
      :odd_sum(sum) => "the degrees add up to {sum}, which is odd, but every edge has two ends"
      :unequal_sizes(outgoing, incoming) => {
        "the lists have sizes {outgoing} and {incoming}, but every node needs a degree in each"
      }
      :unequal_sums(first, second) => {
        "the lists add up to {first} and {second}, but every edge adds one to each"
      }
      :erdos_gallai(shortfall) => shortfall.explain("Erdős–Gallai", :undirected)
      :fulkerson(shortfall) => shortfall.explain("Fulkerson–Chen–Anstee", :outgoing)
      :gale_ryser(shortfall) => shortfall.explain("Gale–Ryser", :left)
      :isolated(node) => "node {node} has degree 0, so it can't be connected to the others"
      :too_few_edges(edges, needed) => {
        "the degrees give {edges} edges, but connecting the nodes takes at least {needed}"
      }
    }
  }
}

const max_nodes_in_message = 10

fn Shortfall.explain(self, inequality: Str, kind: DegreeKind) -> Text {
  var names = @nodes.first_items(max_nodes_in_message).map(node => "{node}").join(", ")
  if @nodes.size > max_nodes_in_message {
    names.add(" and {@nodes.size - max_nodes_in_message} more")
  }

  subject = if @nodes.size == 1 { "node {names} needs" } else { "nodes {names} need" }
  "the {inequality} inequality fails at k = {@nodes.size}: "
    + "{subject} a total {kind.noun} of {@needed}, but can have at most {@available}"
}

// Returns none exactly when some graph has these degrees.
pub fn check(degrees: Degrees) -> Violation? {
  claim if result is some(violation) { is_true_of(violation, degrees) }
  claim if result is none { meets_conditions(degrees) }

  match degrees {
    :undirected(list) => check_undirected(list)
    :directed(outgoing, incoming) => check_directed(outgoing, incoming)
    :two_sided(left, right) => check_two_sided(left, right)
  }
}

// Returns none exactly when some connected, undirected graph has these degrees.
pub fn check_connected(degrees: [Int]) -> Violation? {
  claim if result is some(violation) { is_true_of_connected(violation, degrees) }
  claim if result is none { meets_connected_conditions(degrees) }

  if check_undirected(degrees) is some(violation) { return violation }
  if degrees.size > 1 and degrees.find(0) is some(node) { return :isolated(node) }

  edges = degrees.sum() / 2
  needed = degrees.size - 1
  if edges < needed { :too_few_edges(edges, needed) } else { none }
}

fn check_undirected(degrees: [Int]) -> Violation? {
  if out_of_range(:undirected, degrees, degrees.size - 1) is some(violation) { return violation }
  sum = degrees.sum()
  if sum % 2 != 0 { return :odd_sum(sum) }

  // Each edge counts as one in each direction. That gives Erdős and Gallai's own bound as long as
  // the chosen nodes' degrees are at least k - 1, which they are at the first k that fails.
  :erdos_gallai(try first_shortfall(degrees, degrees, are_same_nodes: true))
}

fn check_directed(outgoing: [Int], incoming: [Int]) -> Violation? {
  if outgoing.size != incoming.size { return :unequal_sizes(outgoing.size, incoming.size) }

  out_of_range(:outgoing, outgoing, incoming.size - 1)
    else out_of_range(:incoming, incoming, outgoing.size - 1)
    else unequal_sums(outgoing, incoming)
    else :fulkerson(try first_shortfall(outgoing, incoming, are_same_nodes: true))
}

fn check_two_sided(left: [Int], right: [Int]) -> Violation? {
  out_of_range(:left, left, right.size)
    else out_of_range(:right, right, left.size)
    else unequal_sums(left, right)
    else :gale_ryser(try first_shortfall(left, right, are_same_nodes: false))
}

// This comes before any sum, which a degree that's out of range could overflow.
fn out_of_range(kind: DegreeKind, degrees: [Int], partners: Int) -> Violation? {
  node = try degrees.find_where(degree => degree < 0 or degree > partners)
  :out_of_range(OutOfRange { kind, node, degree: degrees[node], partners })
}

fn unequal_sums(first: [Int], second: [Int]) -> Violation? {
  if first.sum() == second.sum() { none } else { :unequal_sums(first.sum(), second.sum()) }
}

// Finds the least k for which the k largest senders have more edges to send than the receivers can
// take from them. A receiver takes at most one from each sender, and none from itself.
fn first_shortfall(sends: [Int], receives: [Int], are_same_nodes: Bool) -> Shortfall? {
  require not are_same_nodes or sends.size == receives.size
  claim if result is some(short) {
    exceeds(short, sends, room(short.nodes, receives, are_same_nodes))
  }

  claim if result is some(short) and are_same_nodes and sends == receives {
    short.available == erdos_gallai_bound(short.nodes, sends)
  }

  claim if result is none and are_counts(sends) {
    any ranked: List<Int> { fits_at_every_k(ranked, sends, receives, are_same_nodes) }
  }

  // Textbooks break ties by in-degree, but any order of them finds a shortfall (Berger, 2014).
  var senders = List.filled_by(sends.size, node => node)
  senders.sort_by_int(node => -sends[node])
  prove are_nodes(senders, sends.size)
  prove if are_counts(sends) { is_ranking(senders, sends) }

  // `capacity` is the sum of min(degree, k) over the receivers, of which `large` have a degree of
  // at least k. Of those, `large_chosen` are among the k senders, and so take one edge fewer.
  var capacity = 0, large = receives.size, large_chosen = 0, needed = 0
  var by_degree = List.filled(sends.size + 1, 0), chosen_by_degree = List.filled(sends.size + 1, 0)
  for done, degree in receives {
    invariant every value, count in by_degree { count == receives[..done].count(d => d == value) }
    invariant every earlier in receives[..done] { earlier >= 0 }

    by_degree[degree] += 1
  }

  for k in 1..=senders.size {
    spec chosen = senders[..k - 1]

    invariant needed == total_degree(chosen, sends)
    invariant every j in 0..k {
      total_degree(senders[..j], sends) <= room(senders[..j], receives, are_same_nodes)
    }

    invariant large == receives.count(degree => degree >= k - 1)
    invariant capacity == receives.sum(degree => min(degree, k - 1))
    invariant large_chosen
      == chosen.count(node => are_same_nodes and degree_of(receives, node) >= k - 1)
    invariant every degree in k - 1..chosen_by_degree.size {
      chosen_by_degree[degree]
        == chosen.count(node => are_same_nodes and degree_of(receives, node) == degree)
    }

    sender = senders[k - 1]
    needed += sends[sender]
    large -= by_degree[k - 1]
    large_chosen -= chosen_by_degree[k - 1]
    capacity += large
    if are_same_nodes and receives[sender] >= k {
      large_chosen += 1
      chosen_by_degree[receives[sender]] += 1
    }

    available = capacity - large_chosen

    // The totals are now those of the first k senders.
    prove capacity == receives.sum(degree => min(degree, k))

    // This includes the sender that was just added.
    prove large_chosen
      == senders[..k].count(node => are_same_nodes and degree_of(receives, node) >= k)
    prove available == room(senders[..k], receives, are_same_nodes) by {
      room_by_counts(senders[..k], receives, are_same_nodes)
    }

    if needed > available {
      prove if are_same_nodes and sends == receives {
        available == erdos_gallai_bound(senders[..k], sends)
      } by {
        first_room_is_textbook(senders, sends, k)
      }

      nodes = senders[..k].sorted()
      proof order_is_ignored(nodes, senders[..k], sends, receives, are_same_nodes)
      return Shortfall { nodes, needed, available }
    }
  }

  prove if are_counts(sends) { fits_at_every_k(senders, sends, receives, are_same_nodes) }
  none
}
