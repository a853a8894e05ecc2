// Finds edges that give each node its degree. The degrees have to be possible.

import ./graph { Edge }
import ./request { Degrees }

pub fn edges_for(degrees: Degrees) -> List<Edge> {
  match degrees {
    :undirected(list) => undirected_edges(list)
    :directed(outgoing, incoming) => directed_edges(outgoing, incoming)
    :two_sided(left, right) => two_sided_edges(left, right)
  }
}

// Havel and Hakimi's method: link one node to those that need the most, and repeat. If that's
// always the node that needs the least, the graph is connected whenever it can be (Horvát and
// Modes, 2021), which build_connected relies on.
fn undirected_edges(degrees: [Int]) -> List<Edge> {
  var edges = List<Edge>(), waiting = Waiting.of(degrees)
  while waiting.nodes.pop() is some(least) {
    decreases waiting.nodes.size

    waiting.link_to_neediest(least.node, least.links, edit edges)
  }

  edges
}

// Ryser's method: link each left node to the right nodes that need the most.
fn two_sided_edges(left: [Int], right: [Int]) -> List<Edge> {
  var edges = List<Edge>(), waiting = Waiting.of(right)
  for node, degree in left { waiting.link_to_neediest(node, degree, edit edges) }
  edges
}

// How many more links a node needs.
data Need { node: Int, links: Int }

// The nodes are in descending order of need.
type Waiting { nodes: List<Need> }

fn Waiting.of(degrees: [Int]) -> Waiting {
  var nodes = List.filled_by(degrees.size, node => Need { node, links: degrees[node] })
  nodes.sort_by_int(need => -need.links)
  Waiting { nodes }
}

// Adds an edge from `source` to each of the `count` nodes that need the most.
fn Waiting.link_to_neediest(edit self, source: Int, count: Int, edit edges: List<Edge>) {
  claim @nodes.size == old @nodes.size

  if count == 0 { return }

  // Of the nodes that tie for the last place, taking the later ones keeps the list in order.
  tie = @nodes[count - 1].links
  tie_start = @nodes.partition_point(need => need.links > tie)
  tie_end = @nodes.partition_point(need => need.links >= tie)
  for rank in 0..count {
    edit target = @nodes[if rank < tie_start { rank } else { rank + tie_end - count }]
    target.links -= 1
    edges.push((source, target.node))
  }
}

// How many more edges a node needs in each direction.
data DirectedNeed { node: Int, incoming: Int, outgoing: Int }

// The method can get stuck on possible degrees unless a tie goes to the node with more to send.
fn is_needier(a: DirectedNeed, b: DirectedNeed) -> Bool {
  (a.incoming, a.outgoing, b.node) > (b.incoming, b.outgoing, a.node)
}

// Kleitman and Wang's method: send each node's edges to the other nodes that need the most.
fn directed_edges(outgoing: [Int], incoming: [Int]) -> List<Edge> {
  needs = List.filled_by(incoming.size, node => {
    DirectedNeed { node, incoming: incoming[node], outgoing: outgoing[node] }
  })

  var waiting = Heap.of(needs, is_needier), set_aside = List<DirectedNeed>(), edges = List<Edge>()
  for source, degree in outgoing {
    var unsent = degree
    while unsent > 0 {
      var target = waiting.pop(is_needier) else panic("possible degrees leave enough targets")
      if target.node == source {
        set_aside.push(target)
      } else if target.node < source and target.outgoing > 0 {
        // It has sent its edges since it was put on the heap, so it may belong further down.
        target.outgoing = 0
        waiting.push(target, is_needier)
      } else {
        edges.push((source, target.node))
        unsent -= 1
        target.incoming -= 1
        set_aside.push(target)
      }
    }

    for need in set_aside { waiting.push(need, is_needier) }
    set_aside.clear()
  }

  edges
}
