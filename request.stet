// What a caller asks for: a kind of graph, and the degree of each of its nodes.

// A node's number is its position in a list, from 0.
pub type Degrees =
  | undirected(List<Int>)
  | directed(outgoing: List<Int>, incoming: List<Int>)
  // Each side numbers its own nodes.
  | two_sided(left: List<Int>, right: List<Int>)
