// Shuffles a graph by random swaps.
//
// No graph is favored in the long run, because each change is proposed exactly as often as the one
// that undoes it, and a rejected attempt counts as staying put. So don't retry after a rejection,
// or count only the attempts that succeed.

part of graph

// Tries `attempts` random swaps, and returns how many of them were made. `below(n)` has to return a
// number from 0 to n - 1, each equally likely. If it fails, the swaps so far stay made.
pub fn Graph.shuffle<E>(edit self, attempts: Size, below: fn(Int) -> Int fails E) -> Int fails E {
  if @movable.size < 2 { return 0 }

  var made = 0
  for _ in 0..attempts {
    // These may be the same edge. Without that chance of staying put, two edges that can always be
    // swapped would be back where they began after any even number of attempts.
    first = @pick_edge(below)
    second = @pick_edge(below)
    made += Int(@try_swap(first, second))
  }

  made
}

// Picks an edge that may move. An undirected one is as likely to come either way round.
fn Graph.pick_edge<E>(self, below: fn(Int) -> Int fails E) -> Edge fails E {
  edge = @movable.key_at(draw(@movable.size, below))
  if @shape is :undirected(_) and draw(2, below) == 1 { (edge.1, edge.0) } else { edge }
}

fn draw<E>(limit: Int, below: fn(Int) -> Int fails E) -> Int fails E {
  number = below(limit)
  if not (0 <= number < limit) {
    panic("asked for a random number below {limit}, and got {number}")
  }

  number
}

fn Graph.try_swap(edit self, first: Edge, second: Edge) -> Bool {
  (a, b) = first
  (c, d) = second
  {
    if @shape is :directed(_) and b == c {
      // This swap would make a self-loop. But if the edges are two sides of a triangle, that can be
      // turned round, which swaps of two edges can't always do.
      @rewire([(a, b), (b, d), (d, a)], [(a, d), (b, a), (d, b)])
    } else {
      @swap(first, second)
    }
  } catch _ {
    return false
  }

  true
}
