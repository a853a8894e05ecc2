// Shuffles a graph by random swaps.
//
// No graph is favored in the long run, because each change is proposed exactly as often as the one
// that undoes it, and a rejected attempt counts as staying put. So don't retry after a rejection,
// or count only the attempts that succeed.

part of graph

// While any edge is frozen or any pair is forbidden, one attempt in this many is a long swap.
// Every other attempt is a short swap, of two edges, or the turn of a directed triangle.
const long_swap_odds = 4

// Tries `attempts` random swaps, and returns how many of them were made. `below(n)` has to return a
// number from 0 to n - 1, each equally likely. If it fails, the swaps so far stay made.
pub fn Graph.shuffle<E>(edit self, attempts: Size, below: fn(Int) -> Int fails E) -> Int fails E
    uses nothing {
  if @movable.size < 2 { return 0 }

  has_obstacles = not @frozen.is_empty() or not @forbidden.is_empty()
  var made = 0
  for _ in 0..attempts {
    is_long = has_obstacles and @movable.size >= 3 and draw(long_swap_odds, below) == 0
    made += Int(if is_long { @try_long_swap(below) } else { @try_swap_or_turn(below) })
  }

  made
}

// Picks an edge that may move. An undirected one is as likely to come either way round.
fn Graph.pick_edge<E>(self, below: fn(Int) -> Int fails E) -> Edge fails E {
  edge = @movable.key_at(draw(@movable.size, below))
  if @shape is :undirected(_) and draw(2, below) == 1 { (edge.1, edge.0) } else { edge }
}

fn draw<E>(limit: Int, below: fn(Int) -> Int fails E) -> Int fails E {
  number = below(limit)
  if not (0 <= number < limit) {
    panic("asked for a random number below {limit}, and got {number}")
  }

  number
}

// Picks two edges, and swaps their ends or turns round the directed triangle that they're in.
fn Graph.try_swap_or_turn<E>(edit self, below: fn(Int) -> Int fails E) -> Bool fails E {
  // These may be the same edge. Without that chance of staying put, two edges that can always be
  // swapped would be back where they began after any even number of attempts.
  (a, b) = @pick_edge(below)
  (c, d) = @pick_edge(below)
  {
    if @shape is :directed(_) and b == c {
      // This swap would make a self-loop. But if the edges are two sides of a triangle, that can be
      // turned round, which swaps of two edges can't always do.
      @rewire([(a, b), (b, d), (d, a)], [(a, d), (b, a), (d, b)])
    } else {
      @swap((a, b), (c, d))
    }
  } catch _ {
    return false
  }

  true
}

// Deals out the second ends of three or more edges again. Frozen edges and forbidden pairs can
// block every route of two-edge swaps and turns between two graphs, but one long swap can always
// make the whole difference.
fn Graph.try_long_swap<E>(edit self, below: fn(Int) -> Int fails E) -> Bool fails E {
  var count = 3
  while count < @movable.size and draw(2, below) == 0 { count += 1 }
  removed = List.filled_by(count, _ => @pick_edge(below))
  places = List.filled_by(count, i => if i == 0 { 0 } else { draw(i + 1, below) })
  @rewire(removed, deal_ends(removed, places)) catch _ { return false }
  true
}

// A Fisher-Yates shuffle of the second ends, in which edge i trades with edge places[i].
fn deal_ends(edges: [Edge], places: [Int]) -> List<Edge> {
  claim have_same_ends(edges, result)

  var dealt = copy edges
  for i, j in places {
    (dealt[i], dealt[j]) = ((dealt[i].0, dealt[j].1), (dealt[j].0, dealt[i].1))
  }

  dealt
}
