// Why the corners that a walk passes are those on the outer side of its chord.

part of outline

// The arrow from the least point to the greatest.
spec fn is_diagonal(tree: Tree, diagonal: Arrow) -> Bool {
  tree.has(diagonal.from)
    and tree.has(diagonal.to)
    and tree.has_none_before(:lower, diagonal.from)
    and tree.has_none_after(:lower, diagonal.to)
}

// A chain turns left at each corner, as seen from any points before and after it.
proof fn turns_left(tree: Tree, chain: Chain, a: Point, corner: Point, c: Point) {
  spec applies =
    tree.has_corner(chain, corner) and chain.precedes(a, corner) and chain.precedes(corner, c)

  require tree.is_sound(), tree.has(a), tree.has(c)

  claim if applies { leftness(arrow(a, corner), c) > 0 }

  if applies {
    has_edge_after(tree, chain, a, corner, c)
    edge = tree.edge_after(chain, corner)
    turn_is_transitive(chain, arrow(a, corner), edge, arrow(corner, c))
  }
}

// The diagonal has the lower chain on its right, and the upper on its left.
proof fn diagonal_parts_chains(tree: Tree, diagonal: Arrow, corner: Point) {
  spec side = leftness(diagonal, corner)

  require tree.is_sound(), is_diagonal(tree, diagonal), tree.is_corner(corner)

  claim tree.has(corner) and diagonal.from <= corner <= diagonal.to
  claim tree.has_corner(:lower, corner) == (side <= 0)
  claim tree.has_corner(:upper, corner) == (side >= 0)
  claim diagonal.has_end(corner) == (side == 0)

  corners_are_points(tree)
  if diagonal.has_end(corner) { extreme_is_corner(tree, corner) }
  turns_left(tree, :lower, diagonal.from, corner, diagonal.to)
  turns_left(tree, :upper, diagonal.to, corner, diagonal.from)
}

// Three corners in the order of the list go counterclockwise. The one that's in the middle from
// left to right decides that.
proof fn listed_corners_turn_left(tree: Tree, diagonal: Arrow, a: Point, b: Point, c: Point) {
  spec applies = is_listed_before(diagonal, a, b) and is_listed_before(diagonal, b, c)

  require tree.is_sound(), is_diagonal(tree, diagonal)
  require tree.is_corner(a), tree.is_corner(b), tree.is_corner(c)

  claim if applies { leftness(arrow(a, b), c) > 0 }

  if applies {
    diagonal_parts_chains(tree, diagonal, a)
    diagonal_parts_chains(tree, diagonal, b)
    diagonal_parts_chains(tree, diagonal, c)

    // Any of the three may be the one in the middle.
    turns_left(tree, chain_of(diagonal, a), c, a, b)
    turns_left(tree, chain_of(diagonal, b), a, b, c)  // This one, if all are on one chain.
    turns_left(tree, chain_of(diagonal, c), b, c, a)
  }
}

spec fn chain_of(diagonal: Arrow, corner: Point) -> Chain {
  if leftness(diagonal, corner) <= 0 { :lower } else { :upper }
}

// The same as `chain_leaving`, which isn't known to return, as it may use big integers.
spec fn chain_from(diagonal: Arrow, corner: Point) -> Chain {
  if corner == diagonal.from or leftness(diagonal, corner) < 0 { :lower } else { :upper }
}

// How many more times a walk from `at` has to change chains, on its way to `end`.
spec fn passes_left(diagonal: Arrow, at: Point, end: Point) -> Int {
  chain = chain_from(diagonal, at)
  if chain_from(diagonal, end) != chain { 1 } else if chain.precedes(at, end) { 0 } else { 2 }
}

// Whether a walk from `start` passes `corner` before it gets to `end`, or back to where it began.
spec fn is_on_arc(diagonal: Arrow, start: Point, corner: Point, end: Point) -> Bool {
  is_after = is_listed_before(diagonal, start, corner)
  is_before = is_listed_before(diagonal, corner, end)
  if is_listed_before(diagonal, start, end) {
    is_after and is_before
  } else {
    is_after or is_before
  }
}

proof fn arc_is_outside_chord(
  tree: Tree,
  diagonal: Arrow,
  start: Point,
  corner: Point,
  end: Point,
) {
  spec side = leftness(arrow(start, end), corner)

  require tree.is_sound(), is_diagonal(tree, diagonal)
  require tree.is_corner(start), tree.is_corner(corner), tree.is_corner(end)

  claim is_on_arc(diagonal, start, corner, end) == is_cut_off(corner, arrow(start, end))
  claim (side == 0) == (start == end or corner == start or corner == end)

  listed_corners_turn_left(tree, diagonal, start, corner, end)
  listed_corners_turn_left(tree, diagonal, corner, end, start)
  listed_corners_turn_left(tree, diagonal, end, start, corner)

  // In the other three orders, the corner is to the chord's left.
  listed_corners_turn_left(tree, diagonal, start, end, corner)
  listed_corners_turn_left(tree, diagonal, end, corner, start)
  listed_corners_turn_left(tree, diagonal, corner, start, end)
}

// One pass of the walk follows a chain from `at` to `stop`, and doesn't go past `end`.
proof fn pass_is_arc(
  tree: Tree,
  diagonal: Arrow,
  chain: Chain,
  at: Point,
  stop: Point,
  end: Point,
) {
  require tree.is_sound(), is_diagonal(tree, diagonal), diagonal.from != diagonal.to
  require tree.is_corner(at), tree.is_corner(end), chain == chain_from(diagonal, at)
  require stop
    == if chain_from(diagonal, end) == chain and chain.precedes(at, end) {
      end
    } else if chain == :lower {
      diagonal.to
    } else {
      diagonal.from
    }

  claim tree.has_corner(chain, at) and tree.has_corner(chain, stop) and chain.precedes(at, stop)
  claim stop == end or is_on_arc(diagonal, at, stop, end)
  claim every corner: Point {
    is_passed(tree, chain, at, stop, corner)
      == (tree.is_corner(corner) and (corner == stop or is_on_arc(diagonal, at, corner, stop)))
  } by {
    if tree.is_corner(corner) { diagonal_parts_chains(tree, diagonal, corner) }
  }

  extreme_is_corner(tree, diagonal.from)
  diagonal_parts_chains(tree, diagonal, at)
  diagonal_parts_chains(tree, diagonal, end)
}

// A walk up the lower chain and back down the upper one lists the corners in order.
proof fn walk_is_in_order(tree: Tree, ring: [Point], turn_at: Int) {
  require 0 < turn_at < ring.size - 1

  spec diagonal = arrow(ring[0], ring[turn_at])

  require tree.is_sound(), is_diagonal(tree, diagonal), ring[ring.size - 1] == ring[0]
  require every i in 0..turn_at { tree.has_edge_on(:lower, arrow(ring[i], ring[i + 1])) }
  require every i in turn_at..ring.size - 1 {
    tree.has_edge_on(:upper, arrow(ring[i], ring[i + 1]))
  }

  claim is_listed_by(diagonal, ring[..ring.size - 1])

  prove every i in 0..turn_at { leftness(diagonal, ring[i]) <= 0 and tree.has(ring[i]) } by {
    edge_joins_corners(tree, :lower, arrow(ring[i], ring[i + 1]))
    diagonal_parts_chains(tree, diagonal, ring[i])
  }

  prove every i in turn_at + 1..ring.size - 1 {
    leftness(diagonal, ring[i]) > 0 and tree.has(ring[i])
  } by {
    edge_joins_corners(tree, :upper, arrow(ring[i], ring[i + 1]))
    diagonal_parts_chains(tree, diagonal, ring[i])
  }

  prove every j in 0..turn_at + 1 {
    every i in 0..j { ring[i] < ring[j] }
  }

  prove every j in turn_at..ring.size {
    every i in turn_at..j { ring[j] < ring[i] }
  }
}
