// Walks the hull's boundary, by reading it out of a tree's bridges. search.stet searches it.

part search, proofs/arcs, proofs/changes, proofs/queries, proofs/walks

import ./geometry {
  Arrow, Point, allows, are_distinct, arrow, cross, edge_from, is_in_order, is_listed_before,
  is_listed_by, leftness, turn,
}
import ./tree {
  Branch, Chain, Tree, View, chain_is_spliced, corner_is_not_passed, corner_is_point,
  crosses_are_related, edge_joins_corners, edge_leaves_corner, end_is_corner, extreme_is_corner,
  goes_around_once, has_edge_after, has_edge_before, point_past_end_is_outside,
  spanned_point_is_allowed, turn_is_transitive,
}

// The corners, counterclockwise from the least point.
pub fn corners(view: any View) -> List<Point> {
  spec tree = view.tree()
  proved require tree.is_sound()
  claim result.size > 0 and every point: Point {
    if tree.has(point) { result[0] <= point }
  }

  claim every i in 0..result.size { tree.has_edge(edge_from(result, i)) }
  claim are_distinct(result)
  claim every point: Point { result.has(point) == tree.is_corner(point) }
  claim is_in_order(result)
  claim lists_edges(tree, result) by { lists_every_edge(tree, result) }

  least = start_of(view, :lower)
  greatest = end_of(view, :lower)
  var found: List<Point> = [least]
  proof extreme_is_corner(tree, least)
  proof extreme_is_corner(tree, greatest)  // Both chains have both ends.
  proof corners_are_points(tree)
  if least == greatest { return found }

  push_corners(view, :lower, least, greatest, edit found)
  spec turn_at = found.size - 1
  push_corners(view, :upper, greatest, least, edit found)
  spec ring = found
  proof goes_around_once(tree, ring, turn_at)
  proof walk_is_in_order(tree, ring, turn_at)
  _ = found.pop()  // That's `least` again.
  found
}

// The corners that a point would hide if it were inserted. Returns none if it wouldn't be a corner.
pub fn corners_hidden_by(view: any View, point: Point) -> List<Point>? {
  spec tree = view.tree()
  proved require tree.is_sound() and tree.is_layered() and not tree.has(point)
  claim if result is some(hidden) {
    are_distinct(hidden) and every corner in hidden { tree.is_corner(corner) }
  }

  claim every grown: Tree {
    every corner: Point {
      if is_grown(grown, tree, point) {
        grown.is_corner(corner)
          == if result is some(hidden) {
            corner == point or (tree.is_corner(corner) and not hidden.has(corner))
          } else {
            tree.is_corner(corner)
          }
      }
    }
  } by {
    if is_grown(grown, tree, point) {
      if tangents(view, point) is some(seen) {
        outside_point_cuts_off(grown, tree, point, seen, corner)
      } else {
        covered_point_changes_nothing(grown, tree, point, corner)
      }
    }
  }

  neighbors = try tangents(view, point)
  corners_between(view, neighbors.left, neighbors.right)
}

// The corners that are passed in going counterclockwise from one corner to another, or all the way
// around if they're the same.
fn corners_between(view: any View, start: Point, end: Point) -> List<Point> {
  spec tree = view.tree()
  proved require tree.is_sound() and tree.is_corner(start) and tree.is_corner(end)
  claim are_distinct(result)
  claim every point: Point {
    result.has(point) == (tree.is_corner(point) and is_cut_off(point, arrow(start, end)))
  }

  var found = List<Point>(), at = start
  if view.point() is not none { return found }

  diagonal = Arrow { from: start_of(view, :lower), to: end_of(view, :lower) }
  proof if tree is :branch(branch) { chain_is_spliced(:lower, branch) }

  // A pass follows one chain, so there are three at most.
  for pass in 0..3 {
    invariant pass + passes_left(diagonal, at, end) < 3
    invariant tree.is_corner(at) and (at == start or is_on_arc(diagonal, start, at, end))
    invariant are_distinct(found)
    invariant every point: Point {
      found.has(point)
        == (at != start
          and tree.is_corner(point)
          and (point == at or is_on_arc(diagonal, start, point, at)))
    }

    chain = chain_leaving(diagonal, at)
    is_last = chain_leaving(diagonal, end) == chain and chain.precedes(at, end)
    stop = if is_last { end } else if chain == :lower { diagonal.to } else { diagonal.from }
    proof pass_is_arc(tree, diagonal, chain, at, stop, end)
    prove is_stretch(tree, chain, at, stop)  // This spares importers a long search.
    prove every point in found { not is_passed(tree, chain, at, stop, point) }
    push_corners(view, chain, at, stop, edit found)
    prove every point: Point {
      found.has(point)
        == (tree.is_corner(point) and (point == stop or is_on_arc(diagonal, start, point, stop)))
    }

    if stop == end { break }
    at = stop
  }

  _ = found.pop()  // That's `end` itself.
  prove every point: Point {
    found.has(point) == (tree.is_corner(point) and is_cut_off(point, arrow(start, end)))
  } by {
    if tree.is_corner(point) { arc_is_outside_chord(tree, diagonal, start, point, end) }
  }

  found
}

// Pushes the chain's corners that come after `start`, up to and including `end`. Both have to be
// corners of the chain.
// allow(deep-input): it only goes down the tree, which is shallow.
fn push_corners(view: any View, chain: Chain, start: Point, end: Point, edit found: List<Point>) {
  spec tree = view.tree()

  // As a `proved require`, this would stop a release (IMPORTERS.md, rule 3).
  spec applies = is_stretch(tree, chain, start, end)
  decreases tree.depth()
  spec is_fresh = are_distinct(old found) and has_none_of(old found, tree, chain, start, end)
  claim (old found).is_prefix_of(found)
  claim if applies and start != end { found.last() == end }
  claim if start == end { found == old found }
  claim if applies and (old found).last() == start {
    is_walk(tree, chain, start, end, found, (old found).size)
  } by {
    // The lemma spares importers a long search.
    if applies and tree is :branch(branch) {
      walk_is_kept(branch, chain, start, end, found, (old found).size)
    }
  }

  claim if applies {
    every point: Point {
      found.has(point) == ((old found).has(point) or is_passed(tree, chain, start, end, point))
    }
  }

  claim if applies and is_fresh { are_distinct(found) }
  claim terminates

  if start == end or view.point() is not none { return }

  proof if applies and tree is :branch(branch) { chain_is_spliced(chain, branch) }
  bridge = view.bridge(chain)
  if not chain.precedes(start, bridge.to) {
    push_corners(view.second(chain), chain, start, end, edit found)
  } else if not chain.precedes(bridge.from, end) {
    push_corners(view.first(chain), chain, start, end, edit found)
  } else {
    // The lemmas here spare importers a long search.
    spec first = view.first(chain).tree()
    spec second = view.second(chain).tree()
    proof if applies {
      passed_is_spliced(tree, chain, first, bridge, second, start, end)
    }

    push_corners(view.first(chain), chain, start, bridge.from, edit found)
    prove if applies and is_fresh { are_distinct(found) and not found.has(bridge.to) }
    spec before = found
    found.push(bridge.to)
    proof push_adds_one(before, bridge.to, found)
    push_corners(view.second(chain), chain, bridge.to, end, edit found)

    proof if applies and (old found).last() == start and tree is :branch(branch) {
      walks_are_spliced(branch, chain, start, end, before, found, (old found).size)
    }
  }
}

// The chain of the edge that leaves a corner. The diagonal goes from the least point to the
// greatest.
fn chain_leaving(diagonal: Arrow, corner: Point) -> Chain {
  if corner == diagonal.from or diagonal.side_of(corner) < 0 { :lower } else { :upper }
}

// allow(deep-input): it only goes down the tree, which is shallow.
fn start_of(view: any View, chain: Chain) -> Point {
  spec tree = view.tree()
  decreases tree.depth()
  claim terminates
  claim if tree.is_sound() {
    tree.has(result) and every point: Point {
      if tree.has(point) { not chain.precedes(point, result) }
    }
  }

  view.point() else start_of(view.first(chain), chain)
}

pub fn end_of(view: any View, chain: Chain) -> Point {
  spec tree = view.tree()
  claim if tree.is_sound() { tree.has(result) and tree.has_none_after(chain, result) }

  start_of(view, chain.opposite())
}

// The claims above are written in terms of these definitions, which are never compiled.

// Whether `grown` is any sound tree that has the points of `tree`, and this one.
spec fn is_grown(grown: Tree, tree: Tree, point: Point) -> Bool {
  grown.is_sound()
    and every other: Point { grown.has(other) == (tree.has(other) or other == point) }
}

// Whether a corner is to the right of a chord. One of no length cuts off all but its own corner.
spec fn is_cut_off(corner: Point, chord: Arrow) -> Bool {
  not chord.has_end(corner) and leftness(chord, corner) <= 0
}

// Whether `start` and `end` are corners of a sound tree's chain, and it doesn't reach `end` first.
spec fn is_stretch(tree: Tree, chain: Chain, start: Point, end: Point) -> Bool {
  tree.is_sound()
    and tree.has_corner(chain, start)
    and tree.has_corner(chain, end)
    and not chain.precedes(end, start)
}

// Whether an edge of the hull lies on the chain, between `start` and `end`.
spec fn is_step(tree: Tree, chain: Chain, start: Point, end: Point, edge: Arrow) -> Bool {
  tree.has_edge(edge)
    and chain.precedes(edge.from, edge.to)
    and not chain.precedes(edge.from, start)
    and not chain.precedes(end, edge.to)
}

// Whether each point from `index` on is such a step from the one before.
spec fn is_walk(
  tree: Tree,
  chain: Chain,
  start: Point,
  end: Point,
  points: [Point],
  index: Int,
) -> Bool {
  index > 0 and every i in index..points.size {
    is_step(tree, chain, start, end, Arrow { from: points[i - 1], to: points[i] })
  }
}

// Whether a point is a corner of the chain, after `start` and no later than `end`.
spec fn is_passed(tree: Tree, chain: Chain, start: Point, end: Point, point: Point) -> Bool {
  tree.has_corner(chain, point) and chain.precedes(start, point) and not chain.precedes(end, point)
}

spec fn has_none_of(points: [Point], tree: Tree, chain: Chain, start: Point, end: Point) -> Bool {
  every point: Point {
    not (points.has(point) and is_passed(tree, chain, start, end, point))
  }
}
