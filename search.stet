// Searches the hull's boundary, each time in a few descents of the tree.
//
// The searches are `inline` for importers' releases, and not for speed (IMPORTERS.md, rule 1).

part of outline

pub type Location = inside | boundary | outside

// The corners that an outside point sees farthest to its left and right, as it faces the hull. They
// would be its neighbors if it were inserted, so of two corners in line with it, this has the
// farther.
pub data Tangents { left: Point, right: Point }

pub inline fn locate(view: any View, point: Point) -> Location {
  spec tree = view.tree()
  proved require tree.is_sound() and tree.is_layered()
  claim (result != :outside) == tree.covers(point)
  claim (result == :inside) == tree.surrounds(point)

  if view.point() is some(only) {
    prove tree.has_edge(arrow(only, only))
    return if only == point { :boundary } else { :outside }
  }

  proof point_past_end_is_outside(tree, start_of(view, :lower), end_of(view, :lower), point)
  lower = edge_reaching(view, :lower, point) else return :outside
  upper = edge_reaching(view, :upper, point) else return :outside
  proof spanned_point_is_allowed(tree, :lower, lower, point)
  proof spanned_point_is_allowed(tree, :upper, upper, point)
  side = min(lower.side_of(point), upper.side_of(point))
  if side > 0 { :inside } else if side == 0 { :boundary } else { :outside }
}

// Returns none unless the point is outside.
pub inline fn tangents(view: any View, point: Point) -> Tangents? {
  spec tree = view.tree()
  proved require tree.is_sound() and tree.is_layered()
  claim (result is none) == tree.covers(point)
  claim if result is some(seen) { are_tangents(tree, point, seen) }

  if locate(view, point) != :outside { return none }

  // These are the chains on which the boundary would arrive at the point, and leave it.
  (arriving, leaving) = if point < start_of(view, :lower) {
    (Chain.upper, Chain.lower)
  } else if edge_reaching(view, :lower, point) is some(edge) {
    proof outside_is_beyond(tree, edge, point)
    if edge.side_of(point) < 0 { (Chain.lower, Chain.lower) } else { (Chain.upper, Chain.upper) }
  } else {
    (Chain.lower, Chain.upper)
  }

  prove is_beyond(tree, arriving, point) and not tree.has_none_before(arriving, point)

  // The same holds where it leaves.
  prove is_beyond(tree, leaving, point) and not tree.has_none_after(leaving, point)

  // The edges that would survive are those that have the point on their left.
  left = first_corner(
    view,
    arriving,
    edge => not arriving.precedes(edge.to, point) or edge.side_of(point) <= 0,
  )
  right = first_corner(
    view,
    leaving,
    edge => leaving.precedes(point, edge.from) and edge.side_of(point) > 0,
  )
  proof left_tangent_is_here(tree, arriving, point, left)
  proof right_tangent_is_here(tree, leaving, point, right)
  Tangents { left, right }
}

// The corner that's farthest to the right of a heading, or of two such, the one farther along it.
// That's where the boundary first turns to the left of the heading.
pub inline fn rightmost(view: any View, heading: Arrow) -> Point {
  spec tree = view.tree()
  proved require tree.is_sound() and tree.is_layered() and heading.from != heading.to
  claim tree.has(result) and tree.has_corner(chain_along(heading), result)
  claim every point: Point {
    if tree.has(point) { is_as_far_right(result, point, heading) }
  } by {
    if tree.has(point) { is_rightmost_here(tree, heading, result, point) }
  }

  first_corner(view, chain_along(heading), edge => turn(heading, edge) > 0)
}

// The chain on which an edge with this heading would lie.
pub fn chain_along(heading: Arrow) -> Chain {
  if heading.from < heading.to { :lower } else { :upper }
}

// The chain's first edge that gets as far along as the point. It's none if the chain ends before.
inline fn edge_reaching(view: any View, chain: Chain, point: Point) -> Arrow? {
  spec tree = view.tree()
  proved require tree.is_sound() and tree.is_layered()
  claim if result is some(edge) {
    tree.has_edge_on(chain, edge)
      and not chain.precedes(edge.to, point)
      and (chain.precedes(edge.from, point) or tree.has_none_before(chain, edge.from))
  } else {
    tree is :leaf(_) or chain.precedes(end_of(view, chain), point)
  }

  found = first_edge(view, chain, edge => not chain.precedes(edge.to, point))
  proof has_edge_into(tree, chain, found?.from else end_of(view, chain))
  found
}

// Where the chain's first matching edge starts, or where the chain ends if none matches.
fn first_corner(view: any View, chain: Chain, matches: fn(Arrow) -> Bool) -> Point {
  spec tree = view.tree()
  proved require tree.is_sound() and tree.is_layered()
  claim tree.has(result) and tree.has_corner(chain, result)
  claim tree.has_none_before(chain, result) or says(matches, tree.edge_before(chain, result), false)
  claim tree.has_none_after(chain, result) or says(matches, tree.edge_after(chain, result), true)

  first_edge(view, chain, matches)?.from else end_of(view, chain)
}

// Finds the chain's first matching edge in one descent. Every edge after a match has to match too.
//
// A bridge low in the tree may be hidden by one above it. Such a bridge lies beyond an edge that
// has already been tried, so it's passed over, and `matches` only sees edges of the whole hull.
pub fn first_edge(view: any View, chain: Chain, matches: fn(Arrow) -> Bool) -> Arrow? {
  spec tree = view.tree()
  proved require tree.is_sound() and tree.is_layered()

  // What's found matches, and the edge before it doesn't. If nothing is, the last edge doesn't.
  spec stop = result?.from else end_of(view, chain)
  claim if result is some(edge) { tree.has_edge_on(chain, edge) and says(matches, edge, true) }
  claim tree.has_none_before(chain, stop) or says(matches, tree.edge_before(chain, stop), false)
  claim tree.has_corner(chain, stop)
  claim if result is some(edge) { tree.edge_after(chain, stop) == edge }

  spec least = start_of(view, chain)
  spec greatest = end_of(view, chain)
  proof extreme_is_corner(tree, least)
  proof extreme_is_corner(tree, greatest)  // Both chains have both ends.
  var node = view, passed: Point? = none, found: Arrow? = none
  for level in 0..view.height() {
    invariant node.tree().is_layered() and level + node.tree().height() <= tree.height()
    invariant holds_stretch(node.tree(), tree, chain, passed else least, found?.from else greatest)
    invariant if passed is some(start) { says(matches, tree.edge_before(chain, start), false) }

    // The stretch that's left ends where the earliest match so far starts.
    invariant if found is some(edge) {
      tree.has_edge_on(chain, edge)
        and says(matches, edge, true)
        and tree.edge_after(chain, edge.from) == edge
    }

    if node.point() is not none { break }
    proof if node.tree() is :branch(branch) {
      stretch_is_split(branch, tree, chain, passed else least, found?.from else greatest)
    }

    bridge = node.bridge(chain)
    if passed is some(start) and not chain.precedes(start, bridge.to) {
      node = node.second(chain)
    } else if found is some(edge) and not chain.precedes(bridge.from, edge.from) {
      node = node.first(chain)
    } else if ask(matches, bridge) {
      found = bridge
      node = node.first(chain)
    } else {
      passed = bridge.to
      node = node.second(chain)
    }

    if found?.from == passed { break }  // No edge is left between the two.
  }

  found
}

// A claim can only ask whether a named function returns, so a test is called through this one.
fn ask(matches: fn(Arrow) -> Bool, edge: Arrow) -> Bool { matches(edge) }

// The claims above are written in terms of these definitions, which are never compiled.

// Whether every point allows the arrows from the left corner to the viewer, and on to the right
// one.
pub spec fn are_tangents(tree: Tree, viewer: Point, seen: Tangents) -> Bool {
  tree.is_corner(seen.left) and tree.is_corner(seen.right) and every point: Point {
    if tree.has(point) {
      allows(point, arrow(seen.left, viewer)) and allows(point, arrow(viewer, seen.right))
    }
  }
}

// Whether a corner is farther to the right of a heading than a point is, or else as far, and at
// least as far along it.
pub spec fn is_as_far_right(corner: Point, point: Point, heading: Arrow) -> Bool {
  lead = cross(heading, arrow(corner, point))
  lead > 0 or (lead == 0 and not chain_along(heading).precedes(corner, point))
}

// Whether a test returns this answer. One that uses big integers isn't otherwise known to return.
spec fn says(matches: fn(Arrow) -> Bool, edge: Arrow, answer: Bool) -> Bool {
  ask(matches, edge) returns _ and ask(matches, edge) == answer
}
