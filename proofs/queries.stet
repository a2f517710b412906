// Why the corner at which each search stops is right for all the points, and not just its
// neighbors.

part of outline

proof fn is_rightmost_here(tree: Tree, heading: Arrow, corner: Point, point: Point) {
  spec chain = chain_along(heading)

  require tree.is_sound(), tree.has_corner(chain, corner), tree.has(point)
  require heading.from != heading.to
  require tree.has_none_before(chain, corner)
    or cross(heading, tree.edge_before(chain, corner)) <= 0
  require tree.has_none_after(chain, corner) or cross(heading, tree.edge_after(chain, corner)) > 0

  claim is_as_far_right(corner, point, heading)

  corner_is_point(tree, chain, corner)
  if chain.precedes(corner, point) {
    has_edge_after(tree, chain, corner, corner, point)
    turn_is_transitive(chain, heading, tree.edge_after(chain, corner), arrow(corner, point))
  } else if chain.precedes(point, corner) {
    has_edge_before(tree, chain, point, corner, corner)
    turn_is_transitive(chain, arrow(point, corner), tree.edge_before(chain, corner), heading)
  }
}

// Whether a node's chain is the whole tree's, from one corner to another.
spec fn holds_stretch(node: Tree, tree: Tree, chain: Chain, start: Point, end: Point) -> Bool {
  node.is_sound()
    and node.has_corner(chain, start)
    and node.has_corner(chain, end)
    and not chain.precedes(end, start)
    and (every point: Point {
      if node.has(point) { tree.has(point) }
    })
    and every edge: Arrow {
      if is_step(node, chain, start, end, edge) { tree.has_edge(edge) }
    }
}

// A stretch lies in one child, or else the bridge is an edge that splits it between the two.
proof fn stretch_is_split(branch: Branch, tree: Tree, chain: Chain, start: Point, end: Point) {
  spec bridge = branch.bridge(chain)

  require tree.is_sound(), holds_stretch(:branch(branch), tree, chain, start, end)

  claim tree.has(bridge.from) and tree.has(bridge.to) and chain.precedes(bridge.from, bridge.to)
  claim if not chain.precedes(start, bridge.to) {
    holds_stretch(branch.second(chain), tree, chain, start, end)
  } else if not chain.precedes(bridge.from, end) {
    holds_stretch(branch.first(chain), tree, chain, start, end)
  } else {
    holds_stretch(branch.first(chain), tree, chain, start, bridge.from)
      and holds_stretch(branch.second(chain), tree, chain, bridge.to, end)
      and tree.has_edge_on(chain, bridge)
      and tree.has_corner(chain, bridge.from)
      and tree.edge_after(chain, bridge.from) == bridge
      and tree.edge_before(chain, bridge.to) == bridge
  }

  chain_is_spliced(chain, branch)
  if chain.precedes(start, bridge.to) and chain.precedes(bridge.from, end) {
    edge_joins_corners(tree, chain, bridge)
  }
}

// An edge reaches each of a chain's corners but its first.
pub proof fn has_edge_into(tree: Tree, chain: Chain, corner: Point) {
  spec edge = tree.edge_before(chain, corner)

  require tree.is_sound(), tree.has_corner(chain, corner)

  claim tree.has(corner)
  claim tree.has_none_before(chain, corner) or (tree.has_edge_on(chain, edge) and edge.to == corner)

  corner_is_point(tree, chain, corner)
  start = start_of(tree.view(), chain)
  if chain.precedes(start, corner) { has_edge_before(tree, chain, start, corner, corner) }
}

// An edge leaves each of a chain's corners but its last.
proof fn has_edge_out_of(tree: Tree, chain: Chain, corner: Point) {
  spec edge = tree.edge_after(chain, corner)

  require tree.is_sound(), tree.has_corner(chain, corner)

  claim tree.has(corner)
  claim tree.has_none_after(chain, corner)
    or (tree.has_edge_on(chain, edge) and edge.from == corner)

  corner_is_point(tree, chain, corner)
  end = end_of(tree.view(), chain)
  if chain.precedes(corner, end) { has_edge_after(tree, chain, corner, corner, end) }
}

// Whether a point is on the outer side of any edge of the chain that passes it.
spec fn is_beyond(tree: Tree, chain: Chain, point: Point) -> Bool {
  every edge: Arrow {
    if tree.has_edge_on(chain, edge)
        and not chain.precedes(point, edge.from)
        and not chain.precedes(edge.to, point) {
      leftness(edge, point) < 0
    }
  }
}

// An outside point that's between the hull's ends is below the lower chain, or above the upper.
proof fn outside_is_beyond(tree: Tree, lower: Arrow, point: Point) {
  spec chain = if leftness(lower, point) < 0 { Chain.lower } else { Chain.upper }

  require tree.has_edge_on(:lower, lower), lower.from <= point <= lower.to, not tree.covers(point)

  claim is_beyond(tree, chain, point)

  spanned_point_is_allowed(tree, :lower, lower, point)
  prove every edge: Arrow {
    if tree.has_edge_on(chain, edge)
        and not chain.precedes(point, edge.from)
        and not chain.precedes(edge.to, point) {
      leftness(edge, point) < 0
    }
  } by {
    spanned_point_is_allowed(tree, chain, edge, point)
  }
}

proof fn left_tangent_is_here(tree: Tree, chain: Chain, viewer: Point, corner: Point) {
  spec before = tree.edge_before(chain, corner)
  spec after = tree.edge_after(chain, corner)

  require tree.is_sound(), tree.has_corner(chain, corner)
  require is_beyond(tree, chain, viewer), not tree.has_none_before(chain, viewer)
  require tree.has_none_before(chain, corner)
    or (chain.precedes(before.to, viewer) and leftness(before, viewer) > 0)
  require tree.has_none_after(chain, corner)
    or not chain.precedes(after.to, viewer)
    or leftness(after, viewer) <= 0

  claim every point: Point {
    if tree.has(point) { allows(point, arrow(corner, viewer)) }
  } by {
    has_edge_into(tree, chain, corner)
    has_edge_out_of(tree, chain, corner)
    if tree.has(point) and chain.precedes(corner, point) {
      // The next edge doesn't survive, and the viewer can only be in line with it past its end.
      prove leftness(after, viewer) < 0
        or (leftness(after, viewer) == 0 and chain.precedes(after.to, viewer))
      turn_is_transitive(chain, arrow(corner, viewer), after, arrow(corner, point))
    } else if tree.has(point) and chain.precedes(point, corner) {
      turn_is_transitive(chain, arrow(point, corner), before, arrow(corner, viewer))
    }
  }
}

proof fn right_tangent_is_here(tree: Tree, chain: Chain, viewer: Point, corner: Point) {
  spec before = tree.edge_before(chain, corner)
  spec after = tree.edge_after(chain, corner)

  require tree.is_sound(), tree.has_corner(chain, corner)
  require is_beyond(tree, chain, viewer), not tree.has_none_after(chain, viewer)
  require tree.has_none_before(chain, corner)
    or not chain.precedes(viewer, before.from)
    or leftness(before, viewer) <= 0
  require tree.has_none_after(chain, corner)
    or (chain.precedes(viewer, after.from) and leftness(after, viewer) > 0)

  claim every point: Point {
    if tree.has(point) { allows(point, arrow(viewer, corner)) }
  } by {
    has_edge_into(tree, chain, corner)
    has_edge_out_of(tree, chain, corner)
    prove chain.precedes(viewer, corner)
    if tree.has(point) and chain.precedes(corner, point) {
      turn_is_transitive(chain, arrow(viewer, corner), after, arrow(corner, point))
    } else if tree.has(point) and chain.precedes(point, corner) {
      prove allows(point, before) and before.to == corner
      prove leftness(before, viewer) < 0
        or (leftness(before, viewer) == 0 and chain.precedes(viewer, before.from))
      turn_is_transitive(chain, arrow(point, corner), before, arrow(viewer, corner))
    }
  }
}
