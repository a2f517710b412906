// How the edges of a chain lie beside one another.

part of tree

// An edge never passes the end of another one that runs the same way.
proof fn end_is_not_passed(chain: Chain, edge: Arrow, other: Arrow, end: Point) {
  require chain.precedes(edge.from, edge.to), chain.precedes(other.from, other.to)
  require other.has_end(end), allows(end, edge), allows(edge.from, other), allows(edge.to, other)
  claim not (chain.precedes(edge.from, end) and chain.precedes(end, edge.to))

  if chain.precedes(edge.from, end) and chain.precedes(end, edge.to) {
    above_chord(chain, other, edge.from, end, edge.to)
  }
}

// Two edges of a chain are the same, or else one ends before the other starts.
pub proof fn edges_are_apart(tree: Tree, chain: Chain, a: Arrow, b: Arrow) {
  require tree.has_edge_on(chain, a), tree.has_edge_on(chain, b)
  claim a == b or not chain.precedes(b.from, a.to) or not chain.precedes(a.from, b.to)

  end_is_not_passed(chain, a, b, b.from)
  end_is_not_passed(chain, b, a, a.from)
}

pub proof fn corner_is_point(tree: Tree, chain: Chain, corner: Point) {
  require tree.has_corner(chain, corner)
  claim tree.has(corner)
}

// A chain has no gaps. It has an edge after each point from `low` up to `high`.
pub proof fn has_edge_after(tree: Tree, chain: Chain, low: Point, point: Point, high: Point) {
  spec edge = tree.edge_after(chain, point)

  require tree.is_sound(), tree.has(low), tree.has(high)
  require not chain.precedes(point, low), chain.precedes(point, high)

  claim tree.has_edge_on(chain, edge)
  claim not chain.precedes(point, edge.from) and chain.precedes(point, edge.to)
  claim if tree.has_corner(chain, point) { edge.from == point }

  if tree is :branch(branch) {
    bridge = branch.bridge(chain)
    if chain.precedes(point, bridge.from) {
      has_edge_after(branch.first(chain), chain, low, point, bridge.from)
      end_is_not_passed(chain, edge, bridge, bridge.from)
      first_keeps_edge(chain, branch, edge)
    } else if not chain.precedes(point, bridge.to) {
      has_edge_after(branch.second(chain), chain, bridge.to, point, high)
      end_is_not_passed(chain, edge, bridge, bridge.to)
      second_keeps_edge(chain, branch, edge)
    }
  }
}

pub proof fn has_edge_before(tree: Tree, chain: Chain, low: Point, point: Point, high: Point) {
  spec edge = tree.edge_before(chain, point)

  require tree.is_sound(), tree.has(low), tree.has(high)
  require chain.precedes(low, point), not chain.precedes(high, point)

  claim tree.has_edge_on(chain, edge)
  claim chain.precedes(edge.from, point) and not chain.precedes(edge.to, point)
  claim if tree.has_corner(chain, point) { edge.to == point }

  if tree is :branch(branch) {
    bridge = branch.bridge(chain)
    if chain.precedes(bridge.to, point) {
      has_edge_before(branch.second(chain), chain, bridge.to, point, high)
      end_is_not_passed(chain, edge, bridge, bridge.to)
      second_keeps_edge(chain, branch, edge)
    } else if not chain.precedes(bridge.from, point) {
      has_edge_before(branch.first(chain), chain, low, point, bridge.from)
      end_is_not_passed(chain, edge, bridge, bridge.from)
      first_keeps_edge(chain, branch, edge)
    }
  }
}

// An edge joins two corners, and is the only one to leave the first or reach the second.
pub proof fn edge_joins_corners(tree: Tree, chain: Chain, edge: Arrow) {
  require tree.is_sound(), tree.has_edge_on(chain, edge)
  claim tree.has_corner(chain, edge.from) and tree.has_corner(chain, edge.to)
  claim tree.edge_after(chain, edge.from) == edge and tree.edge_before(chain, edge.to) == edge

  end_is_corner(tree, chain, edge, edge.from)
  end_is_corner(tree, chain, edge, edge.to)
  has_edge_after(tree, chain, edge.from, edge.from, edge.to)

  // Two edges that share an end overlap, so they're the same.
  edges_are_apart(tree, chain, edge, tree.edge_after(chain, edge.from))
  has_edge_before(tree, chain, edge.from, edge.to, edge.to)
  edges_are_apart(tree, chain, edge, tree.edge_before(chain, edge.to))
}

// An edge that ends after a corner doesn't start before it.
pub proof fn corner_is_not_passed(tree: Tree, chain: Chain, edge: Arrow, corner: Point) {
  require tree.is_sound(), tree.has_edge_on(chain, edge), tree.has_corner(chain, corner)
  claim if chain.precedes(corner, edge.to) { not chain.precedes(edge.from, corner) }

  if chain.precedes(corner, edge.to) {
    corner_is_point(tree, chain, corner)
    has_edge_after(tree, chain, corner, corner, edge.to)
    edges_are_apart(tree, chain, edge, tree.edge_after(chain, corner))
  }
}

pub proof fn edge_leaves_corner(tree: Tree, edge: Arrow) {
  require tree.is_sound(), tree.has_edge(edge)
  claim tree.is_corner(edge.from) and tree.is_corner(edge.to)

  if edge.from == edge.to {
    extreme_is_corner(tree, edge.from)
  } else {
    edge_joins_corners(tree, if edge.from < edge.to { :lower } else { :upper }, edge)
  }
}

// Of a chain's edges, the one that passes a point decides which side of the chain it's on.
pub proof fn spanned_point_is_allowed(tree: Tree, chain: Chain, edge: Arrow, point: Point) {
  require tree.has_edge_on(chain, edge)
  require not chain.precedes(point, edge.from), not chain.precedes(edge.to, point)
  claim every other: Arrow {
    if tree.has_edge_on(chain, other) and leftness(edge, point) >= 0 {
      allows(point, other) and (leftness(edge, point) == 0 or leftness(other, point) > 0)
    }
  } by {
    if tree.has_edge_on(chain, other) and leftness(edge, point) >= 0 and not edge.has_end(point) {
      edges_are_apart(tree, chain, edge, other)
      if not chain.precedes(edge.from, other.to) { edge_before_bridge(chain, other, edge, point) }
      if not chain.precedes(other.from, edge.to) { edge_after_bridge(chain, other, edge, point) }
    }
  }
}

// If a point lies past either end of the hull, one of the two edges at that end doesn't allow it.
pub proof fn point_past_end_is_outside(tree: Tree, least: Point, greatest: Point, point: Point) {
  require tree.is_sound(), tree.has(least), tree.has(greatest)
  require tree.has_none_before(:lower, least), tree.has_none_after(:lower, greatest)
  claim least <= point <= greatest or not (tree.covers(point) or tree.surrounds(point))

  if least == greatest {
    prove tree.has_edge(arrow(least, least))
  } else if not (least <= point <= greatest) {
    (chain, start, end) = if point < least {
      (Chain.upper, greatest, least)
    } else {
      (Chain.lower, least, greatest)
    }

    has_edge_before(tree, chain, start, end, end)
    has_edge_after(tree, chain.opposite(), end, end, start)
    arriving = tree.edge_before(chain, end)
    leaving = tree.edge_after(chain.opposite(), end)
    prove arriving.to == end and leaving.from == end and allows(leaving.to, arriving)
    turn_is_transitive(chain, arriving, arrow(end, point), arrow(leaving.to, end))
    prove not (allows(point, arriving) and allows(point, leaving))
  }
}
