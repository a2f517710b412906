// Why each step of the search for a bridge is right.

part of tree

// Whether a vector points the way that the chain runs.
spec fn runs(chain: Chain, x: Int, y: Int) -> Bool {
  if chain == :lower { x > 0 or (x == 0 and y > 0) } else { x < 0 or (x == 0 and y < 0) }
}

// Such vectors span less than half a circle, so "points to the left of" puts them in order.
proof fn vector_turn_is_transitive(
  chain: Chain,
  ux: Int,
  uy: Int,
  vx: Int,
  vy: Int,
  wx: Int,
  wy: Int,
) {
  require runs(chain, ux, uy), runs(chain, vx, vy), runs(chain, wx, wy)
  require ux * vy - uy * vx >= 0, vx * wy - vy * wx >= 0
  claim ux * wy - uy * wx >= 0
  claim if ux * vy - uy * vx > 0 or vx * wy - vy * wx > 0 { ux * wy - uy * wx > 0 }

  // ux, vx and wx never differ in sign, so this carries the order over from the two pairs.
  prove (ux * wy - uy * wx) * vx == (ux * vy - uy * vx) * wx + (vx * wy - vy * wx) * ux
}

pub proof fn turn_is_transitive(chain: Chain, u: Arrow, v: Arrow, w: Arrow) {
  require chain.precedes(u.from, u.to), chain.precedes(v.from, v.to), chain.precedes(w.from, w.to)
  claim if cross(u, v) >= 0 and cross(v, w) >= 0 { cross(u, w) >= 0 }
  claim if cross(u, v) > 0 and cross(v, w) >= 0 { cross(u, w) > 0 }
  claim if cross(u, v) >= 0 and cross(v, w) > 0 { cross(u, w) > 0 }

  if cross(u, v) >= 0 and cross(v, w) >= 0 {
    vector_turn_is_transitive(
      chain,
      u.to.x - u.from.x,
      u.to.y - u.from.y,
      v.to.x - v.from.x,
      v.to.y - v.from.y,
      w.to.x - w.from.x,
      w.to.y - w.from.y,
    )
  }
}

// Any three vectors in a plane are dependent, which ties together the turns among four.
pub proof fn crosses_are_related(a: Arrow, b: Arrow, c: Arrow, d: Arrow) {
  claim cross(a, b) * cross(c, d) == cross(a, c) * cross(b, d) - cross(a, d) * cross(b, c)
}

// A point that's on or above a chord is on or above any line that the chord's ends are.
proof fn above_chord(chain: Chain, line: Arrow, a: Point, q: Point, c: Point) {
  require chain.precedes(line.from, line.to), chain.precedes(a, q), chain.precedes(q, c)
  require leftness(line, a) >= 0, leftness(line, c) >= 0, leftness(arrow(a, c), q) >= 0
  claim leftness(line, q) >= 0
  claim if leftness(line, a) > 0 or leftness(line, c) > 0 { leftness(line, q) > 0 }

  turn_is_transitive(chain, arrow(q, c), arrow(a, q), line)
}

// In the next four, `edge` is a child's own bridge, and `bridge` is the one that was found after
// ruling out the part of that child that has q.

proof fn after_hidden_edge(chain: Chain, edge: Arrow, c: Point, bridge: Arrow, q: Point) {
  require chain.precedes(edge.from, edge.to), chain.precedes(edge.from, q), chain.precedes(q, c)
  require chain.precedes(bridge.from, q), chain.precedes(q, bridge.to)
  require leftness(edge, c) <= 0, allows(q, edge), allows(edge.from, bridge), allows(c, bridge)
  claim allows(q, bridge)

  turn_is_transitive(chain, arrow(edge.from, c), edge, arrow(edge.from, q))
  above_chord(chain, bridge, edge.from, q, c)
}

proof fn before_hidden_edge(chain: Chain, edge: Arrow, b: Point, bridge: Arrow, q: Point) {
  require chain.precedes(edge.from, edge.to), chain.precedes(b, q), chain.precedes(q, edge.to)
  require chain.precedes(bridge.from, q), chain.precedes(q, bridge.to)
  require leftness(edge, b) <= 0, allows(q, edge), allows(edge.to, bridge), allows(b, bridge)
  claim allows(q, bridge)

  turn_is_transitive(chain, arrow(q, edge.to), edge, arrow(b, edge.to))
  above_chord(chain, bridge, b, q, edge.to)
}

proof fn before_kept_edge(chain: Chain, edge: Arrow, bridge: Arrow, q: Point) {
  require chain.precedes(edge.from, edge.to), chain.precedes(bridge.from, bridge.to)
  require chain.precedes(q, edge.to), chain.precedes(edge.to, bridge.to)
  require leftness(edge, bridge.to) > 0, allows(q, edge), allows(edge.to, bridge)
  claim leftness(bridge, q) > 0

  turn_is_transitive(chain, edge, arrow(edge.to, bridge.to), bridge)
  turn_is_transitive(chain, arrow(q, edge.to), edge, bridge)
}

proof fn after_kept_edge(chain: Chain, edge: Arrow, bridge: Arrow, q: Point) {
  require chain.precedes(edge.from, edge.to), chain.precedes(bridge.from, bridge.to)
  require chain.precedes(edge.from, q), chain.precedes(bridge.from, edge.from)
  require leftness(edge, bridge.from) > 0, allows(q, edge), allows(edge.from, bridge)
  claim leftness(bridge, q) > 0

  turn_is_transitive(chain, bridge, arrow(bridge.from, edge.from), edge)
  turn_is_transitive(chain, bridge, edge, arrow(edge.from, q))
}

// Past the point where two lines meet, the steeper is above the other, and before it, it's below.
proof fn beside_meeting(chain: Chain, u: Arrow, v: Arrow, split: Point, q: Point) {
  require chain.precedes(u.from, u.to), chain.precedes(v.from, v.to), cross(u, v) > 0
  require meeting_is_by(u, v, split) != (q <= split)
  claim if (q <= split) != (chain == :lower) and leftness(v, q) >= 0 { leftness(u, q) > 0 }
  claim if (q <= split) == (chain == :lower) and leftness(u, q) >= 0 { leftness(v, q) > 0 }

  // (x, y) leads from the meeting point to q, scaled by `whole`.
  whole = cross(u, v)
  part = cross(arrow(u.from, v.from), v)
  ux = u.to.x - u.from.x
  uy = u.to.y - u.from.y
  vx = v.to.x - v.from.x
  vy = v.to.y - v.from.y
  x = (q.x - u.from.x) * whole - ux * part
  y = (q.y - u.from.y) * whole - uy * part
  prove ux * y - uy * x == leftness(u, q) * whole
  prove vx * y - vy * x == leftness(v, q) * whole
  prove if q <= split { runs(:upper, x, y) } else { runs(:lower, x, y) }
  if (q <= split) != (chain == :lower) {
    if leftness(v, q) >= 0 { vector_turn_is_transitive(chain, ux, uy, vx, vy, x, y) }
  } else if leftness(u, q) >= 0 {
    vector_turn_is_transitive(chain, -x, -y, ux, uy, vx, vy)
  }
}

// What `is_sound` says of a branch, in the direction of either chain.
proof fn along_chain(chain: Chain, branch: Branch) {
  require Tree.branch(branch).is_sound()
  claim branch.first(chain).is_sound() and branch.second(chain).is_sound()
  claim are_separated(chain, branch.first(chain), branch.split, branch.second(chain))
  claim is_bridge(branch.bridge(chain), branch.first(chain), branch.second(chain))
  claim chain.precedes(branch.bridge(chain).from, branch.bridge(chain).to)
  claim every point: Point {
    Tree.branch(branch).has(point)
      == (branch.first(chain).has(point) or branch.second(chain).has(point))
  }
}

// A tree's own bridge, or for a leaf, an arrow from its point to itself.
spec fn top_edge(chain: Chain, tree: Tree) -> Arrow {
  match tree {
    :leaf(point) => arrow(point, point)
    :branch(branch) => branch.bridge(chain)
  }
}

proof fn near_second_is_covered(
  chain: Chain,
  first: Tree,
  split: Point,
  second: Tree,
  bridge: Arrow,
) {
  require first.is_sound(), second.is_sound(), are_separated(chain, first, split, second)
  claim if first is :branch(near)
      and leftness(near.bridge(chain), top_edge(chain, second).from) <= 0
      and is_bridge(bridge, near.first(chain), second) {
    is_bridge(bridge, first, second)
  }

  c = top_edge(chain, second).from
  if first is :branch(near)
      and leftness(near.bridge(chain), c) <= 0
      and is_bridge(bridge, near.first(chain), second) {
    prove second.has(c)
    prove every q: Point {
      if near.second(chain).has(q) { allows(q, bridge) }
    } by {
      if near.second(chain).has(q) { after_hidden_edge(chain, near.bridge(chain), c, bridge, q) }
    }
  }
}

proof fn far_first_is_covered(
  chain: Chain,
  first: Tree,
  split: Point,
  second: Tree,
  bridge: Arrow,
) {
  require first.is_sound(), second.is_sound(), are_separated(chain, first, split, second)
  claim if second is :branch(far)
      and leftness(far.bridge(chain), top_edge(chain, first).to) <= 0
      and is_bridge(bridge, first, far.second(chain)) {
    is_bridge(bridge, first, second)
  }

  b = top_edge(chain, first).to
  if second is :branch(far)
      and leftness(far.bridge(chain), b) <= 0
      and is_bridge(bridge, first, far.second(chain)) {
    prove first.has(b)
    prove every q: Point {
      if far.first(chain).has(q) { allows(q, bridge) }
    } by {
      if far.first(chain).has(q) { before_hidden_edge(chain, far.bridge(chain), b, bridge, q) }
    }
  }
}

proof fn near_first_is_covered(
  chain: Chain,
  first: Tree,
  split: Point,
  second: Tree,
  bridge: Arrow,
) {
  require first.is_sound(), are_separated(chain, first, split, second)
  claim if first is :branch(near)
      and is_all_left(second, near.bridge(chain))
      and is_bridge(bridge, near.second(chain), second) {
    is_bridge(bridge, first, second)
  }

  if first is :branch(near)
      and is_all_left(second, near.bridge(chain))
      and is_bridge(bridge, near.second(chain), second) {
    along_chain(chain, near)
    prove every q: Point {
      if near.first(chain).has(q) { allows(q, bridge) }
    } by {
      if near.first(chain).has(q) { before_kept_edge(chain, near.bridge(chain), bridge, q) }
    }
  }
}

proof fn far_second_is_covered(
  chain: Chain,
  first: Tree,
  split: Point,
  second: Tree,
  bridge: Arrow,
) {
  require second.is_sound(), are_separated(chain, first, split, second)
  claim if second is :branch(far)
      and is_all_left(first, far.bridge(chain))
      and is_bridge(bridge, first, far.first(chain)) {
    is_bridge(bridge, first, second)
  }

  if second is :branch(far)
      and is_all_left(first, far.bridge(chain))
      and is_bridge(bridge, first, far.first(chain)) {
    along_chain(chain, far)
    prove every q: Point {
      if far.second(chain).has(q) { allows(q, bridge) }
    } by {
      if far.second(chain).has(q) { after_kept_edge(chain, far.bridge(chain), bridge, q) }
    }
  }
}

// If neither of two bridges hides the other, the place where their lines meet says which is safe.
proof fn one_edge_is_kept(chain: Chain, first: Tree, split: Point, second: Tree) {
  spec u = top_edge(chain, first)
  spec v = top_edge(chain, second)

  require first is :branch(_), second is :branch(_)
  require first.is_sound(), second.is_sound(), are_separated(chain, first, split, second)
  require leftness(u, v.from) > 0, leftness(v, u.to) > 0

  claim if meeting_is_by(u, v, split) == (chain == :lower) {
    is_all_left(second, u)
  } else {
    is_all_left(first, v)
  }

  if second is :branch(far) { along_chain(chain, far) }
  turn_is_transitive(chain, u, arrow(u.to, v.from), v)
  if meeting_is_by(u, v, split) == (chain == :lower) {
    prove every q: Point {
      if second.has(q) { leftness(u, q) > 0 }
    } by {
      if second.has(q) { beside_meeting(chain, u, v, split, q) }
    }
  } else {
    prove every q: Point {
      if first.has(q) { leftness(v, q) > 0 }
    } by {
      if first.has(q) { beside_meeting(chain, u, v, split, q) }
    }
  }
}
