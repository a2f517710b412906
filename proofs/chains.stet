// Why a branch's chain is its children's chains, spliced at the bridge.

part of tree

// If all of a tree's points allow an arrow, then an end of it that's in the tree is on its chain.
pub proof fn end_is_corner(tree: Tree, chain: Chain, edge: Arrow, end: Point) {
  require tree.is_sound(), tree.has(end), edge.has_end(end), chain.precedes(edge.from, edge.to)
  require every point: Point {
    if tree.has(point) { allows(point, edge) }
  }

  claim tree.has_corner(chain, end)

  if tree is :branch(branch) {
    bridge = branch.bridge(chain)
    if chain.precedes(bridge.from, end) and chain.precedes(end, bridge.to) {
      above_chord(chain, edge, bridge.from, end, bridge.to)
    }

    if branch.left.has(end) { end_is_corner(branch.left, chain, edge, end) }
    if branch.right.has(end) { end_is_corner(branch.right, chain, edge, end) }
  }
}

// The least and the greatest point are on both chains.
pub proof fn extreme_is_corner(tree: Tree, end: Point) {
  require tree.is_sound(), tree.has(end)
  require (every point: Point {
    if tree.has(point) { end <= point }
  })
    or every point: Point {
      if tree.has(point) { point <= end }
    }

  claim tree.has_corner(:lower, end) and tree.has_corner(:upper, end)

  if tree is :branch(branch) {
    prove tree.has(branch.lower.from) and tree.has(branch.lower.to)
    if branch.left.has(end) { extreme_is_corner(branch.left, end) }
    if branch.right.has(end) { extreme_is_corner(branch.right, end) }
  }
}

proof fn edge_before_bridge(chain: Chain, edge: Arrow, bridge: Arrow, q: Point) {
  require chain.precedes(edge.from, edge.to), chain.precedes(bridge.from, bridge.to)
  require chain.precedes(edge.from, bridge.from), chain.precedes(bridge.from, q)
  require allows(edge.from, bridge), allows(bridge.from, edge), allows(q, bridge)
  claim leftness(edge, q) > 0

  turn_is_transitive(chain, edge, arrow(edge.from, bridge.from), bridge)
  turn_is_transitive(chain, edge, bridge, arrow(bridge.from, q))
}

proof fn edge_after_bridge(chain: Chain, edge: Arrow, bridge: Arrow, q: Point) {
  require chain.precedes(edge.from, edge.to), chain.precedes(bridge.from, bridge.to)
  require chain.precedes(bridge.to, edge.to), chain.precedes(q, bridge.to)
  require allows(edge.to, bridge), allows(bridge.to, edge), allows(q, bridge)
  claim leftness(edge, q) > 0

  turn_is_transitive(chain, bridge, arrow(bridge.to, edge.to), edge)
  turn_is_transitive(chain, arrow(q, bridge.to), bridge, edge)
}

proof fn first_keeps_edge(chain: Chain, branch: Branch, edge: Arrow) {
  require Tree.branch(branch).is_sound(), branch.first(chain).has_edge(edge)
  require chain.precedes(edge.from, edge.to), not chain.precedes(branch.bridge(chain).from, edge.to)
  claim Tree.branch(branch).has_edge(edge)

  prove every q: Point {
    if branch.second(chain).has(q) { allows(q, edge) }
  } by {
    if branch.second(chain).has(q) { edge_before_bridge(chain, edge, branch.bridge(chain), q) }
  }
}

proof fn second_keeps_edge(chain: Chain, branch: Branch, edge: Arrow) {
  require Tree.branch(branch).is_sound(), branch.second(chain).has_edge(edge)
  require chain.precedes(edge.from, edge.to), not chain.precedes(edge.from, branch.bridge(chain).to)
  claim Tree.branch(branch).has_edge(edge)

  prove every q: Point {
    if branch.first(chain).has(q) { allows(q, edge) }
  } by {
    if branch.first(chain).has(q) { edge_after_bridge(chain, edge, branch.bridge(chain), q) }
  }
}

pub proof fn chain_is_spliced(chain: Chain, branch: Branch) {
  spec tree = Tree.branch(branch)
  spec bridge = branch.bridge(chain)
  spec first = branch.first(chain)
  spec second = branch.second(chain)

  require tree.is_sound()

  claim first.is_sound() and second.is_sound()
  claim tree.has_edge(bridge) and chain.precedes(bridge.from, bridge.to)
  claim first.has_corner(chain, bridge.from) and second.has_corner(chain, bridge.to)
  claim every point: Point {
    tree.has_corner(chain, point)
      == ((not chain.precedes(bridge.from, point) and first.has_corner(chain, point))
        or (not chain.precedes(point, bridge.to) and second.has_corner(chain, point)))
  }

  claim every edge: Arrow {
    if first.has_edge(edge)
        and chain.precedes(edge.from, edge.to)
        and not chain.precedes(bridge.from, edge.to) {
      tree.has_edge(edge)
    }
  } by {
    if first.has_edge(edge)
        and chain.precedes(edge.from, edge.to)
        and not chain.precedes(bridge.from, edge.to) {
      first_keeps_edge(chain, branch, edge)
    }
  }

  claim every edge: Arrow {
    if second.has_edge(edge)
        and chain.precedes(edge.from, edge.to)
        and not chain.precedes(edge.from, bridge.to) {
      tree.has_edge(edge)
    }
  } by {
    if second.has_edge(edge)
        and chain.precedes(edge.from, edge.to)
        and not chain.precedes(edge.from, bridge.to) {
      second_keeps_edge(chain, branch, edge)
    }
  }

  end_is_corner(first, chain, bridge, bridge.from)
  end_is_corner(second, chain, bridge, bridge.to)
}

// A walk along edges that only rises until `turn_at`, and then only falls, leaves no corner twice.
// A corner on both halves would have two edges leaving it, and neither's end would allow the other.
pub proof fn goes_around_once(tree: Tree, ring: [Point], turn_at: Int) {
  require 0 <= turn_at < ring.size
  require every i in 0..turn_at { ring[i] < ring[i + 1] }
  require every i in turn_at..ring.size - 1 { ring[i + 1] < ring[i] }
  require every i in 0..ring.size - 1 { tree.has_edge(Arrow { from: ring[i], to: ring[i + 1] }) }
  claim are_distinct(ring[..ring.size - 1])
}
