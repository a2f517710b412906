// Why a walk lists each corner and each edge that it passes, once.

part of outline

pub proof fn corners_are_points(tree: Tree) {
  claim every point: Point {
    if tree.is_corner(point) { tree.has(point) }
  } by {
    corner_is_point(tree, if tree.has_corner(:lower, point) { :lower } else { :upper }, point)
  }
}

spec fn lists_edges(tree: Tree, ring: [Point]) -> Bool {
  every edge: Arrow {
    if tree.has_edge(edge) {
      any i in 0..ring.size { edge_from(ring, i) == edge }
    }
  }
}

// Only one edge leaves a corner, so a list of all the corners has all the edges.
proof fn lists_every_edge(tree: Tree, ring: [Point]) {
  require tree.is_sound()
  require every point: Point { ring.has(point) == tree.is_corner(point) }
  require every i in 0..ring.size { tree.has_edge(edge_from(ring, i)) }
  claim lists_edges(tree, ring)

  prove every edge: Arrow {
    if tree.has_edge(edge) {
      any i in 0..ring.size { edge_from(ring, i) == edge }
    }
  } by {
    if tree.has_edge(edge) {
      edge_leaves_corner(tree, edge)
      if ring.find(edge.from) is some(i) { prove edge_from(ring, i) == edge }
    }
  }
}

proof fn push_adds_one(before: [Point], point: Point, after: [Point]) {
  require after == before + [point]
  claim if are_distinct(before) and not before.has(point) { are_distinct(after) }
  claim every other: Point { after.has(other) == (before.has(other) or other == point) }
}

// A walk across a branch's bridge passes corners of one child, the bridge's end, and then corners
// of the other child.
proof fn passed_is_spliced(
  tree: Tree,
  chain: Chain,
  first: Tree,
  bridge: Arrow,
  second: Tree,
  start: Point,
  end: Point,
) {
  require tree.is_sound(),
    not chain.precedes(bridge.from, start),
    not chain.precedes(end, bridge.to)
  require tree is :branch(branch)
    and first == branch.first(chain)
    and second == branch.second(chain)
    and bridge == branch.bridge(chain)
  claim every point: Point {
    is_passed(tree, chain, start, end, point)
      == (is_passed(first, chain, start, bridge.from, point)
        or point == bridge.to
        or is_passed(second, chain, bridge.to, end, point))
  }

  if tree is :branch(branch) { chain_is_spliced(chain, branch) }
}

// A walk along a child's chain is one along the branch's, if it stays on its side of the bridge.
proof fn walk_is_kept(
  branch: Branch,
  chain: Chain,
  start: Point,
  end: Point,
  points: [Point],
  index: Int,
) {
  spec bridge = branch.bridge(chain)

  require Tree.branch(branch).is_sound()

  claim if not chain.precedes(bridge.from, end)
      and is_walk(branch.first(chain), chain, start, end, points, index) {
    is_walk(:branch(branch), chain, start, end, points, index)
  }

  claim if not chain.precedes(start, bridge.to)
      and is_walk(branch.second(chain), chain, start, end, points, index) {
    is_walk(:branch(branch), chain, start, end, points, index)
  }

  chain_is_spliced(chain, branch)
}

// A walk to a branch's bridge, and one on from it, make a walk along the branch's chain.
proof fn walks_are_spliced(
  branch: Branch,
  chain: Chain,
  start: Point,
  end: Point,
  before: [Point],
  after: [Point],
  index: Int,
) {
  spec bridge = branch.bridge(chain)

  require Tree.branch(branch).is_sound()
  require not chain.precedes(bridge.from, start), not chain.precedes(end, bridge.to)
  require before.last() == bridge.from, (before + [bridge.to]).is_prefix_of(after)
  require is_walk(branch.first(chain), chain, start, bridge.from, before, index)
  require is_walk(branch.second(chain), chain, bridge.to, end, after, before.size + 1)

  claim is_walk(:branch(branch), chain, start, end, after, index)

  chain_is_spliced(chain, branch)
}
