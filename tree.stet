// A balanced tree of distinct points, whose branches remember the bridges that join their
// children's hulls (Overmars and van Leeuwen, 1981).
//
// No hull is stored. A branch's chain is the start of one child's chain, then the bridge, and then
// the end of the other child's chain.

part view, proofs/bridges, proofs/chains, proofs/edges, proofs/heights

import ./geometry {
  Arrow, Point, PointSet, allows, are_distinct, arrow, cross, is_all_left, is_rising, leftness,
  meet_by, meeting_is_by,
}

// A hull's boundary runs counterclockwise: along the lower chain from its least point to its
// greatest, and back along the upper chain. Each is the other turned by half a circle, so the same
// code serves both.
pub type Chain = lower | upper

pub fn Chain.opposite(self) -> Chain {
  if self == :lower { :upper } else { :lower }
}

// Whether a comes before b in the direction that this chain runs.
pub fn Chain.precedes(self, a: Point, b: Point) -> Bool {
  match self {
    :lower => a < b
    :upper => b < a
  }
}

// An AVL tree with its points in the leaves, in order.
pub type Tree = leaf(Point) | branch(Branch)

pub type Branch {
  left: Tree,
  right: Tree,
  split: Point,  // The points up to this one are on the left. It needn't be in the tree itself.
  height: u16,
  lower: Arrow,
  upper: Arrow,
}

// The child whose points the chain reaches first.
pub fn Branch.first(self, chain: Chain) -> read Tree {
  if chain == :lower { @left } else { @right }
}

pub fn Branch.second(self, chain: Chain) -> read Tree {
  if chain == :lower { @right } else { @left }
}

// The edge of this branch's chain that leads from the first child to the second.
pub fn Branch.bridge(self, chain: Chain) -> Arrow {
  if chain == :lower { @lower } else { @upper }
}

pub fn Tree.height(self) -> Int {
  match self {
    :leaf(_) => 0
    :branch(branch) => branch.height
  }
}

fn height_over(left: Tree, right: Tree) -> u16 {
  proved require left.is_sound() and right.is_sound() and lean_is_within(1, left, right)

  proof height_is_small(left)   // A height fits in a u16.
  proof height_is_small(right)  // Either may be the taller.
  u16(max(left.height(), right.height()) + 1)
}

// Adds a point that isn't in the tree.
pub fn Tree.insert(edit self, point: Point) {
  proved require @is_sound() and @is_balanced() and not @has(point)
  claim @is_sound()
  claim every other: Point { @has(other) == ((old self).has(other) or other == point) }
  claim @is_balanced() and 0 <= @height() - (old self).height() <= 1

  match edit self {
    :leaf(other) => {
      (low, high) = if point < other { (point, other) } else { (other, point) }
      self = joined(:leaf(low), low, :leaf(high))
    }
    :branch(branch) => {
      if point <= branch.split { branch.left.insert(point) } else { branch.right.insert(point) }

      // A bridge stands if the new point is on its inner side, as most are.
      if branch.lower.side_of(point) <= 0 { branch.repair(:lower) }
      if branch.upper.side_of(point) <= 0 { branch.repair(:upper) }
      @rebalance()
    }
  }
}

// Removes a point that's in the tree, and isn't its only one.
pub fn Tree.remove(edit self, point: Point) {
  proved require @is_sound() and @is_balanced() and @has(point) and self is :branch(_)
  claim @is_sound()
  claim every other: Point { @has(other) == ((old self).has(other) and other != point) }
  claim @is_balanced() and 0 <= (old self).height() - @height() <= 1

  :branch(branch) = edit self else never
  is_left = point <= branch.split
  edit child = if is_left { branch.left } else { branch.right }
  if child is :leaf(_) {
    parent = opened(replace(edit self, :leaf(point)))
    self = if is_left { take parent.right } else { take parent.left }
    return
  }

  child.remove(point)

  // A bridge stands unless it has lost an end.
  if branch.lower.has_end(point) { branch.repair(:lower) }
  if branch.upper.has_end(point) { branch.repair(:upper) }
  @rebalance()
}

// The points whose x is from `low` to `high`, in order.
pub fn Tree.points_between(self, low: Int, high: Int) -> List<Point> {
  proved require @is_sound()
  claim every point: Point {
    result.has(point) == (@has(point) and low <= point.x <= high)
  }

  claim is_rising(result)

  var found = List<Point>()
  @push_between(low, high, edit found)
  found
}

fn Tree.push_between(self, low: Int, high: Int, edit found: List<Point>) {
  proved require @is_sound() and is_rising(found)
  proved require every point: Point {
    if @has(point) {
      every earlier in found { earlier < point }
    }
  }

  claim every point: Point {
    found.has(point) == ((old found).has(point) or (@has(point) and low <= point.x <= high))
  }

  claim is_rising(found)

  match self {
    :leaf(point) => if low <= point.x <= high { found.push(point) }
    :branch(branch) => {
      if low <= branch.split.x { branch.left.push_between(low, high, edit found) }
      if branch.split.x <= high { branch.right.push_between(low, high, edit found) }
    }
  }
}

fn joined(take left: Tree, split: Point, take right: Tree) -> Tree {
  proved require can_join(left, split, right) and lean_is_within(1, left, right)
  claim result.is_sound()
  claim every point: Point {
    result.has(point) == ((old left).has(point) or (old right).has(point))
  }

  claim result.height() == max((old left).height(), (old right).height()) + 1
  claim result.is_balanced()

  lower = find_bridge(:lower, left.view(), split, right.view())
  upper = find_bridge(:upper, right.view(), split, left.view())
  height = height_over(left, right)
  :branch(Branch { left, right, split, height, lower, upper })
}

fn Branch.repair(edit self, chain: Chain) {
  proved require can_join(@left, @split, @right)
  claim is_bridge(@bridge(chain), @first(chain), @second(chain))
  claim @bridge(chain.opposite()) == (old self).bridge(chain.opposite())

  match chain {
    :lower => @lower = find_bridge(:lower, @left.view(), @split, @right.view())
    :upper => @upper = find_bridge(:upper, @right.view(), @split, @left.view())
  }
}

// Restores the height and the balance, after a child has grown or shrunk by a level.
fn Tree.rebalance(edit self) {
  proved require @is_sound() and if self is :branch(was) { lean_is_within(2, was.left, was.right) }
  claim @is_sound()
  claim every point: Point { @has(point) == (old self).has(point) }
  claim if old self is :branch(was) {
    taller = max(was.left.height(), was.right.height())
    @is_balanced()
      and taller <= @height() <= taller + 1
      and if lean_is_within(1, was.left, was.right) { @height() == taller + 1 }
  }

  :branch(branch) = edit self else return
  lean = branch.right.height() - branch.left.height()
  if lean.abs() <= 1 {
    branch.height = height_over(branch.left, branch.right)
    return
  }

  placeholder = Tree.leaf(branch.split)
  Branch { left, right, split, .. } = opened(replace(edit self, placeholder))
  self = if lean > 0 { rotated_left(left, split, right) } else { rotated_right(left, split, right) }
}

// Joins two trees, of which the right one is two levels taller.
fn rotated_left(take left: Tree, split: Point, take right: Tree) -> Tree {
  proved require can_join(left, split, right) and lean_is_within(2, left, right)
  proved require right.height() == left.height() + 2
  claim result.is_sound()
  claim every point: Point {
    result.has(point) == ((old left).has(point) or (old right).has(point))
  }

  claim result.is_balanced() and 0 <= result.height() - (old right).height() <= 1

  tall = opened(right)
  if tall.left.height() <= tall.right.height() {
    return joined(joined(left, split, take tall.left), tall.split, take tall.right)
  }

  inner = opened(take tall.left)
  joined(
    joined(left, split, take inner.left),
    inner.split,
    joined(take inner.right, tall.split, take tall.right),
  )
}

// Joins two trees, of which the left one is two levels taller.
fn rotated_right(take left: Tree, split: Point, take right: Tree) -> Tree {
  proved require can_join(left, split, right) and lean_is_within(2, left, right)
  proved require left.height() == right.height() + 2
  claim result.is_sound()
  claim every point: Point {
    result.has(point) == ((old left).has(point) or (old right).has(point))
  }

  claim result.is_balanced() and 0 <= result.height() - (old left).height() <= 1

  tall = opened(left)
  if tall.right.height() <= tall.left.height() {
    return joined(take tall.left, tall.split, joined(take tall.right, split, right))
  }

  inner = opened(take tall.right)
  joined(
    joined(take tall.left, tall.split, take inner.left),
    inner.split,
    joined(take inner.right, split, right),
  )
}

fn opened(take tree: Tree) -> Branch {
  proved require tree is :branch(_)

  :branch(branch) = take tree else never
  branch
}

// Finds the edge of the chain that leads from a point of `near` to a point of `far`, which lie on
// either side of `split`. If several points are in line with it, it joins the outermost two.
//
// Each step compares the two trees' own bridges, and rules out a child of one of them.
// allow(deep-input): it only goes down the trees, which are shallow.
fn find_bridge<V: View>(chain: Chain, near: V, split: Point, far: V) -> Arrow {
  spec first = near.tree()
  spec second = far.tree()

  // As a `proved require`, this would stop a release (IMPORTERS.md, rule 3).
  spec applies =
    first.is_sound() and second.is_sound() and are_separated(chain, first, split, second)
  decreases first.depth() + second.depth()
  claim if applies { is_bridge(result, first, second) } by {
    near_second_is_covered(chain, first, split, second, result)
    far_first_is_covered(chain, first, split, second, result)
    near_first_is_covered(chain, first, split, second, result)
    far_second_is_covered(chain, first, split, second, result)
  }

  claim terminates

  if far.point() is some(to) {
    if near.point() is some(from) { return Arrow { from, to } }
    is_kept = near.bridge(chain).side_of(to) > 0
    find_bridge(chain, if is_kept { near.second(chain) } else { near.first(chain) }, split, far)
  } else if near.point() is some(from) {
    is_kept = far.bridge(chain).side_of(from) > 0
    find_bridge(chain, near, split, if is_kept { far.first(chain) } else { far.second(chain) })
  } else {
    near_edge = near.bridge(chain)
    far_edge = far.bridge(chain)
    if near_edge.side_of(far_edge.from) <= 0 {
      find_bridge(chain, near.first(chain), split, far)
    } else if far_edge.side_of(near_edge.to) <= 0 {
      find_bridge(chain, near, split, far.second(chain))
    } else if meet_by(near_edge, far_edge, split) == (chain == :lower) {
      proof if applies { one_edge_is_kept(chain, first, split, second) }

      // The edges' lines meet on the near side of the split, so no far point can hide near_edge.
      find_bridge(chain, near.second(chain), split, far)
    } else {
      proof if applies { one_edge_is_kept(chain, first, split, second) }
      find_bridge(chain, near, split, far.first(chain))
    }
  }
}

// The claims above are written in terms of these definitions, which are never compiled.

pub spec fn Tree.has(self, point: Point) -> Bool {
  match self {
    :leaf(only) => only == point
    :branch(branch) => branch.left.has(point) or branch.right.has(point)
  }
}

pub Tree is PointSet {
  spec fn all(self, holds: fn(Point) -> Bool) -> Bool {
    every point: Point {
      if @has(point) { holds(point) }
    }
  }
}

// Whether an arrow is an edge of the hull of the tree's points.
pub spec fn Tree.has_edge(self, edge: Arrow) -> Bool {
  @has(edge.from) and @has(edge.to) and every point: Point {
    if @has(point) { allows(point, edge) }
  }
}

// Whether an arrow is an edge of the hull, on the given chain.
pub spec fn Tree.has_edge_on(self, chain: Chain, edge: Arrow) -> Bool {
  @has_edge(edge) and chain.precedes(edge.from, edge.to)
}

// Whether a point is on a child's chain, on the part of it that the bridge leaves.
pub spec fn Tree.has_corner(self, chain: Chain, point: Point) -> Bool {
  match self {
    :leaf(only) => only == point
    :branch(branch) => if chain == :lower {
      (point <= branch.lower.from and branch.left.has_corner(chain, point))
        or (point >= branch.lower.to and branch.right.has_corner(chain, point))
    } else {
      (point >= branch.upper.from and branch.right.has_corner(chain, point))
        or (point <= branch.upper.to and branch.left.has_corner(chain, point))
    }
  }
}

pub spec fn Tree.is_corner(self, point: Point) -> Bool {
  @has_corner(:lower, point) or @has_corner(:upper, point)
}

// Whether the chain reaches none of the tree's points before this one.
pub spec fn Tree.has_none_before(self, chain: Chain, point: Point) -> Bool {
  every other: Point {
    if @has(other) { not chain.precedes(other, point) }
  }
}

pub spec fn Tree.has_none_after(self, chain: Chain, point: Point) -> Bool {
  every other: Point {
    if @has(other) { not chain.precedes(point, other) }
  }
}

// The chain's edge that starts at a point, or else passes it.
pub spec fn Tree.edge_after(self, chain: Chain, point: Point) -> Arrow {
  :branch(branch) = self else return arrow(point, point)
  bridge = branch.bridge(chain)
  is_early = chain.precedes(point, bridge.from)
  if not is_early and chain.precedes(point, bridge.to) { return bridge }
  if is_early == (chain == :lower) {
    branch.left.edge_after(chain, point)
  } else {
    branch.right.edge_after(chain, point)
  }
}

// The chain's edge that ends at a point, or else passes it.
pub spec fn Tree.edge_before(self, chain: Chain, point: Point) -> Arrow {
  :branch(branch) = self else return arrow(point, point)
  bridge = branch.bridge(chain)
  is_late = chain.precedes(bridge.to, point)
  if not is_late and chain.precedes(bridge.from, point) { return bridge }
  if is_late == (chain == :lower) {
    branch.right.edge_before(chain, point)
  } else {
    branch.left.edge_before(chain, point)
  }
}

// Whether a point is inside the hull or on its boundary.
pub spec fn Tree.covers(self, point: Point) -> Bool {
  every edge: Arrow {
    if @has_edge(edge) { allows(point, edge) }
  }
}

// Whether a point is strictly inside the hull.
pub spec fn Tree.surrounds(self, point: Point) -> Bool {
  every edge: Arrow {
    if @has_edge(edge) { leftness(edge, point) > 0 }
  }
}

// Whether every branch has its points on the right sides of its split, and true bridges.
pub spec fn Tree.is_sound(self) -> Bool {
  :branch(branch) = self else return true
  branch.left.is_sound()
    and branch.right.is_sound()
    and are_separated(:lower, branch.left, branch.split, branch.right)
    and is_bridge(branch.lower, branch.left, branch.right)
    and is_bridge(branch.upper, branch.right, branch.left)
}

spec fn can_join(left: Tree, split: Point, right: Tree) -> Bool {
  left.is_sound() and right.is_sound() and are_separated(:lower, left, split, right)
}

// Whether the chain passes all of `first`, then the split, and then all of `second`.
spec fn are_separated(chain: Chain, first: Tree, split: Point, second: Tree) -> Bool {
  (every point: Point {
    if first.has(point) { (point <= split) == (chain == :lower) }
  })
    and every point: Point {
      if second.has(point) { (point <= split) != (chain == :lower) }
    }
}

// Whether an arrow is an edge of the two trees' joint hull, and leads from one to the other.
spec fn is_bridge(edge: Arrow, first: Tree, second: Tree) -> Bool {
  first.has(edge.from) and second.has(edge.to) and every point: Point {
    if first.has(point) or second.has(point) { allows(point, edge) }
  }
}

// Whether every branch has its true height, and children that differ by a level at most.
pub spec fn Tree.is_balanced(self) -> Bool {
  :branch(branch) = self else return true
  (left, right) = (branch.left.height(), branch.right.height())
  branch.left.is_balanced()
    and branch.right.is_balanced()
    and -1 <= left - right <= 1
    and branch.height == max(left, right) + 1
    and branch.height > 0
}

// Whether every branch has a greater height than its children. A search needs no more of a balance
// than this, which a section has too.
pub spec fn Tree.is_layered(self) -> Bool {
  :branch(branch) = self else return true
  branch.left.is_layered()
    and branch.right.is_layered()
    and branch.height > max(branch.left.height(), branch.right.height())
}

spec fn lean_is_within(levels: Int, left: Tree, right: Tree) -> Bool {
  left.is_balanced() and right.is_balanced() and -levels <= left.height() - right.height() <= levels
}

pub spec fn Tree.depth(self) -> Int {
  claim result >= 0

  :branch(branch) = self else return 0
  max(branch.left.depth(), branch.right.depth()) + 1
}

spec fn Tree.leaf_count(self) -> Int {
  :branch(branch) = self else return 1
  branch.left.leaf_count() + branch.right.leaf_count()
}

pub proof fn balanced_is_layered(tree: Tree) {
  about tree.is_balanced()
  claim if tree.is_balanced() { tree.is_layered() }
}

// No path is longer than about twice the logarithm of the number of points.
pub proof fn is_shallow(tree: Tree) {
  require tree.is_balanced()
  claim 0 <= tree.depth() == tree.height() and 2.power(tree.depth() / 2) <= tree.leaf_count()

  if tree is :branch(branch) {
    is_shallow(branch.left)
    is_shallow(branch.right)
  }
}
