// Why a height never overflows: there are only 2^128 points, and a balanced tree is shallow.

part of tree

// A point's place in the order of all points.
spec fn rank(point: Point) -> Int { point.x * (1 << 64) + point.y }

proof fn leaves_fit_between(tree: Tree, low: Int, high: Int) {
  require tree.is_sound(),
    every point: Point {
      if tree.has(point) { low < rank(point) <= high }
    }

  claim tree.leaf_count() <= high - low

  if tree is :branch(branch) {
    leaves_fit_between(branch.left, low, rank(branch.split))
    leaves_fit_between(branch.right, rank(branch.split), high)
  }
}

proof fn height_is_small(tree: Tree) {
  require tree.is_sound(), tree.is_balanced()
  claim tree.height() <= 259

  leaves_fit_between(tree, -(1 << 128), 1 << 128)
  is_shallow(tree)
  if tree.height() > 259 { power_of_sum(2, 130, tree.depth() / 2 - 130) }
}
