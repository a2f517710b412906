// Reads the hull's boundary out of a tree's bridges.

import ./geometry { Arrow, Point }
import ./tree { Chain, Tree }

// The corners, counterclockwise from the least point.
pub fn corners(tree: Tree) -> List<Point> {
  least = start_of(tree, :lower)
  greatest = end_of(tree, :lower)
  if least == greatest { return [least] }

  var found = List<Point>()
  push_corners(tree, :lower, least, greatest, edit found)
  push_corners(tree, :upper, greatest, least, edit found)
  found
}

fn start_of(tree: Tree, chain: Chain) -> Point {
  match tree {
    :leaf(point) => point
    :branch(branch) => start_of(branch.first(chain), chain)
  }
}

fn end_of(tree: Tree, chain: Chain) -> Point { start_of(tree, chain.opposite()) }

// Pushes the chain's corners from `start` up to but not including `end`. Both have to be corners of
// the chain.
fn push_corners(tree: Tree, chain: Chain, start: Point, end: Point, edit found: List<Point>) {
  if start == end { return }
  :branch(branch) = tree else panic("a tree with two corners is a branch")
  bridge = branch.bridge(chain)
  if not chain.precedes(start, bridge.to) {
    push_corners(branch.second(chain), chain, start, end, edit found)
  } else if not chain.precedes(bridge.from, end) {
    push_corners(branch.first(chain), chain, start, end, edit found)
  } else {
    push_corners(branch.first(chain), chain, start, bridge.from, edit found)
    found.push(bridge.from)
    push_corners(branch.second(chain), chain, bridge.to, end, edit found)
  }
}
