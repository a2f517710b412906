// The convex hull of a set of points that come and go.
//
// Every answer is exact, for any coordinates. "Left" and "counterclockwise" suppose that x grows to
// the right and y grows upward.

pub module

import ./geometry
import ./outline
import ./tree { Tree }

pub type Point = geometry.Point
pub type Arrow = geometry.Arrow
pub type Location = outline.Location
pub type Tangents = outline.Tangents

// Points under keys of type K. A key has one position, and a position may have many keys.
pub type Hull<K: Key + Copy + Owned> {
  positions: Map<K, Point>,
  keys: Map<Point, Set<K>>,
  tree: Tree?,  // It has each position once.
}

pub fn Hull.new() -> Hull<K> { Hull { positions: Map(), keys: Map(), tree: none } }

// Puts a key at a point. If the key was somewhere else, it moves.
pub fn Hull.insert(edit self, key: K, point: Point) {
  previous = @positions.put(key, point)
  if previous == point { return }
  @occupy(point, key)
  if previous is some(vacated) { @vacate(vacated, key) }
}

// Removes a key, if it's there. Its position stays if another key is at it.
pub fn Hull.remove(edit self, key: K) {
  point = @positions.swap_remove(key) else return
  @vacate(point, key)
}

fn Hull.occupy(edit self, point: Point, key: K) {
  edit keys = @keys.get_or_insert(point, Set())
  keys.add(key)
  if keys.size > 1 { return }

  if edit @tree is some(tree) { tree.insert(point) } else { @tree = :leaf(point) }
}

fn Hull.vacate(edit self, point: Point, key: K) {
  edit keys = @keys[point]
  keys.swap_remove(key)
  if not keys.is_empty() { return }

  @keys.swap_remove(point)
  if edit @tree is some(tree) and tree is :branch(_) { tree.remove(point) } else { @tree = none }
}

// The number of keys.
pub fn Hull.size(self) -> Size { @positions.size }

pub fn Hull.position_of(self, key: K) -> Point? { @positions.get(key) }

// The keys that are at a point, in no particular order.
pub fn Hull.keys_at(self, point: Point) -> List<K> {
  if @keys.get(point) is some(keys) { keys.keys() } else { [] }
}

// The corners, counterclockwise from the leftmost, or the lower of the two leftmost. If all the
// points are in line, these are just the ends.
pub fn Hull.corners(self) -> List<Point> {
  if @tree is some(tree) { outline.corners(tree) } else { [] }
}

// Says whether a point is inside the hull, on its boundary or outside it.
pub fn Hull.locate(self, point: Point) -> Location {
  if @tree is some(tree) { outline.locate(tree, point) } else { :outside }
}

// The corners where the two tangents from an outside point touch the hull. Returns none if the
// point isn't outside, or if the hull is empty.
pub fn Hull.tangents(self, point: Point) -> Tangents? { outline.tangents(try @tree, point) }
