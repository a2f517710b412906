// The convex hull of a set of points that come and go.
//
// Every answer is exact, for any coordinates. "Left" and "counterclockwise" suppose that x grows to
// the right and y grows upward.

pub module

import ./change
import ./crossing
import ./geometry
import ./outline
import ./tree { Tree }

pub type Point = geometry.Point
pub type Arrow = geometry.Arrow
pub type Change = change.Change
pub type Location = outline.Location
pub type Tangents = outline.Tangents
pub type Crossing = crossing.Crossing
pub type Contact = crossing.Contact
pub type Fraction = crossing.Fraction

// A direction was (0, 0), or a line was given by two equal points.
pub data NoDirection {}

NoDirection is Shown {
  fn text(self) -> Text { "a direction or a line can't have a length of zero" }
}

// Points under keys of type K. A key has one position, and a position may have many keys.
pub type Hull<K: Key + Copy + Owned> {
  positions: Map<K, Point>,
  keys: Map<Point, Set<K>>,
  tree: Tree?,  // It has each position once.
}

pub fn Hull.new() -> Hull<K> { Hull { positions: Map(), keys: Map(), tree: none } }

// Puts a key at a point, and reports what that did to the corners. If the key was somewhere else,
// it moves.
pub fn Hull.insert(edit self, key: K, point: Point) -> ignorable Change {
  previous = @positions.put(key, point)
  if previous == point { return Change {} }

  // The new position comes first, so that a short move doesn't expose what it then hides again.
  arrival = @occupy(point, key)
  if previous is some(vacated) { arrival.followed_by(@vacate(vacated, key)) } else { arrival }
}

// Removes a key, and reports what that did to the corners. Its position stays if another key is at
// it. Returns none if there's no such key.
pub fn Hull.remove(edit self, key: K) -> ignorable Change? {
  point = try @positions.swap_remove(key)
  @vacate(point, key)
}

fn Hull.occupy(edit self, point: Point, key: K) -> Change {
  edit keys = @keys.get_or_insert(point, Set())
  keys.add(key)
  if keys.size > 1 { return Change {} }

  covered = @corners_hidden_by(point)
  if edit @tree is some(tree) { tree.insert(point) } else { @tree = :leaf(point) }
  hidden = covered else return Change {}
  Change { exposed: [point], hidden }
}

fn Hull.vacate(edit self, point: Point, key: K) -> Change {
  edit keys = @keys[point]
  keys.swap_remove(key)
  if not keys.is_empty() { return Change {} }

  @keys.swap_remove(point)
  if edit @tree is some(tree) and tree is :branch(_) { tree.remove(point) } else { @tree = none }

  // A removal exposes just what putting the point back would hide.
  exposed = @corners_hidden_by(point) else return Change {}
  Change { exposed, hidden: [point] }
}

// Returns none if the point wouldn't be a corner.
fn Hull.corners_hidden_by(self, point: Point) -> List<Point>? {
  if @tree is some(tree) { outline.corners_hidden_by(tree, point) } else { some([]) }
}

// The number of keys.
pub fn Hull.size(self) -> Size { @positions.size }

pub fn Hull.position_of(self, key: K) -> Point? { @positions.get(key) }

// The keys that are at a point, in no particular order.
pub fn Hull.keys_at(self, point: Point) -> List<K> {
  if @keys.get(point) is some(keys) { keys.keys() } else { [] }
}

// The corners, counterclockwise from the leftmost, or the lower of the two leftmost. If all the
// points are in line, these are just the ends.
pub fn Hull.corners(self) -> List<Point> {
  if @tree is some(tree) { outline.corners(tree) } else { [] }
}

// Says whether a point is inside the hull, on its boundary or outside it.
pub fn Hull.locate(self, point: Point) -> Location {
  if @tree is some(tree) { outline.locate(tree, point) } else { :outside }
}

// The corners where the two tangents from an outside point touch the hull. Returns none if the
// point isn't outside, or if the hull is empty.
pub fn Hull.tangents(self, point: Point) -> Tangents? { outline.tangents(try @tree, point) }

// The corner that's farthest in a direction, such as (0, 1) for the highest. Of two that are
// equally far, it's the one on your left as you face that way. Returns none if the hull is empty.
pub fn Hull.farthest(self, direction: Point) -> Point? fails NoDirection {
  if direction.x == 0 and direction.y == 0 { fail NoDirection {} }

  // This is the direction turned a quarter left, without negating a number that may be the least
  // Int.
  heading = Arrow { from: Point { x: direction.y, y: 0 }, to: Point { x: 0, y: direction.x } }
  outline.rightmost(try @tree, heading)
}

// Where the endless line through two points enters the hull and leaves it, as it heads from the
// first point toward the second. Returns none if it misses.
pub fn Hull.crossing(self, from: Point, toward: Point) -> Crossing? fails NoDirection {
  if from == toward { fail NoDirection {} }
  crossing.find(try @tree, Arrow { from, to: toward })
}
