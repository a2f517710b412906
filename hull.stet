// The convex hull of a set of points that come and go.
//
// Every answer is exact, for any coordinates. "Left" and "counterclockwise" suppose that x grows to
// the right and y grows upward.
//
// Each call's claims are what it promises. The words that they use are in definitions.stet.

pub module

part definitions, zoom, proofs/answers, proofs/zooms

must only panic explicitly
must terminate

import ./change
import ./crossing { coordinates, divided, is_at, is_cut }
import ./geometry { PointSet, allows, are_distinct, arrow, edge_from, is_all_left, leftness }
import ./outline
import ./places { Places, forget, is_report }
import ./tree { Section, Tree, section_of }

pub type Point = geometry.Point
pub type Arrow = geometry.Arrow
pub type Change = change.Change
pub type Location = outline.Location
pub type Tangents = outline.Tangents
pub type Contact = crossing.Contact
pub type Fraction = crossing.Fraction

// A direction was (0, 0), or a line was given by two equal points.
pub data NoDirection {}

NoDirection is Shown {
  fn text(self) -> Text { "a direction or a line can't have a length of zero" }
}

// The keys that were removed, as `keys_between` listed them, and the net effect on the corners.
pub data Removal<K: Key + Copy + Owned> { keys: List<(K, Point)>, change: Change }

// Where a line first meets the hull, and where it last does. A line that grazes a corner has that
// as both, and one that runs along an edge has the edge's two corners.
//
// This isn't in crossing.stet, since `Zoom.crossing` has to make it (IMPORTERS.md, rule 2).
pub type Crossing { line: Arrow, pub readonly entry: Contact, pub readonly exit: Contact }
  claim is_cut(@entry, @line) and is_cut(@exit, @line)

Crossing is Equal

// The coordinates of `entry`, as (x, y).
pub fn Crossing.entry_point(self) -> (Fraction, Fraction) {
  claim never panics except [divided, "deep recursion"]
  claim is_at(result, @entry, @given_line())

  coordinates(@entry, @line)
}

// The coordinates of `exit`, as (x, y).
pub fn Crossing.exit_point(self) -> (Fraction, Fraction) {
  claim never panics except [divided, "deep recursion"]
  claim is_at(result, @exit, @given_line())

  coordinates(@exit, @line)
}

// Points under keys of type K. A key has one position, and a position may have many keys.
pub type Hull<K: Key + Copy + Owned> { positions: Map<K, Point>, places: Places<K> }
  claim every key: K {
    every point: Point { @places.has(point, key) == (@positions.get(key) == point) }
  }

pub fn Hull.new() -> Hull<K> {
  claim result.size() == 0
  claim every key: K { result.position_of(key) is none }

  Hull { positions: Map(), places: Places.new() }
}

// Puts a key at a point, and reports what that did to the corners. If the key was somewhere else,
// it moves.
pub fn Hull.insert(edit self, key: K, point: Point) -> ignorable Change {
  claim @size() == (old self).size() + Int((old self).position_of(key) is none)
  claim @position_of(key) == point
  claim every other: K {
    other == key or @position_of(other) == (old self).position_of(other)
  }

  // The change lists just the corners that came and went, whether or not you ask for the corners.
  claim is_change(result, old self, self)
  claim if (old self).corners() returns before and @corners() returns after {
    result.leads(before, after)
  }

  // A key that joins another changes no corner, unless it has left one with no keys.
  claim if is_occupied(old self, point) and not result.is_empty() {
    (old self).position_of(key) is some(left)
      and result.hidden.has(left)
      and not is_occupied(self, left)
  }

  claim never panics except ["deep recursion"]
  claim terminates

  previous = @positions.put(key, point)
  if previous == point { return Change {} }

  // The new position comes first, so that a short move doesn't expose what it then hides again.
  arrival = @places.occupy(point, key)
  if previous is some(vacated) {
    arrival.followed_by(@places.vacate(vacated, key))
  } else {
    arrival
  }
}

// Removes a key, and reports what that did to the corners. Its position stays if another key is at
// it. Returns none if there's no such key.
pub fn Hull.remove(edit self, key: K) -> ignorable Change? {
  claim (result is none) == ((old self).position_of(key) is none)
  claim @size() == (old self).size() - Int(result is not none)
  claim @position_of(key) is none
  claim every other: K {
    other == key or @position_of(other) == (old self).position_of(other)
  }

  claim if (old self).corners() returns before and @corners() returns after {
    if result is some(change) { change.leads(before, after) } else { after == before }
  }

  // If the position stays, so does the answer to every query.
  claim if (old self).position_of(key) is some(point) and is_occupied(self, point) {
    have_same_shape(self, old self)
  }

  claim never panics except ["deep recursion"]
  claim terminates

  point = try @positions.swap_remove(key)
  @places.vacate(point, key)
}

// Puts `new_key` at `key`'s position, in its place. Returns none if there's no such key as `key`.
// The change is empty, unless `new_key` was alone at another corner, which then goes.
pub fn Hull.rename(edit self, key: K, new_key: K) -> ignorable Change? {
  spec place = (old self).position_of(key)
  spec taken = if new_key == key { none } else { (old self).position_of(new_key) }
  claim (result is none) == (place is none)
  claim if place is none or new_key == key { identical(self, old self) }
  claim if place is not none and new_key != key {
    @position_of(new_key) == place
      and @position_of(key) is none
      and @size() == (old self).size() - Int(taken is not none)
  }

  claim every other: K {
    other == key or other == new_key or @position_of(other) == (old self).position_of(other)
  }

  claim if (old self).corners() returns before and @corners() returns after {
    if result is some(change) { change.leads(before, after) } else { after == before }
  }

  // A plot has nothing to redraw, unless the new key has left a corner with no keys.
  claim if result is some(change) and (old self).corners() returns before {
    change.is_empty() or (taken is some(left) and before.has(left) and @keys_at(left).is_empty())
  }

  claim never panics except ["deep recursion"]
  claim terminates

  point = try @position_of(key)
  if new_key == key { return Change {} }
  prove @places.keys.has(point)  // This spares importers a long search, if their keys hold arrays.

  // The new key comes first, so that the position is never vacant and exposes nothing.
  change = @insert(new_key, point)
  @remove(key)
  prove @places.has(point, new_key)  // So the removal left the corners alone.
  change
}

// Removes the keys whose x is from `low` to `high`, both included.
pub fn Hull.remove_between(edit self, low: Int, high: Int) -> ignorable Removal<K> {
  claim if (old self).keys_between(low, high) returns listed { result.keys == listed }
  claim @size() == (old self).size() - result.keys.size
  claim every key: K {
    if (old self).position_of(key) is some(point) and low <= point.x <= high {
      @position_of(key) is none
    } else {
      @position_of(key) == (old self).position_of(key)
    }
  }

  claim if (old self).corners() returns before and @corners() returns after {
    result.change.leads(before, after)
  }

  claim never panics except ["deep recursion"]
  claim terminates

  keys = @keys_between(low, high)
  change = @places.vacate_all(keys)
  forget(edit @positions, keys)
  Removal { keys, change }
}

// The number of keys.
pub fn Hull.size(self) -> Size { @positions.size }

pub fn Hull.position_of(self, key: K) -> Point? { @positions.get(key) }

// The keys that are at a point, in no particular order.
pub fn Hull.keys_at(self, point: Point) -> List<K> {
  claim every key: K { result.has(key) == (@position_of(key) == point) }

  claim never panics

  if @places.keys.get(point) is some(keys) { keys.keys() } else { [] }
}

// The keys whose x is from `low` to `high`, both included, each with its position. They're in order
// of x and then y, and those that share a position are in no particular order.
pub fn Hull.keys_between(self, low: Int, high: Int) -> List<(K, Point)> {
  claim every key: K {
    every point: Point {
      result.has((key, point)) == (@position_of(key) == point and low <= point.x <= high)
    }
  }

  claim every j in 0..result.size {
    every i in 0..j { result[i].1 <= result[j].1 and result[i].0 != result[j].0 }
  }

  claim never panics except ["deep recursion"]
  claim terminates

  listed = @places.keys_between(low, high)
  prove every entry in listed { @position_of(entry.0) == entry.1 }

  listed
}

// The corners, counterclockwise from the leftmost, or the lower of the two leftmost. If all the
// points are in line, these are just the ends.
pub fn Hull.corners(self) -> List<Point> {
  // Each is some key's position, and together they enclose all the others.
  claim every corner in result { not @keys_at(corner).is_empty() }
  claim is_outline(result, self)

  // They're the corners that a change speaks of.
  claim every point: Point { result.has(point) == is_hull_corner(self, point) }

  claim never panics except ["deep recursion"]
  claim terminates

  @whole().corners()
}

// Says whether a point is inside the hull, on its boundary or outside it.
pub fn Hull.locate(self, point: Point) -> Location {
  claim if @corners() returns ring { is_location(result, point, ring) }

  claim never panics except ["deep recursion"]
  claim terminates

  @whole().locate(point)
}

// The corners where the two tangents from an outside point touch the hull. Returns none if the
// point isn't outside, or if the hull is empty.
pub fn Hull.tangents(self, point: Point) -> Tangents? {
  claim if @corners() returns ring { are_corners_in_sight(result, point, ring) }
  claim if result is some(seen) { has_none_beyond(self, seen, point) } by {
    positions_are_in_tree(self)  // This spares importers a long search for each type of key.
  }

  claim never panics except ["deep recursion"]
  claim terminates

  @whole().tangents(point)
}

// The corner that's farthest in a direction, such as (0, 1) for the highest. Of two that are
// equally far, it's the one on your left as you face that way. Returns none if the hull is empty.
pub fn Hull.farthest(self, direction: Point) -> Point? fails NoDirection {
  claim fails == (direction == Point { x: 0, y: 0 })
  claim if succeeds and result is some(corner) and @corners() returns ring { ring.has(corner) }
  claim if succeeds { has_none_farther(self, result, direction) }

  claim never panics except ["deep recursion"]
  claim terminates

  @whole().farthest(direction)
}

// Where the endless line through two points enters the hull and leaves it, as it heads from the
// first point toward the second. Returns none if it misses.
pub fn Hull.crossing(self, from: Point, toward: Point) -> Crossing? fails NoDirection {
  spec line = Arrow { from, to: toward }
  claim fails == (from == toward)
  claim if succeeds and result is some(found) { found.given_line() == line }
  claim if succeeds and result is some(found) and @corners() returns ring {
    is_crossing(found, line, ring)
  }

  claim if succeeds and result is none { is_on_one_side(self, line) }

  claim never panics except ["deep recursion"]
  claim terminates

  @whole().crossing(from, toward)
}
