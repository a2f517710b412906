// A user's module that makes every call with any kind of key, and has claims of its own that rest
// on the package's. What it should print is in answers.txt.

must only panic explicitly

import hull { Change, Hull, Point }
import json

pub data Sensor { site: Text, channel: Int? }

// Moves a key, and says whether a plot that applied the change would show the new hull.
fn is_redrawn<K: Key + Copy + Owned>(edit points: Hull<K>, key: K, to: Point) -> Bool {
  claim result

  var drawn = points.corners()
  points.insert(key, to).apply(edit drawn)
  drawn == points.corners()
}

// The same for expiring every point up to some x.
fn is_expired<K: Key + Copy + Owned>(edit points: Hull<K>, until: Int) -> Bool {
  claim result

  var drawn = points.corners()
  points.remove_between(Int.min_value(), until).change.apply(edit drawn)
  drawn == points.corners()
}

// The same for renaming a key.
fn is_renamed<K: Key + Copy + Owned>(edit points: Hull<K>, key: K, new_key: K) -> Bool {
  claim result

  var drawn = points.corners()
  if points.rename(key, new_key) is some(change) { change.apply(edit drawn) }
  drawn == points.corners()
}

// Prints a line for each answer, which begins with the kind of key and the call.
pub fn print_answers<K: Key + Copy + Owned>(kind: Str, a: K, b: K) {
  var points = Hull<K>.new()
  first = points.insert(a, Point { x: 0, y: 0 })
  both = first.followed_by(points.insert(b, Point { x: 4, y: 2 }))
  sent = json.decode<Change>(json.encode(both))
  Console.print("{kind}: two inserts, as JSON, expose {sent.exposed.sorted()}")

  viewer = Point { x: 0, y: 3 }
  top = points.farthest(viewer) else panic("the hull has points")
  Console.print("{kind}: farthest is {top}")
  seen = points.tangents(viewer) else panic("the viewer is outside")
  Console.print("{kind}: the right tangent is {seen.right}")
  cut = points.crossing(viewer, Point { x: 1, y: 0 }) else panic("the line cuts the segment")
  Console.print("{kind}: entry_point is {cut.entry_point()}")
  Console.print("{kind}: exit_point's x is about {cut.exit_point().0.to_float().to_fixed(2)}")

  Console.print("{kind}: a move is redrawn: {is_redrawn(edit points, a, viewer)}")
  Console.print("{kind}: remove finds the key: {points.remove(b) is not none}")
  Console.print("{kind}: keys_at has the moved key: {points.keys_at(viewer) == [a]}")
  Console.print("{kind}: position_of follows the move: {points.position_of(a) == viewer}")
  Console.print("{kind}: size is {points.size()}")
  Console.print("{kind}: locate is {points.locate(viewer)}")

  points.insert(b, Point { x: 4, y: 2 })
  right = points.zoom(1, 9)
  only = right.farthest(viewer) else panic("the range has a point")
  Console.print("{kind}: a zoom's corners are {right.corners()}")
  Console.print("{kind}: a zoom's farthest is {only}")
  Console.print("{kind}: a zoom's locate is {right.locate(viewer)}")
  Console.print("{kind}: a zoom's corner has no tangents: {right.tangents(only) is none}")
  Console.print("{kind}: a zoom has a crossing: {right.crossing(viewer, only) is not none}")
  Console.print("{kind}: keys_between has the key: {points.keys_between(1, 9) == [(b, only)]}")

  Console.print("{kind}: a rename is redrawn: {is_renamed(edit points, b, a)}")
  Console.print("{kind}: keys_at has the new key: {points.keys_at(only) == [a]}")
  Console.print("{kind}: remove_between is redrawn: {is_expired(edit points, 4)}")
}
