// A user's program that makes every call with several kinds of key, and has a claim of its own that
// rests on the package's. test/importers*.sh release it in new projects.

must only panic explicitly

import hull { Change, Hull, Point }
import json

data Sensor { site: Text, channel: Int? }

// Moves a key, and says whether a plot that applied the change would show the new hull.
fn is_redrawn<K: Key + Copy + Owned>(edit points: Hull<K>, key: K, to: Point) -> Bool {
  claim result

  var drawn = points.corners()
  points.insert(key, to).apply(edit drawn)
  drawn == points.corners()
}

// The same for expiring every point up to some x.
fn is_expired<K: Key + Copy + Owned>(edit points: Hull<K>, until: Int) -> Bool {
  claim result

  var drawn = points.corners()
  points.remove_between(Int.min_value(), until).change.apply(edit drawn)
  drawn == points.corners()
}

// The same for renaming a key.
fn is_renamed<K: Key + Copy + Owned>(edit points: Hull<K>, key: K, new_key: K) -> Bool {
  claim result

  var drawn = points.corners()
  if points.rename(key, new_key) is some(change) { change.apply(edit drawn) }
  drawn == points.corners()
}

fn describe<K: Key + Copy + Owned>(a: K, b: K) -> Text {
  var points = Hull<K>.new()
  first = points.insert(a, Point { x: 0, y: 0 })
  both = first.followed_by(points.insert(b, Point { x: 4, y: 2 }))
  var words = "{json.decode<Change>(json.encode(both)).exposed.sorted()}"

  viewer = Point { x: 0, y: 3 }
  top = points.farthest(viewer) else panic("the hull has points")
  seen = points.tangents(viewer) else panic("the viewer is outside")
  cut = points.crossing(viewer, Point { x: 1, y: 0 }) else panic("the line cuts the segment")
  words.add(" {top} {seen.right} {cut.entry_point()} {cut.exit_point().0.to_float().to_fixed(2)}")

  words.add(" {is_redrawn(edit points, a, viewer)} {points.remove(b) is not none}")
  words.add(" {points.keys_at(viewer) == [a]} {points.position_of(a) == viewer}")
  words.add(" {points.size()} {points.locate(viewer)}")

  points.insert(b, Point { x: 4, y: 2 })
  right = points.zoom(1, 9)
  only = right.farthest(viewer) else panic("the range has a point")
  words.add(" {right.corners()} {only} {right.locate(viewer)} {right.tangents(only) is none}")
  words.add(
    " {right.crossing(viewer, only) is not none} {points.keys_between(1, 9) == [(b, only)]}"
  )
  words.add(" {is_renamed(edit points, b, a)} {points.keys_at(only) == [a]}")
  "{words} {is_expired(edit points, 4)}"
}

fn main() {
  Console.print(describe<Int>(1, 2))
  Console.print(describe<Text>("a", "b"))
  Console.print(describe<List<u8>>([], [0]))
  Console.print(
    describe(Sensor { site: "mast", channel: none }, Sensor { site: "mast", channel: 0 })
  )
}
