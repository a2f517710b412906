// A user's program whose claims rest on each of the package's promises, and name each definition
// that it makes public. It stops being released if one of those is lost or weakened.

import hull { Change, Crossing, Hull, Point, Zoom, is_as_far, is_inside, is_within, leaves_at }

spec fn leftness(from: Point, to: Point, point: Point) -> Int {
  (to.x - from.x) * (point.y - from.y) - (to.y - from.y) * (point.x - from.x)
}

// Edits. Most of these list the corners on only one side of an edit, or on neither.

fn reported_insert(edit points: Hull<Int>, key: Int, point: Point) -> Change {
  claim every corner in result.exposed { not result.hidden.has(corner) }
  claim if result.hidden.size > 1 { result.hidden[0] != result.hidden[1] }
  claim if (old points).corners() returns before {
    every corner in result.hidden { before.has(corner) }
  }

  points.insert(key, point)
}

fn reported_removal(edit points: Hull<Int>, key: Int) -> Change {
  claim every corner in result.exposed { not result.hidden.has(corner) }
  claim if (old points).corners() returns before and points.corners() returns after {
    result.leads(before, after)
  }

  points.remove(key) else Change {}
}

fn two_inserts_add_up(edit points: Hull<Int>, a: Point, b: Point) -> Bool {
  claim result

  var drawn = points.corners()
  first = points.insert(1, a)
  first.followed_by(points.insert(2, b)).apply(edit drawn)
  drawn == points.corners()
}

// A key that joins another changes no corner, unless it leaves one with no keys.
fn joining_is_quiet(edit points: Hull<Int>, key: Int, other: Int) -> Bool {
  claim result

  point = points.position_of(other) else return true
  left = points.position_of(key) else return points.insert(key, point).is_empty()
  change = points.insert(key, point)
  change.is_empty() or (change.hidden.has(left) and points.keys_at(left).is_empty())
}

// Nor does a key that leaves another behind.
fn parting_is_quiet(edit points: Hull<Int>, key: Int, other: Int) -> Bool {
  claim result

  if key == other or points.position_of(key) != points.position_of(other) { return true }
  (points.remove(key) else Change {}).is_empty()
}

// Nor does that change a query's answer.
fn parting_keeps_location(edit points: Hull<Int>, key: Int, other: Int, probe: Point) -> Bool {
  claim result

  if key == other or points.position_of(key) != points.position_of(other) { return true }
  before = points.locate(probe)
  points.remove(key)
  points.locate(probe) == before
}

fn renaming_is_quiet(edit points: Hull<Int>, key: Int, new_key: Int) -> Bool {
  claim result

  if points.position_of(new_key) is not none { return true }
  (points.rename(key, new_key) else Change {}).is_empty()
}

// A hull's queries.

fn corners(points: Hull<Int>) -> List<Point> {
  claim every corner in result { not points.keys_at(corner).is_empty() }
  claim if result.size > 1 { result[0] != result[1] }
  claim if points.position_of(1) is some(point) { is_within(point, result) and result[0] <= point }

  points.corners()
}

fn surrounds(points: Hull<Int>, point: Point) -> Bool {
  claim if points.corners() returns ring { result == is_inside(point, ring) }

  points.locate(point) == :inside
}

fn left_tangent(points: Hull<Int>, viewer: Point) -> Point? {
  claim if result is some(left) and points.position_of(1) is some(point) {
    leftness(left, viewer, point) >= 0
  }

  claim if result is some(left) and points.corners() returns ring {
    ring.has(left) and not is_within(viewer, ring)
  }

  points.tangents(viewer)?.left
}

fn farthest(points: Hull<Int>, direction: Point) -> Point? {
  claim fails == (direction == Point { x: 0, y: 0 })
  claim if succeeds and result is some(corner) and points.corners() returns ring {
    ring.has(corner)
  }

  claim if succeeds and points.position_of(1) is some(point) {
    result is some(corner) and is_as_far(corner, point, direction)
  }

  points.farthest(direction)
}

fn crossing(points: Hull<Int>, from: Point, toward: Point) -> Crossing? {
  claim if succeeds and result is some(cut) and points.corners() returns ring {
    leaves_at(cut.exit, cut.given_line(), ring)
  }

  claim if succeeds and points.position_of(1) is some(a) and points.position_of(2) is some(b) {
    if leftness(from, toward, a) <= 0 <= leftness(from, toward, b) { result is not none }
  }

  points.crossing(from, toward)
}

// A zoom's queries.

fn zoom_corners(points: Hull<Int>, low: Int, high: Int) -> List<Point> {
  claim every corner in result { low <= corner.x <= high }
  claim if result.size > 1 { result[0] != result[1] }
  claim if points.position_of(1) is some(point) and low <= point.x <= high {
    is_within(point, result) and result[0] <= point
  }

  points.zoom(low, high).corners()
}

fn zoom_surrounds(zoom: Zoom, point: Point) -> Bool {
  claim if zoom.corners() returns ring { result == is_inside(point, ring) }

  zoom.locate(point) == :inside
}

fn zoom_left_tangent(zoom: Zoom, viewer: Point) -> Point? {
  claim every point: Point {
    if result is some(left) and zoom.has(point) { leftness(left, viewer, point) >= 0 }
  }

  claim if result is some(left) and zoom.corners() returns ring {
    ring.has(left) and not is_within(viewer, ring)
  }

  zoom.tangents(viewer)?.left
}

fn zoom_farthest(zoom: Zoom, direction: Point) -> Point? {
  claim fails == (direction == Point { x: 0, y: 0 })
  claim if succeeds and result is some(corner) and zoom.corners() returns ring { ring.has(corner) }
  claim every point: Point {
    if succeeds and zoom.has(point) {
      result is some(corner) and is_as_far(corner, point, direction)
    }
  }

  zoom.farthest(direction)
}

fn zoom_crossing(zoom: Zoom, from: Point, toward: Point) -> Crossing? {
  claim if succeeds and result is some(cut) and zoom.corners() returns ring {
    leaves_at(cut.exit, cut.given_line(), ring)
  }

  claim if succeeds and zoom.has(from) { result is not none }

  zoom.crossing(from, toward)
}

// A private method of the package's with this name would stop the call in `main` from compiling.
trait Region { has(self, point: Point) -> Bool }

Hull<K: Key + Copy + Owned> is Region {
  fn has(self, point: Point) -> Bool { @locate(point) != :outside }
}

// A release proves only the claims of what's called. The points are random, so that the proofs
// can't use their values.
fn main() {
  var points = Hull<Int>.new()
  (key, other) = (Random.below(3), Random.below(3))
  (a, b) = (Point { x: Random.below(9), y: 1 }, Point { x: Random.below(9), y: 2 })
  _ = reported_insert(edit points, key, a)
  _ = reported_removal(edit points, other)
  _ = two_inserts_add_up(edit points, a, b)
  _ = joining_is_quiet(edit points, key, other)
  _ = parting_is_quiet(edit points, key, other)
  _ = parting_keeps_location(edit points, key, other, a)
  _ = renaming_is_quiet(edit points, key, other)

  _ = points.has(a)
  _ = corners(points)
  _ = surrounds(points, a)
  _ = left_tangent(points, a)
  _ = farthest(points, a)
  _ = crossing(points, a, b)

  zoom = points.zoom(a.x, b.x)
  _ = zoom_corners(points, a.x, b.x)
  _ = zoom_surrounds(zoom, a)
  _ = zoom_left_tangent(zoom, a)
  _ = zoom_farthest(zoom, a)
  _ = zoom_crossing(zoom, a, b)
  Console.print("done")
}
