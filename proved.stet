// The rules that take several calls to state. Each function makes the real calls, and its claim is
// proved for every hull and every edit.

import json
import ./hull { Change, Hull, Point, answers_as_fresh, is_hull_of_range }
import ./places { Places }

pub fn insert_is_reported(edit hull: Hull<Int>, key: Int, point: Point) -> Bool {
  claim result

  var corners = hull.corners()
  hull.insert(key, point).apply(edit corners)
  corners == hull.corners()
}

// A key that moves takes its new position before it gives up the old one.
pub fn move_arrives_first(edit hull: Hull<Int>, key: Int, point: Point) {
  claim before Places.vacate(_, _, _) { Places.occupy(point: point) called }

  hull.insert(key, point)
}

pub fn removal_is_reported(edit hull: Hull<Int>, key: Int) -> Bool {
  claim result

  var corners = hull.corners()
  if hull.remove(key) is some(change) { change.apply(edit corners) }
  corners == hull.corners()
}

pub fn rename_is_reported(edit hull: Hull<Int>, key: Int, new_key: Int) -> Bool {
  claim result

  var corners = hull.corners()
  if hull.rename(key, new_key) is some(change) { change.apply(edit corners) }
  corners == hull.corners()
}

pub fn range_removal_is_reported(edit hull: Hull<Int>, low: Int, high: Int) -> Bool {
  claim result

  var corners = hull.corners()
  hull.remove_between(low, high).change.apply(edit corners)
  corners == hull.corners()
}

// Any number of edits may be added up, and applied as one. An edit with no point is a removal.
pub fn edits_add_up(edit hull: Hull<Int>, edits: [(Int, Point?)]) -> Bool {
  claim result

  var corners = hull.corners(), latest = hull.corners(), total = Change {}
  for (key, place) in edits {
    invariant hull.corners() returns _ and latest == hull.corners() and total.leads(corners, latest)

    change = if place is some(point) {
      hull.insert(key, point)
    } else {
      hull.remove(key) else Change {}
    }

    total = total.followed_by(change)
    latest = hull.corners()
  }

  total.apply(edit corners)
  corners == latest
}

// A range answers every question as any hull does that has just that range's keys.
pub fn range_is_like_a_new_hull(
  hull: Hull<Int>,
  low: Int,
  high: Int,
  fresh: Hull<Int>,
  point: Point,
  other: Point,
) -> Bool {
  claim if is_hull_of_range(fresh, hull, low, high) { succeeds and result }

  proof if is_hull_of_range(fresh, hull, low, high) {
    answers_as_fresh(hull, low, high, fresh, point, other)
  }

  zoom = hull.zoom(low, high)
  zoom.corners() == fresh.corners()
    and zoom.locate(point) == fresh.locate(point)
    and zoom.tangents(point) == fresh.tangents(point)
    and (point == Point { x: 0, y: 0 } or zoom.farthest(point) == fresh.farthest(point))
    and (point == other or zoom.crossing(point, other) == fresh.crossing(point, other))
}

// A point or a change that's written as JSON is read back exactly, for any coordinates.
pub fn point_reads_back(point: Point) -> Bool {
  claim result

  json.try_decode<Point>(json.encode(point)) == point
}

pub fn change_reads_back(change: Change) -> Bool {
  claim result

  json.try_decode<Change>(json.encode(change)) == change
}
