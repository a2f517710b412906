// The rules that take several calls to state. Each function makes the real calls, and is proved to
// return true for every hull and every edit.

import ./hull { Change, Hull, Point }

pub fn insert_is_reported(edit hull: Hull<Int>, key: Int, point: Point) -> Bool {
  claim result

  var corners = hull.corners()
  hull.insert(key, point).apply(edit corners)
  corners == hull.corners()
}

pub fn removal_is_reported(edit hull: Hull<Int>, key: Int) -> Bool {
  claim result

  var corners = hull.corners()
  if hull.remove(key) is some(change) { change.apply(edit corners) }
  corners == hull.corners()
}

pub fn range_removal_is_reported(edit hull: Hull<Int>, low: Int, high: Int) -> Bool {
  claim result

  var corners = hull.corners()
  hull.remove_between(low, high).change.apply(edit corners)
  corners == hull.corners()
}

// Any number of edits may be added up, and applied as one. An edit with no point is a removal.
pub fn edits_add_up(edit hull: Hull<Int>, edits: [(Int, Point?)]) -> Bool {
  claim result

  var corners = hull.corners(), latest = hull.corners(), total = Change {}
  for (key, place) in edits {
    invariant hull.corners() returns _ and latest == hull.corners() and total.leads(corners, latest)

    change = if place is some(point) {
      hull.insert(key, point)
    } else {
      hull.remove(key) else Change {}
    }

    total = total.followed_by(change)
    latest = hull.corners()
  }

  total.apply(edit corners)
  corners == latest
}
