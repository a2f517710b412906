// A user's module whose claim is about the corners, though it never lists them.

import hull { Hull, Point }

pub fn put(edit points: Hull<Int>, key: Int, point: Point) {
  claim if points.corners() returns ring { not ring.is_empty() }
  claim points.position_of(key) == point

  points.insert(key, point)
}
