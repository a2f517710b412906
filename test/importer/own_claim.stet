// A user's program whose claim is about the corners, though it never lists them.

import hull { Hull, Point }

fn put(edit points: Hull<Int>, key: Int, point: Point) {
  claim if points.corners() returns ring { not ring.is_empty() }
  claim points.position_of(key) == point

  points.insert(key, point)
}

fn main() {
  var points = Hull<Int>.new()
  put(edit points, 1, Point { x: 1, y: 2 })
  Console.print("{points.size()}")
}
