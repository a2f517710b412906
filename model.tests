// Slow and plain answers to compare the package's with. They look at every point, and use none of
// the package's code.

import big { Integer }
import ./geometry { Point }

fn gap(from: Int, to: Int) -> Integer { Integer.from_int(to).sub_int(from) }

// Twice the area of the triangle, which is negative if a, b and c go clockwise.
pub fn area(a: Point, b: Point, c: Point) -> Integer {
  gap(a.x, b.x).mul(gap(a.y, c.y)).sub(gap(a.y, b.y).mul(gap(a.x, c.x)))
}

fn squared_distance(a: Point, b: Point) -> Integer {
  gap(a.x, b.x).pow(2).add(gap(a.y, b.y).pow(2))
}

// Builds the hull from scratch, by wrapping a string around the points.
pub fn corners(points: [Point]) -> List<Point> {
  start = points.min_by(point => (point.x, point.y)) else return []
  var found: List<Point> = [start]
  loop {
    here = found[found.size - 1]
    var next = here
    for point in points {
      side = area(here, next, point).sign()
      is_farther = squared_distance(here, point).compare(squared_distance(here, next)) > 0
      if side < 0 or (side == 0 and is_farther) { next = point }
    }

    if next == start { return found }
    found.push(next)
  }
}
