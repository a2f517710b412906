// Slow and plain answers to compare the package's with. They look at every point, and use none of
// the package's code.

import big { Integer }
import ./crossing { Contact, Fraction }
import ./geometry { Arrow, Point }
import ./outline { Location, Tangents }

fn gap(from: Int, to: Int) -> Integer { Integer.from_int(to).sub_int(from) }

// Twice the area of the triangle, which is negative if a, b and c go clockwise.
pub fn area(a: Point, b: Point, c: Point) -> Integer {
  gap(a.x, b.x).mul(gap(a.y, c.y)).sub(gap(a.y, b.y).mul(gap(a.x, c.x)))
}

fn squared_distance(a: Point, b: Point) -> Integer {
  gap(a.x, b.x).pow(2).add(gap(a.y, b.y).pow(2))
}

fn is_farther(viewer: Point, point: Point, other: Point) -> Bool {
  squared_distance(viewer, point).compare(squared_distance(viewer, other)) > 0
}

// Builds the hull from scratch, by wrapping a string around the points.
pub fn corners(points: [Point]) -> List<Point> {
  start = points.min_by(point => (point.x, point.y)) else return []
  var found: List<Point> = [start]
  loop {
    here = found[found.size - 1]
    var next = here
    for point in points {
      side = area(here, next, point).sign()
      if side < 0 or (side == 0 and is_farther(here, point, next)) { next = point }
    }

    if next == start { return found }
    found.push(next)
  }
}

// The points whose x is from `low` to `high`.
pub fn in_range(points: [Point], low: Int, high: Int) -> List<Point> {
  points.filter(point => low <= point.x and point.x <= high)
}

pub fn locate(points: [Point], point: Point) -> Location {
  ring = corners(points)
  if ring.has(point) { return :boundary }
  if corners(ring + [point]) != ring { return :outside }
  for index, corner in ring {
    if area(corner, ring[(index + 1) % ring.size], point).is_zero() { return :boundary }
  }

  :inside
}

pub fn tangents(points: [Point], viewer: Point) -> Tangents? {
  if locate(points, viewer) != :outside { return none }
  var left = try points.first(), right = left
  for point in points {
    if is_wider(viewer, point, left, 1) { left = point }
    if is_wider(viewer, point, right, -1) { right = point }
  }

  Tangents { left, right }
}

// Whether the viewer sees a point farther to one side than another, or else right behind it.
fn is_wider(viewer: Point, point: Point, other: Point, side: Int) -> Bool {
  seen = area(viewer, other, point).sign()
  seen == side or (seen == 0 and is_farther(viewer, point, other))
}

pub fn farthest(points: [Point], direction: Point) -> Point? {
  var best = try points.first()
  for point in points {
    (x, y) = (gap(best.x, point.x), gap(best.y, point.y))
    ahead = x.mul_int(direction.x).add(y.mul_int(direction.y)).sign()
    to_the_left = y.mul_int(direction.x).sub(x.mul_int(direction.y)).sign()
    if ahead > 0 or (ahead == 0 and to_the_left > 0) { best = point }
  }

  best
}

// The line's entry and exit, from among every corner that's on it and every edge that it cuts.
pub fn crossing(points: [Point], from: Point, toward: Point) -> (Contact, Contact)? {
  ring = corners(points)
  var on_line = List<Point>(), entry: Contact? = none, exit: Contact? = none
  for index, corner in ring {
    next = ring[(index + 1) % ring.size]
    sides = (area(from, toward, corner).sign(), area(from, toward, next).sign())
    if sides.0 == 0 { on_line.push(corner) }
    if sides == (1, -1) { entry = :edge(Arrow { from: corner, to: next }) }
    if sides == (-1, 1) { exit = :edge(Arrow { from: corner, to: next }) }
  }

  on_line.sort()
  if toward < from { on_line.reverse() }
  (entry else :corner(try on_line.first()), exit else :corner(try on_line.last()))
}

pub fn is_on_line(place: (Fraction, Fraction), a: Point, b: Point) -> Bool {
  (x, y) = place
  across = x.numerator.sub(x.denominator.mul_int(a.x)).mul(y.denominator)
  up = y.numerator.sub(y.denominator.mul_int(a.y)).mul(x.denominator)
  across.mul(gap(a.y, b.y)) == up.mul(gap(a.x, b.x))
}

// Whether the denominator is positive, and shares no factor with the numerator.
pub fn is_in_lowest_terms(fraction: Fraction) -> Bool {
  var a = copy fraction.numerator, b = copy fraction.denominator
  while a.div_rem_floor(b) is some(division) {
    a = b
    b = division.remainder
  }

  fraction.denominator.sign() > 0 and a.to_int() == 1
}

// Whether a float is at least as near to a fraction as the floats on either side of it are.
pub fn is_nearest(float: F64, fraction: Fraction) -> Bool {
  if fraction.numerator.is_zero() or float == 0.0 {
    return fraction.numerator.is_zero() and float.bits() == 0
  }

  [float.bits() - 1, float.bits() + 1].all(bits => {
    scaled_error(float, fraction).compare(scaled_error(F64.from_bits(bits), fraction)) <= 0
  })
}

// No coordinate but 0 is below 2^-130 in size, so 2^200 times its float is a whole number.
fn scaled_error(float: F64, fraction: Fraction) -> Integer {
  scaled = Integer.from_float(float * 2.0.powi(200)) else panic("a coordinate is finite")
  scaled.mul(fraction.denominator).sub(fraction.numerator.shl(200)).abs()
}
