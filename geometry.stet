// Points, arrows, and the exact tests on them that the rest of the package is built from.
//
// "Left" and "counterclockwise" suppose that x grows to the right and y grows upward.

import big { Integer }
import hint

// Points are ordered by x, and then by y. That's the order from left to right in a plane that has
// been sheared very slightly, and a shear changes no turn, so vertical lines need no special case.
pub data Point { x: Int, y: Int }

Point is Ordered

Point is Shown {
  fn text(self) -> Text { "({@x}, {@y})" }
}

// A directed segment, or the directed line through it.
pub data Arrow { from: Point, to: Point }

// Positive if v points to the left of u, negative if it points to the right, and 0 if they're
// parallel.
pub spec fn cross(u: Arrow, v: Arrow) -> Int {
  (u.to.x - u.from.x) * (v.to.y - v.from.y) - (u.to.y - u.from.y) * (v.to.x - v.from.x)
}

// Positive if the point is to the left of the line, negative if it's to the right, and 0 if it's on
// the line.
pub spec fn leftness(line: Arrow, point: Point) -> Int {
  cross(line, Arrow { from: line.from, to: point })
}

pub spec fn sign_of(n: Int) -> Int {
  if n > 0 { 1 } else if n < 0 { -1 } else { 0 }
}

// Returns 1 if v points to the left of u, -1 if it points to the right, and 0 if they're parallel.
pub fn turn(u: Arrow, v: Arrow) -> Int {
  claim result == sign_of(cross(u, v))

  if u.offset() is some(a) and v.offset() is some(b) { return Int(a.cross(b).sign()) }
  big_cross(u, v).sign()
}

// Returns 1 if the point is to the left of this line, -1 if it's to the right, and 0 if it's on it.
pub fn Arrow.side_of(self, point: Point) -> Int {
  claim result == sign_of(leftness(self, point))

  turn(self, Arrow { from: @from, to: point })
}

// How far an arrow goes, if that fits in Ints. It does unless the arrow spans half of all the
// coordinates that there are, so big integers are seldom needed.
data Offset { x: Int, y: Int }

fn Arrow.offset(self) -> Offset? {
  Offset { x: try @to.x.checked_sub(@from.x), y: try @to.y.checked_sub(@from.y) }
}

fn Offset.cross(self, other: Offset) -> i128 { i128(@x) * other.y - i128(@y) * other.x }

fn big_cross(u: Arrow, v: Arrow) -> Integer {
  claim result.value() == cross(u, v)

  hint.no_inline()
  u.big_width().mul(v.big_height()).sub(u.big_height().mul(v.big_width()))
}

fn Arrow.big_width(self) -> Integer { Integer.from_int(@to.x).sub_int(@from.x) }
fn Arrow.big_height(self) -> Integer { Integer.from_int(@to.y).sub_int(@from.y) }
