// Points, arrows, and the exact tests on them that the rest of the package is built from.
//
// "Left" and "counterclockwise" suppose that x grows to the right and y grows upward.

must only panic explicitly

import big { Integer }
import json { Json }

// Points are ordered by x, and then by y. That's the order from left to right in a plane that has
// been sheared very slightly, and a shear changes no turn, so vertical lines need no special case.
pub data Point { x: Int, y: Int }

Point is Ordered
Point is Json

Point is Shown {
  fn text(self) -> Text { "({@x}, {@y})" }
}

// A directed segment, or the directed line through it.
pub data Arrow { from: Point, to: Point }

pub fn Arrow.has_end(self, point: Point) -> Bool { point == @from or point == @to }

pub spec fn arrow(from: Point, to: Point) -> Arrow { Arrow { from, to } }

// Positive if v points to the left of u, negative if it points to the right, and 0 if they're
// parallel.
pub spec fn cross(u: Arrow, v: Arrow) -> Int {
  (u.to.x - u.from.x) * (v.to.y - v.from.y) - (u.to.y - u.from.y) * (v.to.x - v.from.x)
}

// Positive if the point is to the left of the line, negative if it's to the right, and 0 if it's on
// the line.
pub spec fn leftness(line: Arrow, point: Point) -> Int {
  cross(line, Arrow { from: line.from, to: point })
}

// Whether a point allows an arrow to be an edge of the hull: it's to the left, or on the arrow
// itself. A point in line with the arrow but beyond it would leave one of its ends a false corner.
pub spec fn allows(point: Point, edge: Arrow) -> Bool {
  is_between = edge.from <= point <= edge.to or edge.to <= point <= edge.from
  leftness(edge, point) > 0 or (leftness(edge, point) == 0 and is_between)
}

// A tree, a hull or a zoom, as the points that it has.
pub trait PointSet {
  // Whether something holds of each of them.
  spec all(self, holds: fn(Point) -> Bool) -> Bool
}

// Whether all the points are to the left of a line, and none is on it.
pub spec fn is_all_left(points: any PointSet, line: Arrow) -> Bool {
  points.all(point => leftness(line, point) > 0)
}

// The edge that leaves a polygon's corner.
pub spec fn edge_from(corners: [Point], index: Int) -> Arrow {
  require 0 <= index < corners.size

  Arrow { from: corners[index], to: corners[if index + 1 < corners.size { index + 1 } else { 0 }] }
}

// Whether no point is listed twice.
pub spec fn are_distinct(points: [Point]) -> Bool {
  every j in 0..points.size {
    every i in 0..j { points[i] != points[j] }
  }
}

// The order in which a convex polygon's corners are listed. The diagonal goes from its least corner
// to its greatest. Those on it or to its right come first, rising, and then the rest, falling.
pub spec fn is_listed_before(diagonal: Arrow, a: Point, b: Point) -> Bool {
  if leftness(diagonal, a) <= 0 {
    leftness(diagonal, b) > 0 or a < b
  } else {
    leftness(diagonal, b) > 0 and b < a
  }
}

// Whether a list of corners is in that order.
pub spec fn is_in_order(ring: [Point]) -> Bool {
  ring.size == 0 or any diagonal: Arrow { is_listed_by(diagonal, ring) }
}

pub spec fn is_listed_by(diagonal: Arrow, ring: [Point]) -> Bool {
  ring.has(diagonal.from)
    and ring.has(diagonal.to)
    and (every corner in ring { diagonal.from <= corner <= diagonal.to })
    and every j in 0..ring.size {
      every i in 0..j { is_listed_before(diagonal, ring[i], ring[j]) }
    }
}

pub spec fn is_rising(points: [Point]) -> Bool {
  every j in 0..points.size {
    every i in 0..j { points[i] < points[j] }
  }
}

pub spec fn sign_of(n: Int) -> Int {
  if n > 0 { 1 } else if n < 0 { -1 } else { 0 }
}

// Returns 1 if v points to the left of u, -1 if it points to the right, and 0 if they're parallel.
pub fn turn(u: Arrow, v: Arrow) -> Int {
  claim result == sign_of(cross(u, v))

  if u.offset() is some(a) and v.offset() is some(b) { return Int(a.cross(b).sign()) }
  big_cross(u, v).sign()
}

// Returns 1 if the point is to the left of this line, -1 if it's to the right, and 0 if it's on it.
pub fn Arrow.side_of(self, point: Point) -> Int {
  claim result == sign_of(leftness(self, point))

  turn(self, Arrow { from: @from, to: point })
}

// Whether the lines u and v meet at or before `mark`, in the order of points. v has to point to the
// left of u.
pub fn meet_by(u: Arrow, v: Arrow, mark: Point) -> Bool {
  claim result == meeting_is_by(u, v, mark)

  to_v = Arrow { from: u.from, to: v.from }
  to_mark = Arrow { from: u.from, to: mark }
  if u.offset() is some(a)
      and v.offset() is some(b)
      and to_v.offset() is some(c)
      and to_mark.offset() is some(d) {
    return is_scaled_by(a, c.cross(b), d, a.cross(b))
  }

  big_meet_by(u, v, mark)
}

fn big_meet_by(u: Arrow, v: Arrow, mark: Point) -> Bool {
  claim result == meeting_is_by(u, v, mark)

  to_v = Arrow { from: u.from, to: v.from }
  to_mark = Arrow { from: u.from, to: mark }
  part = big_cross(to_v, v)
  whole = big_cross(u, v)
  by_x = u.big_width().mul(part).compare(to_mark.big_width().mul(whole))
  by_y = u.big_height().mul(part).compare(to_mark.big_height().mul(whole))
  by_x < 0 or (by_x == 0 and by_y <= 0)
}

// The lines meet part / whole of the way along u.
pub spec fn meeting_is_by(u: Arrow, v: Arrow, mark: Point) -> Bool {
  part = cross(Arrow { from: u.from, to: v.from }, v)
  whole = cross(u, v)
  past_x = (u.to.x - u.from.x) * part - (mark.x - u.from.x) * whole
  past_y = (u.to.y - u.from.y) * part - (mark.y - u.from.y) * whole
  past_x < 0 or (past_x == 0 and past_y <= 0)
}

// How far an arrow goes, if that fits in Ints. It does unless the arrow spans half of all the
// coordinates that there are, so big integers are seldom needed.
data Offset { x: Int, y: Int }

fn Arrow.offset(self) -> Offset? {
  claim if result is some(offset) { offset.x == @to.x - @from.x and offset.y == @to.y - @from.y }

  Offset { x: try @to.x.checked_sub(@from.x), y: try @to.y.checked_sub(@from.y) }
}

fn Offset.cross(self, other: Offset) -> i128 {
  claim result == @x * other.y - @y * other.x

  i128(@x) * other.y - i128(@y) * other.x
}

// Whether a * m is at or before b * n, in the order of points.
fn is_scaled_by(a: Offset, m: i128, b: Offset, n: i128) -> Bool {
  claim result == (a.x * m < b.x * n or (a.x * m == b.x * n and a.y * m <= b.y * n))

  (product(a.x, m), product(a.y, m)) <= (product(b.x, n), product(b.y, n))
}

// An integer of 192 bits, whose value is high * 2^64 + low.
data Wide { high: i128, low: u64 }

Wide is Ordered

const word: i128 = 1 << 64

fn product(a: Int, b: i128) -> Wide {
  claim never panics
  claim result.high * word + result.low == a * b

  low_word = u64(b.floor_mod(word))
  lower_half = i128(a) * low_word
  Wide {
    high: a * b.floor_div(word) + lower_half.floor_div(word),
    low: u64(lower_half.floor_mod(word)),
  }
}

// The same as `cross`, for code to use.
pub fn big_cross(u: Arrow, v: Arrow) -> Integer {
  claim result.value() == cross(u, v)

  u.big_width().mul(v.big_height()).sub(u.big_height().mul(v.big_width()))
}

fn Arrow.big_width(self) -> Integer {
  claim result.value() == @to.x - @from.x

  Integer.from_int(@to.x).sub_int(@from.x)
}

fn Arrow.big_height(self) -> Integer {
  claim result.value() == @to.y - @from.y

  Integer.from_int(@to.y).sub_int(@from.y)
}
