// Points and hulls for the other tests to use.

import math { tau }
import random
import ./geometry { Arrow, Point }
import ./hull { Hull }

pub const least = Int.min_value()
pub const greatest = Int.max_value()

pub fn at(x: Int, y: Int) -> Point { Point { x, y } }

pub fn arrow_at(x0: Int, y0: Int, x1: Int, y1: Int) -> Arrow {
  Arrow { from: at(x0, y0), to: at(x1, y1) }
}

// A grid this small is full of repeated points, ties and points in line.
pub type Tick = Int where -3 <= it <= 3
pub data Cell { x: Tick, y: Tick }

// Ways to lay the grid on the plane. `vast` keeps its lines, but needs big integers. `extreme` has
// the ends of Int's range, and points that are very nearly in line. `bowl` has many corners.
pub type Layout = plain | vast | extreme | bowl

const extremes = [least, least + 1, -1, 0, 1, greatest - 1, greatest]

pub fn Layout.place(self, cell: Cell) -> Point {
  match self {
    :plain => at(cell.x, cell.y)
    :vast => at(cell.x * (greatest / 3), cell.y * (greatest / 3))
    :extreme => at(extremes[cell.x + 3], extremes[cell.y + 3])
    :bowl => {
      x = cell.x * 4 + cell.y
      at(x, if cell.y % 2 == 0 { x * x } else { 300 - x * x })
    }
  }
}

// Generated hulls are small. A ragged ring's has dozens of corners, with bridges hidden at depth.
pub data RaggedRing { rng: random.Rng, scale: Int }

// The test that calls this runs with four seeds, each at two scales.
pub fn each_ragged_ring() -> RaggedRing {
  RaggedRing { rng: random.new(each(0..4)), scale: each(1, 1 << 56) }
}

// Before they're scaled, most of these are about 100 from the origin, and a few stick out.
pub fn RaggedRing.point(edit self) -> Point {
  radius = if @rng.below(40) == 0 { 125.0 } else { 100.0 + @rng.float() }
  angle = @rng.float() * tau
  x = (radius * angle.cos()).to_int() else panic("it's at most 125")
  y = (radius * angle.sin()).to_int() else panic("it's at most 125")
  at(x * @scale, y * @scale)
}

// Each point's key is its index.
pub fn hull_of(points: [Point]) -> Hull<Int> {
  var hull = Hull<Int>.new()
  for key, point in points { hull.insert(key, point) }
  hull
}

fn hull_of_names(entries: [(Str, Int, Int)]) -> Hull<Text> {
  var hull = Hull<Text>.new()
  for (key, x, y) in entries { hull.insert(key, at(x, y)) }
  hull
}

pub const square = [at(0, 0), at(4, 0), at(4, 4), at(0, 4)]

// A hull with columns, inner points and a shared position, for the tests of ranges.
pub fn lettered() -> Hull<Text> {
  hull_of_names([
    ("a", 0, 0),
    ("b", 2, 3),
    ("c", 2, 5),
    ("d", 4, 1),
    ("e", 4, 4),
    ("f", 5, 7),
    ("g", 6, 3),
    ("h", 6, 3),
    ("i", 8, 12),
    ("j", 10, 0),
    ("k", 3, 2),
  ])
}

pub const lettered_corners = [at(0, 0), at(10, 0), at(8, 12), at(2, 5)]

// The corners of its range from 2 to 6.
pub const middle_corners = [at(2, 3), at(4, 1), at(6, 3), at(5, 7), at(2, 5)]

// A hull in which e hides f, and g and h share a position, for the tests of renaming.
pub fn fleet() -> Hull<Text> {
  hull_of_names([
    ("a", 0, 0),
    ("b", 8, 0),
    ("c", 8, 6),
    ("d", 0, 6),
    ("e", 4, 9),
    ("f", 4, 7),
    ("g", 3, 2),
    ("h", 3, 2),
  ])
}

pub const fleet_corners = [at(0, 0), at(8, 0), at(8, 6), at(4, 9), at(0, 6)]
