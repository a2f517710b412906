// Points for the other tests to use.

import ./geometry { Arrow, Point }

pub fn at(x: Int, y: Int) -> Point { Point { x, y } }

pub fn arrow(x0: Int, y0: Int, x1: Int, y1: Int) -> Arrow {
  Arrow { from: at(x0, y0), to: at(x1, y1) }
}

// A grid this small is full of repeated points, ties and points in line.
pub type Tick = Int where -3 <= it <= 3
pub data Cell { x: Tick, y: Tick }

// Ways to lay the grid on the plane. `vast` keeps its lines, but needs big integers. `extreme` has
// the ends of Int's range, and points that are very nearly in line. `bowl` has many corners.
pub type Layout = plain | vast | extreme | bowl

const extremes = [
  Int.min_value(),
  Int.min_value() + 1,
  -1,
  0,
  1,
  Int.max_value() - 1,
  Int.max_value(),
]

pub fn Layout.place(self, cell: Cell) -> Point {
  match self {
    :plain => at(cell.x, cell.y)
    :vast => at(cell.x * (Int.max_value() / 3), cell.y * (Int.max_value() / 3))
    :extreme => at(extremes[cell.x + 3], extremes[cell.y + 3])
    :bowl => {
      x = cell.x * 4 + cell.y
      at(x, if cell.y % 2 == 0 { x * x } else { 300 - x * x })
    }
  }
}
