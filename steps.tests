// Generated edits, which are made to a hull and to a plain map of its keys' positions.

import ./hull { Change, Hull, Point }
import ./samples { Cell, Layout }

type Name = Int where 0 <= it < 12
type Nudge = Int where -1 <= it <= 1

// A range's ends are at a cell's x, or just beside it.
pub data End { cell: Cell, nudge: Nudge }

pub fn End.x(self, layout: Layout) -> Int { layout.place(@cell).x.saturating_add(@nudge) }

pub type Step = insert(Name, Cell) | remove(Name) | rename(Name, Name) | remove_between(End, End)

// Makes the edit to both, checks what else the hull's call returns, and returns its change.
pub fn Step.apply(
  self,
  layout: Layout,
  edit hull: Hull<Int>,
  edit positions: Map<Int, Point>,
) -> ignorable Change {
  match self {
    :insert(key, cell) => {
      positions[key] = layout.place(cell)
      hull.insert(key, layout.place(cell))
    }
    :remove(key) => {
      report = hull.remove(key)
      expect (report is none) == (positions.swap_remove(key) is none)
      report else Change {}
    }
    :rename(key, new_key) => {
      report = hull.rename(key, new_key)
      expect (report is none) == (not positions.has(key))
      if positions.swap_remove(key) is some(point) { positions[new_key] = point }
      report else Change {}
    }
    :remove_between(from, to) => {
      (low, high) = (from.x(layout), to.x(layout))
      listed = hull.keys_between(low, high)
      removal = hull.remove_between(low, high)
      expect removal.keys == listed
      positions.retain((_, point) => point.x < low or high < point.x)
      removal.change
    }
  }
}
