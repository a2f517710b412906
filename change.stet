// What an edit did to the hull's corners.

import ./geometry { Arrow, Point }

// `exposed` has the points that have become corners, and `hidden` those that no longer are, whether
// they were covered or removed. No point is listed twice.
pub data Change { exposed: List<Point> = [], hidden: List<Point> = [] }

pub fn Change.is_empty(self) -> Bool { @exposed.is_empty() and @hidden.is_empty() }

// The net effect of this change and the one that came right after it.
pub fn Change.followed_by(self, next: Change) -> Change {
  Change {
    exposed: without(@exposed, next.hidden) + without(next.exposed, @hidden),
    hidden: without(@hidden, next.exposed) + without(next.hidden, @exposed),
  }
}

// Turns the hull's corners from just before this change into its corners just after, in the order
// that `Hull.corners` gives them.
pub fn Change.apply(self, edit corners: List<Point>) {
  if @is_empty() { return }
  corners = counterclockwise(without(corners, @hidden) + @exposed)
}

fn without(points: [Point], unwanted: [Point]) -> List<Point> {
  lookup = Set.of(unwanted)
  points.filter(point => not lookup.has(point))
}

// Puts a convex polygon's corners in order, starting from the least.
fn counterclockwise(take corners: List<Point>) -> List<Point> {
  if corners.is_empty() { return corners }
  corners.sort()
  diagonal = Arrow { from: corners[0], to: corners[corners.size - 1] }
  lower = corners.filter(corner => diagonal.side_of(corner) <= 0)
  upper = corners.filter(corner => diagonal.side_of(corner) > 0)
  lower + upper.reversed()
}
