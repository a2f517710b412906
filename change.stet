// What an edit did to the hull's corners.

part proofs/order

import json { Json }
import ./geometry {
  Arrow, Point, are_distinct, is_in_order, is_listed_before, is_listed_by, is_rising, leftness,
}

// `exposed` has the points that have become corners, and `hidden` those that no longer are, whether
// they were covered or removed. No point is listed twice.
pub data Change { exposed: List<Point> = [], hidden: List<Point> = [] }

Change is Json

pub fn Change.is_empty(self) -> Bool { @exposed.is_empty() and @hidden.is_empty() }

// The net effect of this change and the one that came right after it.
pub fn Change.followed_by(self, next: Change) -> Change {
  claim never panics
  claim terminates
  claim every point: Point {
    result.exposed.has(point)
      == ((@exposed.has(point) and not next.hidden.has(point))
        or (next.exposed.has(point) and not @hidden.has(point)))
  }

  claim every point: Point {
    result.hidden.has(point)
      == ((@hidden.has(point) and not next.exposed.has(point))
        or (next.hidden.has(point) and not @exposed.has(point)))
  }

  claim if are_all_distinct(@exposed, next.exposed) { are_distinct(result.exposed) }
  claim if are_all_distinct(@hidden, next.hidden) { are_distinct(result.hidden) }

  Change {
    exposed: without(@exposed, next.hidden) + without(next.exposed, @hidden),
    hidden: without(@hidden, next.exposed) + without(next.hidden, @exposed),
  }
}

// Turns the hull's corners from just before this change into its corners just after, in the order
// that `Hull.corners` gives them.
pub fn Change.apply(self, edit corners: List<Point>) {
  claim never panics except ["deep recursion"]
  claim terminates
  claim every after: List<Point> {
    if is_in_order(old corners) and is_in_order(after) and @leads(old corners, after) {
      corners == after
    }
  } by {
    order_is_unique(corners, after)
  }

  if @is_empty() { return }
  corners = counterclockwise(without(corners, @hidden) + @exposed)
}

fn without(points: [Point], unwanted: [Point]) -> List<Point> {
  claim every point: Point {
    result.has(point) == (points.has(point) and not unwanted.has(point))
  }

  claim if are_distinct(points) { are_distinct(result) }

  lookup = Set.of(unwanted)
  points.filter(point => not lookup.has(point))
}

// Puts a convex polygon's corners in order, starting from the least.
fn counterclockwise(take corners: List<Point>) -> List<Point> {
  claim every point: Point { result.has(point) == corners.has(point) }
  claim if are_distinct(corners) { is_in_order(result) }

  if corners.is_empty() { return corners }
  corners.sort()
  diagonal = Arrow { from: corners[0], to: corners[corners.size - 1] }
  lower = corners.filter(corner => diagonal.side_of(corner) <= 0)
  upper = corners.filter(corner => diagonal.side_of(corner) > 0)
  prove every point: Point {
    lower.has(point) == (corners.has(point) and leftness(diagonal, point) <= 0)
  }

  prove every point: Point {
    upper.has(point) == (corners.has(point) and leftness(diagonal, point) > 0)
  }

  proof if are_distinct(old corners) {
    // The lemma spares importers a long search.
    prove is_rising(lower) by {
      filter_is_rising(corners, corner => diagonal.side_of(corner) <= 0)
    }

    prove is_rising(upper) by {
      filter_is_rising(corners, corner => diagonal.side_of(corner) > 0)
    }

    halves_are_in_order(diagonal, lower, upper)
  }

  lower + upper.reversed()
}

// The claims above are written in terms of these definitions, which are never compiled.

// Whether this change lists just the corners that differ between two hulls, each of them once.
pub spec fn Change.leads(self, before: [Point], after: [Point]) -> Bool {
  are_distinct(@exposed) and are_distinct(@hidden) and every point: Point {
    @exposed.has(point) == (after.has(point) and not before.has(point))
      and @hidden.has(point) == (before.has(point) and not after.has(point))
  }
}

// Whether no point is listed twice, in either list or across the two.
spec fn are_all_distinct(a: [Point], b: [Point]) -> Bool {
  are_distinct(a) and are_distinct(b) and every point in a { not b.has(point) }
}
