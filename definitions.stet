// The definitions that the claims of a Hull and a Zoom are written in. They're never compiled.

part of hull

// Whether a corner is farther in a direction than a point is, or else as far and no more to the
// right.
pub spec fn is_as_far(corner: Point, point: Point, direction: Point) -> Bool {
  (x, y) = (corner.x - point.x, corner.y - point.y)
  ahead = x * direction.x + y * direction.y
  ahead > 0 or (ahead == 0 and y * direction.x - x * direction.y >= 0)
}

// Whether a point is inside a convex polygon, or on its boundary.
pub spec fn is_within(point: Point, ring: [Point]) -> Bool {
  ring.size > 0 and every i in 0..ring.size { allows(point, edge_from(ring, i)) }
}

// Whether a point is strictly inside a convex polygon.
pub spec fn is_inside(point: Point, ring: [Point]) -> Bool {
  ring.size > 0 and every i in 0..ring.size { leftness(edge_from(ring, i), point) > 0 }
}

// Whether a line leaves a convex polygon at this place: across an edge that runs from its right to
// its left, or at a corner that's the last of the polygon to meet it.
pub spec fn leaves_at(contact: Contact, line: Arrow, ring: [Point]) -> Bool {
  match contact {
    :edge(edge) => leftness(line, edge.from) < 0 < leftness(line, edge.to)
      and any i in 0..ring.size { edge_from(ring, i) == edge }
    :corner(corner) => ring.has(corner) and leftness(line, corner) == 0 and every a in ring {
      every b in ring { crossing.meets_line_by(line, corner, a, b) }
    }
  }
}

pub spec fn Crossing.given_line(self) -> Arrow { @line }

// Whether this is one of the points that the hull is of.
pub spec fn Zoom.has(self, point: Point) -> Bool {
  @section is some(section) and section.tree().has(point)
}

Zoom is PointSet {
  spec fn all(self, holds: fn(Point) -> Bool) -> Bool {
    every point: Point {
      if @has(point) { holds(point) }
    }
  }
}

// A hull's points are its keys' positions.
Hull<K: Key + Copy + Owned> is PointSet {
  spec fn all(self, holds: fn(Point) -> Bool) -> Bool {
    every key: K {
      if @position_of(key) is some(point) { holds(point) }
    }
  }
}

// The rest say what a Hull's promises mean for its places and their tree. An importer can't name
// them, but its proofs rest on them, as test/importer/promises.stet shows.

// Whether any key is at this point.
spec fn Hull.has(self, point: Point) -> Bool { @places.keys.has(point) }

spec fn Hull.has_corner(self, point: Point) -> Bool { @places.is_corner(point) }

// Whether two hulls have the same tree, which is all that a query reads.
spec fn Hull.has_shape_of(self, other: Hull<K>) -> Bool {
  identical(@places.tree, other.places.tree)
}

// Whether a change lists just the corners that differ between two hulls, each of them once.
spec fn is_change<K: Key + Copy + Owned>(report: Change, before: Hull<K>, after: Hull<K>) -> Bool {
  is_report(report, before.places, after.places)
}
