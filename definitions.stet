// The definitions that the claims of a Hull and a Zoom are written in. They're never compiled.

part of hull

// What the queries promise. `points` is a Hull or a Zoom, and `ring` is its corners.

// Whether a ring goes counterclockwise from the least point, and lists no corner twice. Every point
// has to be to the left of each edge, or on it. It's never in line beyond an edge's ends, so no
// three corners are in line.
spec fn is_outline(ring: [Point], points: any PointSet) -> Bool {
  are_distinct(ring)
    and geometry.is_in_order(ring)
    and points.all(point => is_within(point, ring) and ring[0] <= point)
}

spec fn is_location(location: Location, point: Point, ring: [Point]) -> Bool {
  (location != :outside) == is_within(point, ring)
    and (location == :inside) == is_inside(point, ring)
}

// Whether the tangents touch corners, and are none just if the viewer isn't outside or the ring is
// empty.
spec fn are_corners_in_sight(tangents: Tangents?, viewer: Point, ring: [Point]) -> Bool {
  (tangents is none) == (ring.is_empty() or is_within(viewer, ring))
    and if tangents is some(seen) { ring.has(seen.left) and ring.has(seen.right) }
}

// Whether no point is beyond either tangent, or behind the corner that it touches.
spec fn has_none_beyond(points: any PointSet, seen: Tangents, viewer: Point) -> Bool {
  points.all(
    point => allows(point, arrow(seen.left, viewer)) and allows(point, arrow(viewer, seen.right))
  )
}

// Whether no point is farther than `farthest`, which may be none only if there are no points.
spec fn has_none_farther(points: any PointSet, farthest: Point?, direction: Point) -> Bool {
  points.all(point => farthest is some(corner) and is_as_far(corner, point, direction))
}

// Whether a line enters and leaves at these places. Where it enters, the reversed line leaves.
spec fn is_crossing(found: Crossing, line: Arrow, ring: [Point]) -> Bool {
  leaves_at(found.exit, line, ring) and leaves_at(found.entry, arrow(line.to, line.from), ring)
}

// Whether all the points are on one side of a line, and none is on it.
spec fn is_on_one_side(points: any PointSet, line: Arrow) -> Bool {
  is_all_left(points, line) or is_all_left(points, arrow(line.to, line.from))
}

// An importer's own claims may name these.

// Whether a corner is farther in a direction than a point is, or else as far and no more to the
// right.
pub spec fn is_as_far(corner: Point, point: Point, direction: Point) -> Bool {
  (x, y) = (corner.x - point.x, corner.y - point.y)
  ahead = x * direction.x + y * direction.y
  ahead > 0 or (ahead == 0 and y * direction.x - x * direction.y >= 0)
}

// Whether a point is inside a convex polygon, or on its boundary.
pub spec fn is_within(point: Point, ring: [Point]) -> Bool {
  ring.size > 0 and every i in 0..ring.size { allows(point, edge_from(ring, i)) }
}

// Whether a point is strictly inside a convex polygon.
pub spec fn is_inside(point: Point, ring: [Point]) -> Bool {
  ring.size > 0 and every i in 0..ring.size { leftness(edge_from(ring, i), point) > 0 }
}

// Whether a line leaves a convex polygon at this place: across an edge that runs from its right to
// its left, or at a corner that's the last of the polygon to meet it.
pub spec fn leaves_at(contact: Contact, line: Arrow, ring: [Point]) -> Bool {
  match contact {
    :edge(edge) => leftness(line, edge.from) < 0 < leftness(line, edge.to)
      and any i in 0..ring.size { edge_from(ring, i) == edge }
    :corner(corner) => ring.has(corner) and leftness(line, corner) == 0 and every a in ring {
      every b in ring { crossing.meets_line_by(line, corner, a, b) }
    }
  }
}

pub spec fn Crossing.given_line(self) -> Arrow { @line }

// Whether this is one of the points that the hull is of.
pub spec fn Zoom.has(self, point: Point) -> Bool {
  @section is some(section) and section.tree().has(point)
}

// These let one definition serve both a Zoom and a Hull.

Zoom is PointSet {
  spec fn all(self, holds: fn(Point) -> Bool) -> Bool {
    every point: Point {
      if @has(point) { holds(point) }
    }
  }
}

// A hull's points are its keys' positions.
Hull<K: Key + Copy + Owned> is PointSet {
  spec fn all(self, holds: fn(Point) -> Bool) -> Bool {
    every key: K {
      if @position_of(key) is some(point) { holds(point) }
    }
  }
}

// The rest say what the promises mean for the tree. An importer can't name them, but its proofs
// rest on them (IMPORTERS.md, rule 6). They aren't methods, because of rule 7.

// Whether any key is at this point.
spec fn is_occupied<K: Key + Copy + Owned>(hull: Hull<K>, point: Point) -> Bool {
  hull.places.keys.has(point)
}

spec fn is_hull_corner<K: Key + Copy + Owned>(hull: Hull<K>, point: Point) -> Bool {
  hull.places.is_corner(point)
}

spec fn is_zoom_corner(zoom: Zoom, point: Point) -> Bool {
  zoom.section is some(section) and section.tree().is_corner(point)
}

// Whether two hulls have the same tree, which is all that a query reads.
spec fn have_same_shape<K: Key + Copy + Owned>(a: Hull<K>, b: Hull<K>) -> Bool {
  identical(a.places.tree, b.places.tree)
}

// Whether a change lists just the corners that differ between two hulls, each of them once.
spec fn is_change<K: Key + Copy + Owned>(report: Change, before: Hull<K>, after: Hull<K>) -> Bool {
  is_report(report, before.places, after.places)
}
