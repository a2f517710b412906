// Why two hulls of the same points give the same answers, whatever the shapes of their trees.

part of hull

// Whether `fresh` has just the keys that `hull` has in a range, at the same positions.
internal spec fn is_hull_of_range(fresh: Hull<Int>, hull: Hull<Int>, low: Int, high: Int) -> Bool {
  every key: Int {
    if hull.position_of(key) is some(point) and low <= point.x <= high {
      fresh.position_of(key) == point
    } else {
      fresh.position_of(key) is none
    }
  }
}

spec fn have_same_points(a: Zoom, b: Zoom) -> Bool {
  every point: Point { a.has(point) == b.has(point) }
}

internal proof fn answers_as_fresh(
  hull: Hull<Int>,
  low: Int,
  high: Int,
  fresh: Hull<Int>,
  point: Point,
  other: Point,
) {
  require is_hull_of_range(fresh, hull, low, high)
  claim if hull.zoom(low, high) returns zoom
      and zoom.corners() returns ring
      and fresh.corners() returns expected {
    ring == expected
      and (if zoom.tangents(point) returns x and fresh.tangents(point) returns y { x == y })
      and (if zoom.farthest(point) returns x and fresh.farthest(point) returns y { x == y })
      and (if zoom.crossing(point, other) returns x and fresh.crossing(point, other) returns y {
        x == y
      })
  }

  if hull.zoom(low, high) returns zoom {
    whole = fresh.whole()
    prove every place: Point { zoom.has(place) == whole.has(place) } by {
      if hull.keys_at(place) returns keys and keys.first() is some(key) {
        prove hull.position_of(key) == place
        positions_are_in_tree(fresh)
      }

      if fresh.places.keys.get(place) is some(keys) and keys.keys().first() is some(key) {
        prove fresh.position_of(key) == place
        prove hull.position_of(key) == place and low <= place.x <= high
        prove zoom.has(place)
      }
    }

    corners_agree(zoom, whole)
    tangents_agree(zoom, whole, point)
    farthest_agree(zoom, whole, point)
    crossings_agree(zoom, whole, point, other)
  }
}

proof fn corners_agree(a: Zoom, b: Zoom) {
  require have_same_points(a, b)
  claim if a.corners() returns x and b.corners() returns y { x == y }

  if a.corners() returns x and b.corners() returns y {
    prove every point: Point { x.has(point) == y.has(point) } by {
      if a.section is some(first) and b.section is some(second) {
        outline.corner_is_shared(first.tree(), second.tree(), point)
        outline.corner_is_shared(second.tree(), first.tree(), point)
      }
    }

    change.order_is_unique(x, y)
  }
}

proof fn tangents_agree(a: Zoom, b: Zoom, point: Point) {
  require have_same_points(a, b)
  claim if a.corners() returns ring
      and b.corners() returns same
      and ring == same
      and a.tangents(point) returns x
      and b.tangents(point) returns y {
    x == y
  }

  if a.corners() returns ring
      and b.corners() returns same
      and ring == same
      and a.tangents(point) returns some(x)
      and b.tangents(point) returns some(y) {
    prove b.has(x.left) and b.has(x.right) and a.has(y.left) and a.has(y.right)
    tangent_is_unique(point, x.left, y.left)
    tangent_is_unique(point, x.right, y.right)
  }
}

proof fn tangent_is_unique(viewer: Point, a: Point, b: Point) {
  claim if allows(a, arrow(b, viewer)) and allows(b, arrow(a, viewer)) { a == b }
  claim if allows(a, arrow(viewer, b)) and allows(b, arrow(viewer, a)) { a == b }
}

proof fn farthest_agree(a: Zoom, b: Zoom, direction: Point) {
  require have_same_points(a, b)
  claim if a.corners() returns ring
      and b.corners() returns same
      and ring == same
      and a.farthest(direction) returns x
      and b.farthest(direction) returns y {
    x == y
  }

  if a.farthest(direction) returns some(x) and b.farthest(direction) returns some(y) {
    farthest_is_unique(x, y, direction)
  }
}

proof fn farthest_is_unique(a: Point, b: Point, direction: Point) {
  claim if direction != Point { x: 0, y: 0 }
      and is_as_far(a, b, direction)
      and is_as_far(b, a, direction) {
    a == b
  }
}

proof fn crossings_agree(a: Zoom, b: Zoom, from: Point, toward: Point) {
  require have_same_points(a, b)
  claim if a.corners() returns ring
      and b.corners() returns same
      and ring == same
      and a.crossing(from, toward) returns x
      and b.crossing(from, toward) returns y {
    x == y
  }

  // If the line meets either hull, it meets both.
  line = Arrow { from, to: toward }
  prove is_on_one_side(a, line) == is_on_one_side(b, line)
  if a.crossing(from, toward) returns some(x) { exit_is_no_miss(a, line, x.exit) }

  // It may be the other hull that it meets.
  if b.crossing(from, toward) returns some(y) { exit_is_no_miss(b, line, y.exit) }

  if a.corners() returns ring
      and b.corners() returns same
      and ring == same
      and a.crossing(from, toward) returns some(x)
      and b.crossing(from, toward) returns some(y) {
    exit_is_unique(a, line, x.exit, y.exit)
    exit_is_unique(a, Arrow { from: toward, to: from }, x.entry, y.entry)
  }
}

proof fn exit_is_no_miss(zoom: Zoom, line: Arrow, exit: Contact) {
  claim if zoom.corners() returns ring and leaves_at(exit, line, ring) {
    not is_on_one_side(zoom, line)
  }
}

proof fn exit_is_unique(zoom: Zoom, line: Arrow, a: Contact, b: Contact) {
  claim if zoom.corners() returns ring and leaves_at(a, line, ring) and leaves_at(b, line, ring) {
    a == b
  }

  if zoom.corners() returns ring
      and leaves_at(a, line, ring)
      and leaves_at(b, line, ring)
      and zoom.section is some(section) {
    match (a, b) {
      (:edge(u), :edge(v)) => one_edge_crosses(line, u, v)
      (:edge(edge), :corner(corner)) | (:corner(corner), :edge(edge)) => {
        prove crossing.meets_line_by(line, corner, edge.from, edge.to)
        outline.corner_is_not_on_edge(section.tree(), edge, corner)
      }
      (:corner(_), :corner(_)) => {}
    }
  }
}

// Two edges that both cross a line from its right to its left meet it at one place, so they
// overlap.
proof fn one_edge_crosses(line: Arrow, u: Arrow, v: Arrow) {
  require leftness(line, u.from) < 0 < leftness(line, u.to),
    leftness(line, v.from) < 0 < leftness(line, v.to)
  require allows(v.from, u), allows(v.to, u), allows(u.from, v), allows(u.to, v)
  claim u == v

  // Each pair of terms says how far apart the two meetings are, and neither can be negative.
  prove leftness(line, v.to) * leftness(u, v.from)
      - leftness(line, v.from) * leftness(u, v.to)
      + leftness(line, u.to) * leftness(v, u.from)
      - leftness(line, u.from) * leftness(v, u.to)
    == 0
  prove leftness(u, v.from) == 0
    and leftness(u, v.to) == 0
    and leftness(v, u.from) == 0
    and leftness(v, u.to) == 0
}
