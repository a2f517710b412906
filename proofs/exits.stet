// Why a line that reaches a corner in either of these two ways leaves the hull there.

part of crossing

spec fn is_reaching(tree: Tree, line: Arrow, edge: Arrow) -> Bool {
  tree.has_edge(edge) and leftness(line, edge.from) < 0 <= leftness(line, edge.to)
}

proof fn rightmost_is_least_left(tree: Tree, line: Arrow, corner: Point) {
  require every point: Point {
    if tree.has(point) { is_as_far_right(corner, point, line) }
  }

  claim if leftness(line, corner) > 0 { is_all_left(tree, line) }
}

// The line has no point on its right, and `corner` is the farthest along it.
proof fn leaves_at_rightmost(tree: Tree, line: Arrow, corner: Point) {
  require tree.is_corner(corner), leftness(line, corner) == 0
  require every point: Point {
    if tree.has(point) { is_as_far_right(corner, point, line) }
  }

  claim is_exit(tree, line, :corner(corner))

  prove every point: Point {
    if tree.has(point) { cross(line, join(corner, point)) == leftness(line, point) }
  }
}

// An edge comes from the line's right, and ends on it.
proof fn leaves_at_edge_end(tree: Tree, line: Arrow, edge: Arrow) {
  require tree.is_sound(), tree.has_edge(edge)
  require leftness(line, edge.from) < 0, leftness(line, edge.to) == 0
  claim is_exit(tree, line, :corner(edge.to))

  edge_leaves_corner(tree, edge)
  prove every a: Point {
    every b: Point {
      if tree.has(a) and tree.has(b) { meets_line_by(line, edge.to, a, b) }
    }
  } by {
    if tree.has(a) and tree.has(b) { segment_meets_line_by(line, edge, a, b) }
  }
}

proof fn segment_meets_line_by(line: Arrow, edge: Arrow, a: Point, b: Point) {
  require leftness(line, edge.from) < 0, leftness(line, edge.to) == 0
  require leftness(edge, a) >= 0, leftness(edge, b) >= 0
  claim meets_line_by(line, edge.to, a, b)

  (to_a, to_b) = (join(edge.to, a), join(edge.to, b))
  prove cross(line, edge) > 0
  prove cross(line, to_a) == leftness(line, a) and cross(line, to_b) == leftness(line, b)
  prove cross(edge, to_a) == leftness(edge, a) and cross(edge, to_b) == leftness(edge, b)
  prove leftness(join(a, b), edge.to) == cross(to_a, to_b)
  crosses_are_related(line, edge, to_a, to_b)
  if leftness(line, a) == 0 and chain_along(line).precedes(edge.to, a) {
    if chain_along(edge) == chain_along(line) {
      in_order(chain_along(line), line, edge, to_a)
    } else {
      in_order(chain_along(line), to_a, join(edge.to, edge.from), line)
    }
  }
}
