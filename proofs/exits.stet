// Why a line leaves the hull at the place that's found, and why that has these coordinates.

part of crossing

spec fn is_reaching(tree: Tree, line: Arrow, edge: Arrow) -> Bool {
  tree.has_edge(edge) and leftness(line, edge.from) < 0 <= leftness(line, edge.to)
}

// An edge comes from the line's right, and ends on it.
proof fn leaves_at_edge_end(tree: Tree, line: Arrow, edge: Arrow) {
  require tree.is_sound(), tree.has_edge(edge)
  require leftness(line, edge.from) < 0, leftness(line, edge.to) == 0
  claim is_exit(tree, line, :corner(edge.to))

  edge_leaves_corner(tree, edge)
  prove every a: Point {
    every b: Point {
      if tree.has(a) and tree.has(b) { meets_line_by(line, edge.to, a, b) }
    }
  } by {
    if tree.has(a) and tree.has(b) { segment_meets_line_by(line, edge, a, b) }
  }
}

proof fn segment_meets_line_by(line: Arrow, edge: Arrow, a: Point, b: Point) {
  require leftness(line, edge.from) < 0, leftness(line, edge.to) == 0
  require leftness(edge, a) >= 0, leftness(edge, b) >= 0
  claim meets_line_by(line, edge.to, a, b)

  (to_a, to_b) = (arrow(edge.to, a), arrow(edge.to, b))
  prove cross(line, edge) > 0
  prove cross(line, to_a) == leftness(line, a) and cross(line, to_b) == leftness(line, b)
  prove cross(edge, to_a) == leftness(edge, a) and cross(edge, to_b) == leftness(edge, b)
  prove leftness(arrow(a, b), edge.to) == cross(to_a, to_b)
  crosses_are_related(line, edge, to_a, to_b)
  if leftness(line, a) == 0 and chain_along(line).precedes(edge.to, a) {
    if chain_along(edge) == chain_along(line) {
      turn_is_transitive(chain_along(line), line, edge, to_a)
    } else {
      turn_is_transitive(chain_along(line), to_a, arrow(edge.to, edge.from), line)
    }
  }
}

// The mean of an edge's ends, each weighted by the other's distance from a line, is on that line.
proof fn mean_is_on_both(
  line: Arrow,
  edge: Arrow,
  from_weight: Int,
  to_weight: Int,
  place: (Fraction, Fraction),
) {
  spec total = from_weight + to_weight
  spec x = from_weight * edge.from.x + to_weight * edge.to.x
  spec y = from_weight * edge.from.y + to_weight * edge.to.y

  require is_cut(:edge(edge), line)
  require from_weight == leftness(line, edge.to).abs(), to_weight == leftness(line, edge.from).abs()
  require place.0.is_ratio(x, total), place.1.is_ratio(y, total)

  claim is_on(place, line) and is_on(place, edge)

  ratio_is_on(place, line, x, y, total)

  // Any mean of the edge's ends is on the edge's own line.
  ratio_is_on(place, edge, x, y, total)
}

// The leftness of (x / total, y / total), multiplied by `total`.
spec fn scaled_leftness(line: Arrow, x: Int, y: Int, total: Int) -> Int {
  (line.to.x - line.from.x) * (y - line.from.y * total)
    - (line.to.y - line.from.y) * (x - line.from.x * total)
}

proof fn ratio_is_on(place: (Fraction, Fraction), line: Arrow, x: Int, y: Int, total: Int) {
  require total > 0, place.0.is_ratio(x, total), place.1.is_ratio(y, total)
  require scaled_leftness(line, x, y, total) == 0
  claim is_on(place, line)

  (x_top, x_bottom) = (place.0.numerator.value(), place.0.denominator.value())
  (y_top, y_bottom) = (place.1.numerator.value(), place.1.denominator.value())
  across = (x_top - line.from.x * x_bottom) * y_bottom
  up = (y_top - line.from.y * y_bottom) * x_bottom
  prove ((line.to.x - line.from.x) * up - (line.to.y - line.from.y) * across) * total
    == scaled_leftness(line, x, y, total) * x_bottom * y_bottom
}
