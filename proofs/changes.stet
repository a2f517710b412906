// Why a new point hides just the corners between its tangents, or none if it has no tangents.

part of outline

spec fn edge_leaving(tree: Tree, corner: Point) -> Arrow {
  if tree.has_corner(:lower, corner) and not tree.has_none_after(:lower, corner) {
    tree.edge_after(:lower, corner)
  } else if not tree.has_none_after(:upper, corner) {
    tree.edge_after(:upper, corner)
  } else {
    arrow(corner, corner)
  }
}

proof fn has_edge_leaving(tree: Tree, corner: Point) {
  require tree.is_sound(), tree.is_corner(corner)
  claim tree.has_edge(edge_leaving(tree, corner)) and edge_leaving(tree, corner).from == corner

  if tree.has_none_after(:lower, corner) or tree.has_none_after(:upper, corner) {
    extreme_is_corner(tree, corner)
  }

  if tree.has_corner(:lower, corner) { has_edge_out_of(tree, :lower, corner) }
  if tree.has_corner(:upper, corner) { has_edge_out_of(tree, :upper, corner) }
}

// Which points are corners doesn't depend on a tree's shape.
pub proof fn corner_is_shared(tree: Tree, other: Tree, corner: Point) {
  require tree.is_sound(),
    other.is_sound(),
    every point: Point { tree.has(point) == other.has(point) }
  claim if tree.is_corner(corner) { other.is_corner(corner) }

  if tree.is_corner(corner) {
    has_edge_leaving(tree, corner)
    edge_leaves_corner(other, edge_leaving(tree, corner))
  }
}

pub proof fn corner_is_not_on_edge(tree: Tree, edge: Arrow, corner: Point) {
  require tree.is_sound(), tree.has_edge(edge), tree.is_corner(corner), edge.from != edge.to
  claim edge.has_end(corner) or leftness(edge, corner) > 0

  edge_leaves_corner(tree, edge)
  corners_are_points(tree)
  diagonal = arrow(start_of(tree.view(), :lower), end_of(tree.view(), :lower))
  arc_is_outside_chord(tree, diagonal, edge.from, corner, edge.to)
}

// A new point makes no other point a corner.
proof fn corner_was_corner(grown: Tree, tree: Tree, point: Point, corner: Point) {
  require tree.is_sound(), is_grown(grown, tree, point), grown.is_corner(corner), corner != point
  claim tree.is_corner(corner)

  has_edge_leaving(grown, corner)
  edge = edge_leaving(grown, corner)
  if edge.to == corner {
    extreme_is_corner(tree, corner)
  } else {
    end_is_corner(tree, chain_along(edge), edge, corner)
  }
}

// A corner stays if the new point allows the edge that leaves it.
proof fn corner_stays(grown: Tree, tree: Tree, point: Point, corner: Point) {
  require tree.is_sound(), is_grown(grown, tree, point), tree.is_corner(corner)
  require allows(point, edge_leaving(tree, corner))
  claim grown.is_corner(corner)

  has_edge_leaving(tree, corner)
  edge_leaves_corner(grown, edge_leaving(tree, corner))
}

proof fn covered_point_changes_nothing(grown: Tree, tree: Tree, point: Point, corner: Point) {
  require tree.is_sound(), is_grown(grown, tree, point), not tree.has(point), tree.covers(point)
  claim grown.is_corner(corner) == tree.is_corner(corner)

  if tree.is_corner(corner) {
    has_edge_leaving(tree, corner)
    corner_stays(grown, tree, point, corner)
  } else if corner == point {
    (least, greatest) = (start_of(tree.view(), :lower), end_of(tree.view(), :lower))
    point_past_end_is_outside(tree, least, greatest, point)
    covered_point_is_passed(grown, tree, :lower, least, point, greatest)
    covered_point_is_passed(grown, tree, :upper, greatest, point, least)
  } else if grown.is_corner(corner) {
    corner_was_corner(grown, tree, point, corner)
  }
}

proof fn covered_point_is_passed(
  grown: Tree,
  tree: Tree,
  chain: Chain,
  start: Point,
  point: Point,
  end: Point,
) {
  require tree.is_sound(), is_grown(grown, tree, point), not tree.has(point), tree.covers(point)
  require tree.has(start), tree.has(end), chain.precedes(start, point), chain.precedes(point, end)
  claim not grown.has_corner(chain, point)

  has_edge_after(tree, chain, start, point, end)
  if grown.has_corner(chain, point) {
    corner_is_not_passed(grown, chain, tree.edge_after(chain, point), point)
  }
}

proof fn outside_point_cuts_off(
  grown: Tree,
  tree: Tree,
  point: Point,
  seen: Tangents,
  corner: Point,
) {
  spec chord = arrow(seen.left, seen.right)

  require tree.is_sound(), is_grown(grown, tree, point), not tree.has(point)
  require are_tangents(tree, point, seen)

  claim grown.is_corner(corner)
    == (corner == point or (tree.is_corner(corner) and not is_cut_off(corner, chord)))

  corners_are_points(tree)
  edge_leaves_corner(grown, arrow(seen.left, point))
  edge_leaves_corner(grown, arrow(point, seen.right))
  if corner != point and not chord.has_end(corner) {
    if grown.is_corner(corner) {
      corner_was_corner(grown, tree, point, corner)

      // In the new hull, the corner comes after the point's neighbors.
      diagonal = arrow(start_of(grown.view(), :lower), end_of(grown.view(), :lower))
      arc_is_outside_chord(grown, diagonal, seen.left, corner, point)
      arc_is_outside_chord(grown, diagonal, point, corner, seen.right)
      arc_is_outside_chord(grown, diagonal, seen.left, corner, seen.right)
    } else if tree.is_corner(corner) and leftness(chord, corner) > 0 {
      has_edge_leaving(tree, corner)
      edge_is_out_of_sight(edge_leaving(tree, corner), seen.left, point, seen.right)
      corner_stays(grown, tree, point, corner)
    }
  }
}

// A viewer is on the inner side of an edge that starts behind the chord between its tangents.
proof fn edge_is_out_of_sight(edge: Arrow, left: Point, viewer: Point, right: Point) {
  spec corner = edge.from

  require leftness(arrow(left, right), corner) > 0, allows(left, edge), allows(right, edge)
  require allows(corner, arrow(left, viewer)), allows(right, arrow(left, viewer))
  require allows(corner, arrow(viewer, right)), allows(left, arrow(viewer, right))

  claim leftness(edge, viewer) > 0

  (to_left, to_viewer, to_right) =
    (arrow(corner, left), arrow(corner, viewer), arrow(corner, right))
  prove cross(to_left, to_right) > 0
  prove cross(to_left, to_viewer) > 0 by {
    parallels_turn_alike(arrow(left, viewer), arrow(left, corner), arrow(left, right))
  }

  prove cross(to_viewer, to_right) > 0 by {
    parallels_turn_alike(arrow(viewer, right), to_right, arrow(right, left))
  }

  prove cross(edge, to_left) > 0 or cross(edge, to_right) > 0 by {
    parallels_turn_alike(edge, to_left, arrow(right, corner))
  }

  crosses_are_related(edge, to_viewer, to_left, to_right)

  // The lemma spares importers a long search.
  mean_is_positive(
    cross(edge, to_viewer),
    cross(to_left, to_right),
    cross(edge, to_left),
    cross(to_viewer, to_right),
    cross(edge, to_right),
    cross(to_left, to_viewer),
  )
}

proof fn mean_is_positive(mean: Int, scale: Int, a: Int, a_weight: Int, b: Int, b_weight: Int) {
  require mean * scale == a * a_weight + b * b_weight
  require scale > 0, a_weight > 0, b_weight > 0, a >= 0, b >= 0, a > 0 or b > 0
  claim mean > 0
}

proof fn parallels_turn_alike(u: Arrow, w: Arrow, v: Arrow) {
  spec chain = chain_along(u)

  claim if u.from != u.to
      and chain.precedes(w.from, w.to)
      and cross(u, w) == 0
      and cross(u, v) >= 0 {
    cross(w, v) >= 0
  }

  if u.from != u.to and chain.precedes(w.from, w.to) {
    if chain.precedes(v.from, v.to) { turn_is_transitive(chain, w, u, v) }
    if chain.precedes(v.to, v.from) { turn_is_transitive(chain, arrow(v.to, v.from), u, w) }
  }
}
