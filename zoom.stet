// Answers questions about the hull of just the points in a range of x.

part of hull

// The hull of some of a Hull's points. It borrows that Hull, so it can't be used after an edit.
// Each call answers as the Hull's call of the same name would, if it had only these points.
pub type Zoom { section: Section? }
  claim if @section is some(section) { section.tree().is_sound() and section.tree().is_layered() }

// The hull of the points whose x is from `low` to `high`, both included. Nothing is copied, so this
// is cheap enough to call for each question.
pub fn Hull.zoom(self, low: Int, high: Int) -> Zoom {
  claim every point: Point {
    result.has(point) == (low <= point.x <= high and not @keys_at(point).is_empty())
  }

  claim every key: K {
    if @position_of(key) is some(point) { result.has(point) == (low <= point.x <= high) }
  }

  claim never panics except ["deep recursion"]
  claim terminates

  Zoom { section: if @places.tree is some(tree) { section_of(tree, low, high) } else { none } }
}

// The Hull's own queries go through this, so that they can't differ from a range's. Each query
// below gives a whole tree its own view, which is the faster one.
fn Hull.whole(self) -> Zoom {
  Zoom { section: if @places.tree is some(tree) { :whole(tree) } else { none } }
}

pub fn Zoom.corners(self) -> List<Point> {
  claim every corner in result { @has(corner) }
  claim is_outline(result, self)
  claim every point: Point { result.has(point) == is_zoom_corner(self, point) }

  claim never panics except ["deep recursion"]
  claim terminates

  match @section {
    none => []
    some(:whole(tree)) => outline.corners(tree.view())
    some(section) => outline.corners(section.view())
  }
}

pub fn Zoom.locate(self, point: Point) -> Location {
  claim if @corners() returns ring { is_location(result, point, ring) }

  claim never panics except ["deep recursion"]
  claim terminates

  match @section {
    none => :outside
    some(:whole(tree)) => outline.locate(tree.view(), point)
    some(section) => outline.locate(section.view(), point)
  }
}

pub fn Zoom.tangents(self, point: Point) -> Tangents? {
  claim if @corners() returns ring { are_corners_in_sight(result, point, ring) }
  claim if result is some(seen) { has_none_beyond(self, seen, point) }

  claim never panics except ["deep recursion"]
  claim terminates

  match try @section {
    :whole(tree) => outline.tangents(tree.view(), point)
    section => outline.tangents(section.view(), point)
  }
}

pub fn Zoom.farthest(self, direction: Point) -> Point? fails NoDirection {
  claim fails == (direction == Point { x: 0, y: 0 })
  claim if succeeds and result is some(corner) and @corners() returns ring { ring.has(corner) }
  claim if succeeds { has_none_farther(self, result, direction) } by {
    if result is some(corner) { rightmost_is_farthest(corner, direction) }
  }

  claim never panics except ["deep recursion"]
  claim terminates

  if direction.x == 0 and direction.y == 0 { fail NoDirection {} }

  // This is the direction turned a quarter left, without negating a number that may be the least
  // Int.
  heading = Arrow { from: Point { x: direction.y, y: 0 }, to: Point { x: 0, y: direction.x } }
  match try @section {
    :whole(tree) => outline.rightmost(tree.view(), heading)
    section => outline.rightmost(section.view(), heading)
  }
}

pub fn Zoom.crossing(self, from: Point, toward: Point) -> Crossing? fails NoDirection {
  spec line = Arrow { from, to: toward }
  claim fails == (from == toward)
  claim if succeeds and result is some(found) { found.given_line() == line }
  claim if succeeds and result is some(found) and @corners() returns ring {
    is_crossing(found, line, ring)
  } by {
    // The lemma spares importers a long search.
    if succeeds and result is some(found) {
      exit_is_on_ring(self, line, found.exit)
      exit_is_on_ring(self, arrow(toward, from), found.entry)
    }
  }

  claim if succeeds and result is none { is_on_one_side(self, line) }

  claim never panics except ["deep recursion"]
  claim terminates

  if from == toward { fail NoDirection {} }
  (entry, exit) = match try @section {
    :whole(tree) => try crossing.find(tree.view(), Arrow { from, to: toward })
    section => try crossing.find(section.view(), Arrow { from, to: toward })
  }

  Crossing { line: Arrow { from, to: toward }, entry, exit }
}
