// The edits and queries of a whole hull. zoom.tests has ranges, and change.tests has changes and
// JSON.

import ./checks { expect_exact, expect_same_answers, expect_same_crossing }
import ./model
import ./samples {
  Cell, Layout, arrow_at, at, each_ragged_ring, fleet, fleet_corners, greatest, hull_of, least,
  square,
}
import ./steps { Step }

data Sensor { site: Text, number: Int }

// Inserting and removing.

test "points inside the hull or along an edge aren't corners" {
  expect hull_of([at(2, 2), at(2, 0), at(0, 1)] + square + [at(4, 3)]).corners() == square
}

test "a hull may be empty, a point or a segment" {
  expect hull_of([]).corners() == []
  expect hull_of([at(1, 1), at(1, 1)]).corners() == [at(1, 1)]
  expect hull_of([at(1, 5), at(1, 9), at(1, 2)]).corners() == [at(1, 2), at(1, 9)]
}

test "a position stays until its last key is removed" {
  var hull = Hull<Text>.new()
  hull.insert("ann", at(1, 1))
  hull.insert("bo", at(1, 1))
  hull.insert("bo", at(1, 1))
  hull.remove("ann")
  hull.remove("ann")
  expect hull.corners() == [at(1, 1)] and hull.keys_at(at(1, 1)) == ["bo"]
  hull.remove("bo")
  expect hull.corners() == [] and hull.keys_at(at(1, 1)) == [] and hull.size() == 0
}

test "a copy is its own hull" {
  var original = hull_of(square)
  var duplicate = copy original
  duplicate.remove(2)
  original.insert(4, at(2, 9))
  expect original.size() == 5
  expect original.corners() == [at(0, 0), at(4, 0), at(4, 4), at(2, 9), at(0, 4)]
  expect duplicate.size() == 3 and duplicate.corners() == [at(0, 0), at(4, 0), at(0, 4)]
  expect duplicate.position_of(4) is none
}

test "a key may be a record" {
  var hull = Hull<Sensor>.new()
  hull.insert(Sensor { site: "roof", number: 2 }, at(3, 4))
  expect hull.position_of(Sensor { site: "roof", number: 2 }) == at(3, 4)
  expect hull.position_of(Sensor { site: "roof", number: 3 }) is none
}

test "after any edits, the hull equals one built from scratch" (layout: Layout, steps: List<Step>) {
  var hull = Hull<Int>.new(), positions = Map<Int, Point>()
  for step in steps {
    before = hull.corners()
    change = step.apply(layout, edit hull, edit positions)
    expect hull.corners() == model.corners(positions.values())
    expect_exact(change, before, hull.corners())
    expect hull.size() == positions.size
    for key in 0..12 { expect hull.position_of(key) == positions.get(key) }
    for _, point in positions {
      expect hull.keys_at(point).sorted()
        == positions.filter((_, place) => place == point).keys().sorted()
    }
  }
}

// Queries.

test "only an outside point has tangents" {
  hull = hull_of(square)
  expect hull.tangents(at(2, -3)) == Tangents { left: at(0, 0), right: at(4, 0) }
  expect hull.tangents(at(9, 9)) == Tangents { left: at(4, 0), right: at(0, 4) }
  expect hull.locate(at(2, 2)) == :inside and hull.tangents(at(2, 2)) is none
  expect hull.locate(at(4, 2)) == :boundary and hull.tangents(at(4, 2)) is none
  expect hull_of([]).locate(at(0, 0)) == :outside and hull_of([]).tangents(at(0, 0)) is none
}

test "a tangent that runs along an edge reaches its far end" {
  expect hull_of(square).tangents(at(9, 0)) == Tangents { left: at(0, 0), right: at(4, 4) }
  segment = hull_of([at(0, 0), at(0, 4)])
  expect segment.tangents(at(0, 9)) == Tangents { left: at(0, 0), right: at(0, 0) }
}

test "locations and tangents match the model's" (layout: Layout, cells: List<Cell>, viewer: Cell) {
  points = cells.map(cell => layout.place(cell))
  hull = hull_of(points)
  point = layout.place(viewer)
  expect hull.locate(point) == model.locate(points, point)
  expect hull.tangents(point) == model.tangents(points, point)
}

test "of two corners that are equally far, the left one is the farthest" {
  hull = hull_of(square)
  expect hull.farthest(at(1, -2)) == at(4, 0)
  expect hull.farthest(at(0, 1)) == at(0, 4) and hull.farthest(at(1, 0)) == at(4, 4)
  expect hull.farthest(at(0, -1)) == at(4, 0) and hull.farthest(at(-1, 0)) == at(0, 0)
  expect hull_of([]).farthest(at(0, 1)) is none
}

test "a direction of no length fails, and says why" {
  var message = ""
  _ = hull_of(square).farthest(at(0, 0)) catch e { message = "{e}" }
  expect message == "a direction or a line can't have a length of zero"
}

test "the farthest point matches the model's" (layout: Layout, cells: List<Cell>, toward: Cell) {
  points = cells.map(cell => layout.place(cell))
  direction = layout.place(toward)
  if direction == at(0, 0) {
    expect hull_of(points).farthest(direction) fails NoDirection {}
  } else {
    expect hull_of(points).farthest(direction) == model.farthest(points, direction)
  }
}

test "a line cuts two edges, at exact fractions" {
  found = try hull_of(square).crossing(at(-1, 1), at(5, 2))
  expect found.entry == :edge(arrow_at(0, 4, 0, 0)) and found.exit == :edge(arrow_at(4, 0, 4, 4))
  expect "{found.entry_point()} to {found.exit_point()}" == "(0, 7/6) to (4, 11/6)"
  expect found.exit_point().1.to_float() == 11.0 / 6.0
}

test "a crossing below zero keeps its sign, in lowest terms and as a float" {
  hull = hull_of([at(-4, -4), at(0, -4), at(0, 0), at(-4, 0)])
  found = try hull.crossing(at(-5, -3), at(1, -2))
  expect "{found.entry_point()} to {found.exit_point()}" == "(-4, -17/6) to (0, -13/6)"
  (x, y) = found.entry_point()
  expect x.to_float() == -4.0 and y.to_float() == -17.0 / 6.0

  // A coordinate equals another of the same value, whether it came from an edge or a corner.
  grazing = try hull.crossing(at(-5, -3), at(-4, -4))
  expect grazing.entry_point() == (x, x)
}

test "a crossing's fraction may be too large for an Int" {
  hull = hull_of([at(least, 0), at(greatest, 0), at(greatest, 1)])
  found = try hull.crossing(at(0, 0), at(0, 1))
  expect found.entry is :edge(_) and "{found.entry_point()}" == "(0, 0)"
  expect found.exit is :edge(_)
  expect "{found.exit_point()}" == "(0, 9223372036854775808/18446744073709551615)"
  expect found.exit_point().1.to_float() == 0.5
}

test "a line may miss, graze a corner or run along an edge" {
  hull = hull_of(square)
  expect hull.crossing(at(5, 0), at(5, 1)) is none
    and hull_of([]).crossing(at(5, 0), at(5, 1)) is none
  grazing = try hull.crossing(at(8, 0), at(7, 1))
  expect grazing.entry == :corner(at(4, 4)) and grazing.exit == :corner(at(4, 4))
  along = try hull.crossing(at(9, 0), at(8, 0))
  expect along.entry == :corner(at(4, 0)) and along.exit == :corner(at(0, 0))
}

test "a crossing matches the model's" (layout: Layout, cells: List<Cell>, a: Cell, b: Cell) {
  points = cells.map(cell => layout.place(cell))
  (from, toward) = (layout.place(a), layout.place(b))
  if from == toward {
    expect hull_of(points).crossing(from, toward) fails NoDirection {}
    return
  }

  expect_same_crossing(hull_of(points), points, from, toward)
}

test "points in line make a segment, which a line may cross or run along" {
  hull = hull_of([at(0, 0), at(2, 1), at(6, 3)])
  expect hull.corners() == [at(0, 0), at(6, 3)]
  expect hull.locate(at(4, 2)) == :boundary and hull.locate(at(8, 4)) == :outside

  across = try hull.crossing(at(3, -5), at(3, 5))
  expect across.entry == :edge(arrow_at(0, 0, 6, 3)) and across.exit == :edge(arrow_at(6, 3, 0, 0))
  expect "{across.entry_point()} to {across.exit_point()}" == "(3, 3/2) to (3, 3/2)"
  along = try hull.crossing(at(10, 5), at(8, 4))
  expect along.entry == :corner(at(6, 3)) and along.exit == :corner(at(0, 0))
}

test "a hull of one point answers every query" {
  only = at(2, 3)
  hull = hull_of([only])
  expect hull.farthest(at(-1, 7)) == only
  expect hull.locate(only) == :boundary and hull.tangents(only) is none
  expect hull.tangents(at(5, 5)) == Tangents { left: only, right: only }

  through = try hull.crossing(at(0, 1), at(1, 2))
  expect through.entry == :corner(only) and through.exit == :corner(only)
  expect hull.crossing(at(0, 0), at(1, 1)) is none
}

test "every query is right on every subset of a 3 by 3 grid" {
  subset = each(0..512)
  grid = List.filled_by(9, n => at(n / 3, n % 3))
  var hull = hull_of(grid), points = List<Point>()
  for key, point in grid {
    if ((subset >> key) & 1) == 1 { points.push(point) } else { hull.remove(key) }
  }

  expect hull.corners() == model.corners(points)
  for n in 0..25 {
    probe = at(n / 5 - 1, n % 5 - 1)
    expect_same_answers(hull, points, probe, at(1, 1))
    expect_same_answers(hull, points, probe, at(0, 2))
  }
}

test "edits and queries are right on a ragged ring of points" {
  var ring = each_ragged_ring(), hull = Hull<Int>.new(), positions = Map<Int, Point>()
  for _ in 0..300 {
    before = hull.corners()
    key = ring.rng.below(150)
    point = ring.point()
    change = if ring.rng.below(4) > 0 {
      positions[key] = point
      hull.insert(key, point)
    } else {
      positions.swap_remove(key)
      hull.remove(key) else Change {}
    }

    corners = model.corners(positions.values())
    expect hull.corners() == corners
    expect_exact(change, before, corners)
    expect_same_answers(hull, corners, ring.point(), ring.point())
  }
}

// Renaming.

test "a renamed corner stays a corner, under its new key alone" {
  var hull = fleet()
  expect hull.rename("e", "z") == Change {}
  expect hull.position_of("z") == at(4, 9) and hull.keys_at(at(4, 9)) == ["z"]
  expect hull.position_of("e") is none and hull.size() == 8 and hull.corners() == fleet_corners
  expect hull.remove("e") is none
  expect hull.remove("z") == Change { exposed: [at(4, 7)], hidden: [at(4, 9)] }
}

test "a rename leaves the other keys at its position" {
  var hull = fleet()
  expect hull.rename("g", "z") == Change {} and hull.keys_at(at(3, 2)).sorted() == ["h", "z"]
  hull.remove("h")
  expect hull.zoom(3, 3).corners() == [at(3, 2)]
  hull.remove("z")
  expect hull.zoom(3, 3).corners() == []
}

test "a rename wins over a key that's in use" {
  var hull = fleet()
  expect hull.rename("e", "f") == Change {}
  expect hull.position_of("f") == at(4, 9) and hull.position_of("e") is none
  expect hull.keys_at(at(4, 7)) == [] and hull.size() == 7 and hull.corners() == fleet_corners
}

test "a rename wins over a key at the same position" {
  var hull = fleet()
  expect hull.rename("g", "h") == Change {}
  expect hull.keys_at(at(3, 2)) == ["h"] and hull.size() == 7
}

test "renaming a key that isn't in use, or a key to itself, does nothing" {
  var hull = fleet()
  for new_key in ["z", "a", "q"] { expect hull.rename("q", new_key) is none }
  expect hull.position_of("z") is none
  expect hull.rename("a", "a") == Change {}
  expect hull.position_of("a") == at(0, 0) and hull.size() == 8
}

test "ranges give the new key, and the old one may be used again" {
  var hull = fleet()
  hull.rename("a", "z")
  hull.insert("a", at(5, 1))
  listed = hull.keys_between(0, 3)
  expect listed[..2] == [("z", at(0, 0)), ("d", at(0, 6))]
  expect listed[2..].sorted() == [("g", at(3, 2)), ("h", at(3, 2))]

  removal = hull.remove_between(0, 0)
  expect removal.keys == [("z", at(0, 0)), ("d", at(0, 6))]
  expect removal.change.exposed.sorted() == [at(3, 2), at(5, 1)]
  expect removal.change.hidden.sorted() == [at(0, 0), at(0, 6)]
  expect hull.position_of("z") is none and hull.position_of("a") == at(5, 1) and hull.size() == 7
}

test "a rename that takes a corner's last key reports that the corner has gone" {
  var hull = fleet()
  expect hull.rename("f", "e") == Change { exposed: [at(4, 7)], hidden: [at(4, 9)] }
  expect hull.position_of("e") == at(4, 7) and hull.keys_at(at(4, 9)) == [] and hull.size() == 7
  expect hull.corners() == [at(0, 0), at(8, 0), at(8, 6), at(4, 7), at(0, 6)]
}

test "a rename that takes one of a corner's two keys leaves the corner" {
  var hull = fleet()
  hull.insert("i", at(4, 9))
  expect hull.rename("f", "e") == Change {} and hull.keys_at(at(4, 9)) == ["i"]
}

// This tries every pair of the six keys and a seventh that isn't in use.
test "every rename in a hull matches the model's" (layout: Layout, cells: [Cell; 6]) {
  points = cells.map(cell => layout.place(cell))
  start = hull_of(points)
  for key in 0..=points.size {
    for new_key in 0..=points.size {
      var hull = copy start, positions = copy start.positions
      report = hull.rename(key, new_key)
      expect (report is none) == (not positions.has(key))
      if positions.swap_remove(key) is some(point) { positions[new_key] = point }
      expect hull.positions == positions
      expect hull.keys_between(least, greatest).sorted()
        == positions.map((name, point) => (name, point)).sorted()
      expect hull.corners() == model.corners(positions.values())
      expect_exact(report else Change {}, start.corners(), hull.corners())
    }
  }
}
