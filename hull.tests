import json { Json }
import ./model
import ./samples {
  Cell, Layout, arrow, at, each_ragged_ring, fleet, fleet_corners, greatest, hull_of, least,
  lettered, lettered_corners, middle_corners, square,
}
import ./steps { End, Step }

test "points inside the hull or along an edge aren't corners" {
  expect hull_of([at(2, 2), at(2, 0), at(0, 1)] + square + [at(4, 3)]).corners() == square
}

test "a hull may be empty, a point or a segment" {
  expect hull_of([]).corners() == []
  expect hull_of([at(1, 1), at(1, 1)]).corners() == [at(1, 1)]
  expect hull_of([at(1, 5), at(1, 9), at(1, 2)]).corners() == [at(1, 2), at(1, 9)]
}

test "a position stays until its last key is removed" {
  var hull = Hull<Text>.new()
  hull.insert("ann", at(1, 1))
  hull.insert("bo", at(1, 1))
  hull.insert("bo", at(1, 1))
  hull.remove("ann")
  hull.remove("ann")
  expect hull.corners() == [at(1, 1)] and hull.keys_at(at(1, 1)) == ["bo"]
  hull.remove("bo")
  expect hull.corners() == [] and hull.keys_at(at(1, 1)) == [] and hull.size() == 0
}

test "a copy is its own hull" {
  var original = hull_of(square)
  var duplicate = copy original
  duplicate.remove(2)
  original.insert(4, at(2, 9))
  expect original.size() == 5
  expect original.corners() == [at(0, 0), at(4, 0), at(4, 4), at(2, 9), at(0, 4)]
  expect duplicate.size() == 3 and duplicate.corners() == [at(0, 0), at(4, 0), at(0, 4)]
  expect duplicate.position_of(4) is none
}

data Sensor { site: Text, number: Int }

test "a key may be a record" {
  var hull = Hull<Sensor>.new()
  hull.insert(Sensor { site: "roof", number: 2 }, at(3, 4))
  expect hull.position_of(Sensor { site: "roof", number: 2 }) == at(3, 4)
  expect hull.position_of(Sensor { site: "roof", number: 3 }) is none
}

// The change has to list just the corners that differ, and turn the one hull into the other.
fn expect_exact(change: Change, before: List<Point>, after: List<Point>) {
  expect change.exposed.sorted() == after.filter(corner => not before.has(corner)).sorted()
  expect change.hidden.sorted() == before.filter(corner => not after.has(corner)).sorted()
  var patched = copy before
  change.apply(edit patched)
  expect patched == after
}

test "after any edits, the hull equals one built from scratch" (layout: Layout, steps: List<Step>) {
  var hull = Hull<Int>.new(), positions = Map<Int, Point>()
  for step in steps {
    before = hull.corners()
    change = step.apply(layout, edit hull, edit positions)
    expect hull.corners() == model.corners(positions.values())
    expect_exact(change, before, hull.corners())
    expect hull.size() == positions.size
    for key in 0..12 { expect hull.position_of(key) == positions.get(key) }
    for _, point in positions {
      expect hull.keys_at(point).sorted()
        == positions.filter((_, place) => place == point).keys().sorted()
    }
  }
}

test "only an outside point has tangents" {
  hull = hull_of(square)
  expect hull.tangents(at(2, -3)) == Tangents { left: at(0, 0), right: at(4, 0) }
  expect hull.tangents(at(9, 9)) == Tangents { left: at(4, 0), right: at(0, 4) }
  expect hull.locate(at(2, 2)) == :inside and hull.tangents(at(2, 2)) is none
  expect hull.locate(at(4, 2)) == :boundary and hull.tangents(at(4, 2)) is none
  expect hull_of([]).locate(at(0, 0)) == :outside and hull_of([]).tangents(at(0, 0)) is none
}

test "a tangent that runs along an edge reaches its far end" {
  expect hull_of(square).tangents(at(9, 0)) == Tangents { left: at(0, 0), right: at(4, 4) }
  segment = hull_of([at(0, 0), at(0, 4)])
  expect segment.tangents(at(0, 9)) == Tangents { left: at(0, 0), right: at(0, 0) }
}

test "locations and tangents match the model's" (layout: Layout, cells: List<Cell>, viewer: Cell) {
  points = cells.map(cell => layout.place(cell))
  hull = hull_of(points)
  point = layout.place(viewer)
  expect hull.locate(point) == model.locate(points, point)
  expect hull.tangents(point) == model.tangents(points, point)
}

test "a removal exposes the corners that the insert hid" {
  var hull = hull_of(square)
  expect hull.insert(9, at(9, -1)) == Change { exposed: [at(9, -1)], hidden: [at(4, 0)] }
  expect hull.remove(9) == Change { exposed: [at(4, 0)], hidden: [at(9, -1)] }
  expect hull.remove(9) is none
}

test "an edit that leaves the corners alone reports an empty change" {
  var hull = hull_of(square)
  expect hull.insert(9, each(at(1, 1), at(2, 0), at(4, 4))).is_empty()
  expect hull.remove(9) == Change {}
}

test "a move reports only its net effect" {
  var hull = hull_of(square + [at(-9, 9)])
  expect hull.insert(4, at(9, -9)).hidden.sorted() == [at(-9, 9), at(4, 0)]
  expect hull.insert(4, at(9, -8)) == Change { exposed: [at(9, -8)], hidden: [at(9, -9)] }
}

test "two changes may cancel" {
  var hull = hull_of(square)
  first = hull.insert(4, at(9, -1))
  second = hull.insert(4, at(2, 2))
  expect first == Change { exposed: [at(9, -1)], hidden: [at(4, 0)] }
  expect second == Change { exposed: [at(4, 0)], hidden: [at(9, -1)] }
  expect json.encode(first.followed_by(second)) == `{"exposed":[],"hidden":[]}`
}

test "several edits' changes add up to one" (layout: Layout, cells: List<Cell>, steps: List<Step>) {
  var hull = hull_of(cells.map(cell => layout.place(cell))), total = Change {}
  var positions = copy hull.positions
  before = hull.corners()
  for step in steps {
    total = total.followed_by(step.apply(layout, edit hull, edit positions))
  }

  expect_exact(total, before, hull.corners())
}

test "of two corners that are equally far, the left one is the farthest" {
  hull = hull_of(square)
  expect hull.farthest(at(1, -2)) == at(4, 0)
  expect hull.farthest(at(0, 1)) == at(0, 4) and hull.farthest(at(1, 0)) == at(4, 4)
  expect hull.farthest(at(0, -1)) == at(4, 0) and hull.farthest(at(-1, 0)) == at(0, 0)
  expect hull_of([]).farthest(at(0, 1)) is none
}

test "a direction of no length fails, and says why" {
  var message = ""
  _ = hull_of(square).farthest(at(0, 0)) catch e { message = "{e}" }
  expect message == "a direction or a line can't have a length of zero"
}

test "the farthest point matches the model's" (layout: Layout, cells: List<Cell>, toward: Cell) {
  points = cells.map(cell => layout.place(cell))
  direction = layout.place(toward)
  if direction == at(0, 0) {
    expect hull_of(points).farthest(direction) fails NoDirection {}
  } else {
    expect hull_of(points).farthest(direction) == model.farthest(points, direction)
  }
}

test "a line cuts two edges, at exact fractions" {
  found = try hull_of(square).crossing(at(-1, 1), at(5, 2))
  expect found.entry == :edge(arrow(0, 4, 0, 0)) and found.exit == :edge(arrow(4, 0, 4, 4))
  expect "{found.entry_point()} to {found.exit_point()}" == "(0, 7/6) to (4, 11/6)"
  expect found.exit_point().1.to_float() == 11.0 / 6.0
}

test "a crossing below zero keeps its sign, in lowest terms and as a float" {
  hull = hull_of([at(-4, -4), at(0, -4), at(0, 0), at(-4, 0)])
  found = try hull.crossing(at(-5, -3), at(1, -2))
  expect "{found.entry_point()} to {found.exit_point()}" == "(-4, -17/6) to (0, -13/6)"
  (x, y) = found.entry_point()
  expect x.to_float() == -4.0 and y.to_float() == -17.0 / 6.0

  // A coordinate equals another of the same value, whether it came from an edge or a corner.
  grazing = try hull.crossing(at(-5, -3), at(-4, -4))
  expect grazing.entry_point() == (x, x)
}

test "a crossing's fraction may be too large for an Int" {
  hull = hull_of([at(least, 0), at(greatest, 0), at(greatest, 1)])
  found = try hull.crossing(at(0, 0), at(0, 1))
  expect found.entry is :edge(_) and "{found.entry_point()}" == "(0, 0)"
  expect found.exit is :edge(_)
  expect "{found.exit_point()}" == "(0, 9223372036854775808/18446744073709551615)"
  expect found.exit_point().1.to_float() == 0.5
}

test "a line may miss, graze a corner or run along an edge" {
  hull = hull_of(square)
  expect hull.crossing(at(5, 0), at(5, 1)) is none
    and hull_of([]).crossing(at(5, 0), at(5, 1)) is none
  grazing = try hull.crossing(at(8, 0), at(7, 1))
  expect grazing.entry == :corner(at(4, 4)) and grazing.exit == :corner(at(4, 4))
  along = try hull.crossing(at(9, 0), at(8, 0))
  expect along.entry == :corner(at(4, 0)) and along.exit == :corner(at(0, 0))
}

test "a crossing matches the model's" (layout: Layout, cells: List<Cell>, a: Cell, b: Cell) {
  points = cells.map(cell => layout.place(cell))
  (from, toward) = (layout.place(a), layout.place(b))
  if from == toward {
    expect hull_of(points).crossing(from, toward) fails NoDirection {}
    return
  }

  expect_same_crossing(hull_of(points), points, from, toward)
}

test "points in line make a segment, which a line may cross or run along" {
  hull = hull_of([at(0, 0), at(2, 1), at(6, 3)])
  expect hull.corners() == [at(0, 0), at(6, 3)]
  expect hull.locate(at(4, 2)) == :boundary and hull.locate(at(8, 4)) == :outside

  across = try hull.crossing(at(3, -5), at(3, 5))
  expect across.entry == :edge(arrow(0, 0, 6, 3)) and across.exit == :edge(arrow(6, 3, 0, 0))
  expect "{across.entry_point()} to {across.exit_point()}" == "(3, 3/2) to (3, 3/2)"
  along = try hull.crossing(at(10, 5), at(8, 4))
  expect along.entry == :corner(at(6, 3)) and along.exit == :corner(at(0, 0))
}

test "a hull of one point answers every query" {
  only = at(2, 3)
  hull = hull_of([only])
  expect hull.farthest(at(-1, 7)) == only
  expect hull.locate(only) == :boundary and hull.tangents(only) is none
  expect hull.tangents(at(5, 5)) == Tangents { left: only, right: only }

  through = try hull.crossing(at(0, 1), at(1, 2))
  expect through.entry == :corner(only) and through.exit == :corner(only)
  expect hull.crossing(at(0, 0), at(1, 1)) is none
}

fn expect_same_crossing(hull: Hull<Int>, points: [Point], from: Point, toward: Point) {
  found = hull.crossing(from, toward)
  expect found.map(it => (it.entry, it.exit)) == model.crossing(points, from, toward)
  if found is some(cut) {
    expect_at(cut.entry_point(), cut.entry, from, toward)
    expect_at(cut.exit_point(), cut.exit, from, toward)
  }
}

fn expect_at(place: (Fraction, Fraction), contact: Contact, from: Point, toward: Point) {
  match contact {
    :corner(point) => expect "{place}" == "{point}"
    :edge(edge) =>
      expect model.is_on_line(place, from, toward) and model.is_on_line(place, edge.from, edge.to)
  }

  for coordinate in [place.0, place.1] {
    expect model.is_in_lowest_terms(coordinate)
    expect model.is_nearest(coordinate.to_float(), coordinate)
  }
}

test "every query is right on every subset of a 3 by 3 grid" {
  subset = each(0..512)
  grid = List.filled_by(9, n => at(n / 3, n % 3))
  var hull = hull_of(grid), points = List<Point>()
  for key, point in grid {
    if ((subset >> key) & 1) == 1 { points.push(point) } else { hull.remove(key) }
  }

  expect hull.corners() == model.corners(points)
  for n in 0..25 {
    probe = at(n / 5 - 1, n % 5 - 1)
    expect_same_answers(hull, points, probe, at(1, 1))
    expect_same_answers(hull, points, probe, at(0, 2))
  }
}

test "edits and queries are right on a ragged ring of points" {
  var ring = each_ragged_ring(), hull = Hull<Int>.new(), positions = Map<Int, Point>()
  for _ in 0..300 {
    before = hull.corners()
    key = ring.rng.below(150)
    point = ring.point()
    change = if ring.rng.below(4) > 0 {
      positions[key] = point
      hull.insert(key, point)
    } else {
      positions.swap_remove(key)
      hull.remove(key) else Change {}
    }

    corners = model.corners(positions.values())
    expect hull.corners() == corners
    expect_exact(change, before, corners)
    expect_same_answers(hull, corners, ring.point(), ring.point())
  }
}

fn expect_same_answers(hull: Hull<Int>, points: [Point], probe: Point, other: Point) {
  expect hull.locate(probe) == model.locate(points, probe)
  expect hull.tangents(probe) == model.tangents(points, probe)
  if probe != at(0, 0) { expect hull.farthest(probe) == model.farthest(points, probe) }
  if probe != other { expect_same_crossing(hull, points, probe, other) }
}

// Ranges of x.

test "a range has corners of its own" {
  hull = lettered()
  expect hull.zoom(2, 6).corners() == middle_corners and hull.zoom(1, 7).corners() == middle_corners
  expect hull.zoom(3, 4).corners() == [at(3, 2), at(4, 1), at(4, 4)]
  expect hull.zoom(2, 2).corners() == [at(2, 3), at(2, 5)]
  expect hull.zoom(6, 7).corners() == [at(6, 3)]
  expect hull.corners() == lettered_corners
}

test "a range's farthest points, locations and tangents ignore the points outside it" {
  hull = lettered()
  middle = hull.zoom(2, 6)
  expect middle.farthest(at(0, 1)) == at(5, 7) and middle.farthest(at(-1, 0)) == at(2, 3)
  expect middle.farthest(at(-1, -1)) == at(4, 1)
  expect middle.locate(at(4, 4)) == :inside and middle.tangents(at(4, 4)) is none
  expect middle.locate(at(3, 2)) == :boundary and middle.locate(at(7, 3)) == :outside
  expect middle.tangents(each(at(7, 3), at(8, 5))) == Tangents { left: at(4, 1), right: at(5, 7) }
}

test "a line crosses a range's own edges" {
  hull = lettered()
  level = try hull.zoom(2, 6).crossing(at(0, 6), at(1, 6))
  expect level.entry == :edge(arrow(5, 7, 2, 5)) and level.exit == :edge(arrow(6, 3, 5, 7))
  expect "{level.entry_point()} to {level.exit_point()}" == "(7/2, 6) to (21/4, 6)"
  upright = try hull.zoom(2, 6).crossing(at(2, 0), at(2, 1))
  expect upright.entry == :corner(at(2, 3)) and upright.exit == :corner(at(2, 5))
  expect hull.zoom(2, 6).crossing(at(0, 8), at(1, 8)) is none
}

test "a range with no points answers as an empty hull does" {
  hull = lettered()
  (low, high) = each((7, 7), (6, 2))
  empty = hull.zoom(low, high)
  expect empty.corners() == [] and empty.farthest(at(0, 1)) is none
  expect empty.crossing(at(0, 3), at(1, 3)) is none and empty.tangents(at(7, 3)) is none
  expect empty.locate(at(7, 3)) == :outside and hull.keys_between(low, high) == []
  expect empty.farthest(at(0, 0)) fails NoDirection {}
  expect empty.crossing(at(1, 1), at(1, 1)) fails NoDirection {}
}

test "a range lists its keys in order of x and then y" {
  listed = lettered().keys_between(4, 6)
  expect listed[..3] == [("d", at(4, 1)), ("e", at(4, 4)), ("f", at(5, 7))]
  expect listed[3..].sorted() == [("g", at(6, 3)), ("h", at(6, 3))]
}

test "a range follows the edits" {
  var hull = lettered()
  hull.remove("g")
  expect hull.zoom(2, 6).corners() == middle_corners
  expect hull.insert("h", at(7, 3)).is_empty()
  expect hull.zoom(2, 6).corners() == [at(2, 3), at(4, 1), at(5, 7), at(2, 5)]
}

test "removing a range with no points does nothing" {
  var hull = lettered()
  (low, high) = each((7, 7), (6, 2))
  expect hull.remove_between(low, high) == Removal { keys: [], change: Change {} }
  expect hull.size() == 11
}

test "expiring a range reports no point that was a corner only partway through" {
  var hull = lettered(), drawn = hull.corners()
  expiry = hull.remove_between(least, 3)
  expect expiry.keys == [("a", at(0, 0)), ("b", at(2, 3)), ("c", at(2, 5)), ("k", at(3, 2))]
  expect expiry.change.exposed.sorted() == [at(4, 1), at(4, 4), at(5, 7)]
  expect expiry.change.hidden.sorted() == [at(0, 0), at(2, 5)]
  expiry.change.apply(edit drawn)
  expect drawn == [at(4, 1), at(10, 0), at(8, 12), at(5, 7), at(4, 4)] and drawn == hull.corners()
  expect hull.size() == 7 and hull.position_of("b") is none

  inner = hull.remove_between(6, 6)
  expect inner.keys.sorted() == [("g", at(6, 3)), ("h", at(6, 3))] and inner.change.is_empty()
}

test "the middle may be removed, and then everything, and a key used again" {
  var hull = lettered()
  middle = hull.remove_between(6, 8)
  expect middle.keys[..2].sorted() == [("g", at(6, 3)), ("h", at(6, 3))]
  expect middle.keys[2..] == [("i", at(8, 12))]
  expect middle.change == Change { exposed: [at(5, 7)], hidden: [at(8, 12)] }

  rest = hull.remove_between(least, greatest)
  expect rest.keys.map(((key, _)) => key) == ["a", "b", "c", "k", "d", "e", "f", "j"]
  expect rest.change.exposed == []
  expect rest.change.hidden.sorted() == [at(0, 0), at(2, 5), at(5, 7), at(10, 0)]
  expect hull.insert("i", at(1, 1)) == Change { exposed: [at(1, 1)] } and hull.size() == 1
}

test "a range may reach the ends of Int's range" {
  var hull = Hull<Text>.new()
  hull.insert("p", at(least, least))
  hull.insert("q", at(least, greatest))
  hull.insert("r", at(0, 0))
  hull.insert("s", at(greatest, greatest))
  hull.insert("t", at(greatest, least))
  expect hull.zoom(least + 1, greatest).corners()
    == [at(0, 0), at(greatest, least), at(greatest, greatest)]

  removal = hull.remove_between(greatest, greatest)
  expect removal.keys == [("t", at(greatest, least)), ("s", at(greatest, greatest))]
  expect removal.change.exposed == [at(0, 0)]
  expect removal.change.hidden.sorted() == [at(greatest, least), at(greatest, greatest)]
  expect hull.corners() == [at(least, least), at(0, 0), at(least, greatest)]
}

test "ranges are removed exactly from a ragged ring of points" {
  var ring = each_ragged_ring()
  var points = List.filled_by(200, _ => ring.point()), hull = hull_of(points)
  while points.min() is some(first) {
    before = hull.corners()
    low = if ring.rng.below(2) == 0 { first.x } else { points[ring.rng.below(points.size)].x }
    high = low.saturating_add(ring.rng.below(20) * ring.scale)
    removal = hull.remove_between(low, high)
    expect removal.keys.map(((_, point)) => point) == model.in_range(points, low, high).sorted()
    points.retain(point => point.x < low or high < point.x)
    expect hull.size() == points.size
    expect_exact(removal.change, before, model.corners(points))
  }
}

const constant_hull = lettered()

test "a hull that's a constant can be asked about a range" {
  expect constant_hull.zoom(2, 6).corners() == middle_corners
}

test "after any edits, a range answers as a new hull of its keys does" (
  layout: Layout,
  cells: List<Cell>,
  steps: List<Step>,
  ends: (End, End),
  probes: (Cell, Cell),
) {
  var hull = hull_of(cells.map(cell => layout.place(cell)))
  var positions = copy hull.positions
  for step in steps { step.apply(layout, edit hull, edit positions) }

  (a, b) = (ends.0.x(layout), ends.1.x(layout))
  for (low, high) in [(a, b), (b, a), (least, a), (b, greatest)] {
    expect_same_range(hull, low, high, layout.place(probes.0), layout.place(probes.1))
  }
}

test "every range of a ragged ring of points answers as a new hull does" {
  var ring = each_ragged_ring()
  var hull = hull_of(List.filled_by(150, _ => ring.point()))
  for _ in 0..100 {
    hull.insert(ring.rng.below(150), ring.point())
    (a, b) = (ring.point(), ring.point())
    probe = at((ring.rng.below(240) - 120) * ring.scale, (ring.rng.below(240) - 120) * ring.scale)
    expect_same_range(hull, min(a.x, b.x), max(a.x, b.x), probe, a)
  }
}

// A new hull shares its queries' code with a range, so this compares with the model too.
fn expect_same_range(hull: Hull<Int>, low: Int, high: Int, probe: Point, other: Point) {
  points = model.in_range(hull.positions.values(), low, high)
  (zoom, fresh) = (hull.zoom(low, high), hull_of(points))
  expect zoom.corners() == fresh.corners() and zoom.corners() == model.corners(points)
  expect zoom.locate(probe) == fresh.locate(probe) and zoom.tangents(probe) == fresh.tangents(probe)
  if probe != at(0, 0) { expect zoom.farthest(probe) == fresh.farthest(probe) }
  if probe != other {
    expect zoom.crossing(probe, other) == fresh.crossing(probe, other)
  }

  expect_same_answers(fresh, points, probe, other)

  listed = hull.keys_between(low, high)
  expect listed.map(((_, point)) => point) == points.sorted()
  expect listed.sorted()
    == hull.positions.map((key, point) => (key, point)).filter(it => points.has(it.1)).sorted()
}

// Renaming.

test "a renamed corner stays a corner, under its new key alone" {
  var hull = fleet()
  expect hull.rename("e", "z") == Change {}
  expect hull.position_of("z") == at(4, 9) and hull.keys_at(at(4, 9)) == ["z"]
  expect hull.position_of("e") is none and hull.size() == 8 and hull.corners() == fleet_corners
  expect hull.remove("e") is none
  expect hull.remove("z") == Change { exposed: [at(4, 7)], hidden: [at(4, 9)] }
}

test "a rename leaves the other keys at its position" {
  var hull = fleet()
  expect hull.rename("g", "z") == Change {} and hull.keys_at(at(3, 2)).sorted() == ["h", "z"]
  hull.remove("h")
  expect hull.zoom(3, 3).corners() == [at(3, 2)]
  hull.remove("z")
  expect hull.zoom(3, 3).corners() == []
}

test "a rename wins over a key that's in use" {
  var hull = fleet()
  expect hull.rename("e", "f") == Change {}
  expect hull.position_of("f") == at(4, 9) and hull.position_of("e") is none
  expect hull.keys_at(at(4, 7)) == [] and hull.size() == 7 and hull.corners() == fleet_corners
}

test "a rename wins over a key at the same position" {
  var hull = fleet()
  expect hull.rename("g", "h") == Change {}
  expect hull.keys_at(at(3, 2)) == ["h"] and hull.size() == 7
}

test "renaming a key that isn't in use, or a key to itself, does nothing" {
  var hull = fleet()
  for new_key in ["z", "a", "q"] { expect hull.rename("q", new_key) is none }
  expect hull.position_of("z") is none
  expect hull.rename("a", "a") == Change {}
  expect hull.position_of("a") == at(0, 0) and hull.size() == 8
}

test "ranges give the new key, and the old one may be used again" {
  var hull = fleet()
  hull.rename("a", "z")
  hull.insert("a", at(5, 1))
  listed = hull.keys_between(0, 3)
  expect listed[..2] == [("z", at(0, 0)), ("d", at(0, 6))]
  expect listed[2..].sorted() == [("g", at(3, 2)), ("h", at(3, 2))]

  removal = hull.remove_between(0, 0)
  expect removal.keys == [("z", at(0, 0)), ("d", at(0, 6))]
  expect removal.change.exposed.sorted() == [at(3, 2), at(5, 1)]
  expect removal.change.hidden.sorted() == [at(0, 0), at(0, 6)]
  expect hull.position_of("z") is none and hull.position_of("a") == at(5, 1) and hull.size() == 7
}

test "a rename that takes a corner's last key reports that the corner has gone" {
  var hull = fleet()
  expect hull.rename("f", "e") == Change { exposed: [at(4, 7)], hidden: [at(4, 9)] }
  expect hull.position_of("e") == at(4, 7) and hull.keys_at(at(4, 9)) == [] and hull.size() == 7
  expect hull.corners() == [at(0, 0), at(8, 0), at(8, 6), at(4, 7), at(0, 6)]
}

test "a rename that takes one of a corner's two keys leaves the corner" {
  var hull = fleet()
  hull.insert("i", at(4, 9))
  expect hull.rename("f", "e") == Change {} and hull.keys_at(at(4, 9)) == ["i"]
}

// This tries every pair of the six keys and a seventh that isn't in use.
test "every rename in a hull matches the model's" (layout: Layout, cells: [Cell; 6]) {
  points = cells.map(cell => layout.place(cell))
  start = hull_of(points)
  for key in 0..=points.size {
    for new_key in 0..=points.size {
      var hull = copy start, positions = copy start.positions
      report = hull.rename(key, new_key)
      expect (report is none) == (not positions.has(key))
      if positions.swap_remove(key) is some(point) { positions[new_key] = point }
      expect hull.positions == positions
      expect hull.keys_between(least, greatest).sorted()
        == positions.map((name, point) => (name, point)).sorted()
      expect hull.corners() == model.corners(positions.values())
      expect_exact(report else Change {}, start.corners(), hull.corners())
    }
  }
}

// JSON.

data Frame is Json { corners: List<Point>, change: Change }

test "corners and a change are sent as JSON, and the change is applied where they arrive" {
  var hull = hull_of([at(0, 0), at(6, 0), at(3, 2)])
  corners = hull.corners()
  expect json.encode(corners) == `[{"x":0,"y":0},{"x":6,"y":0},{"x":3,"y":2}]`

  change = hull.insert(4, at(3, 9))
  expect json.encode(change) == `{"exposed":[{"x":3,"y":9}],"hidden":[{"x":3,"y":2}]}`

  var frame = json.decode<Frame>(json.encode(Frame { corners, change }))
  frame.change.apply(edit frame.corners)
  expect frame.corners == [at(0, 0), at(6, 0), at(3, 9)]
}

test "a point is written with every digit, and still prints as a pair" (point: Point) {
  expect json.encode(point) == "\{\"x\":{point.x},\"y\":{point.y}}"
  expect "{point}" == "({point.x}, {point.y})"
}

test "a point at the ends of Int's range is read, and written again as the same text" {
  text = `{"x":9223372036854775807,"y":-9223372036854775808}`
  expect json.decode<Point>(text) == at(greatest, least)
  expect json.encode(at(greatest, least)) == text
}

test "a coordinate that's missing, fractional or out of range isn't read" {
  text = each(
    `{"x":1}`,
    `{"y":1}`,
    `{"x":null,"y":0}`,
    `{"x":1.5,"y":0}`,
    `{"x":0,"y":1e-1}`,
    `{"x":9007199254740993.5,"y":0}`,
    `{"x":1.00000000000000000000001,"y":0}`,
    `{"x":9223372036854775808,"y":0}`,
    `{"x":0,"y":-9223372036854775809}`,
    `{"x":1e19,"y":0}`,
  )
  expect json.decode<Point>(text) fails json.Error { .. }
  expect json.decode<Change>(`{"exposed":[],"hidden":[` + text + "]}") fails json.Error { .. }
}

test "an empty change is written with both its lists, and a list that's missing is read as empty" {
  expect json.encode(Change {}) == `{"exposed":[],"hidden":[]}`
  expect json.decode<Change>(`{"hidden":[{"x":1,"y":2}]}`) == Change { hidden: [at(1, 2)] }
}

test "a record of corners and a change is read back exactly" (frame: Frame) {
  expect json.decode<Frame>(json.encode(frame)) == frame
}

test "a reader accepts 1.0, unknown members and null lists, but no exponent or quotes" {
  expect json.decode<Point>(`{"y":2,"z":0,"x":1.0}`) == at(1, 2)
  expect json.decode_strict<Point>(`{"y":2,"z":0,"x":1}`) fails json.Error { .. }
  expect json.decode<Point>(each(`{"x":1e2,"y":0}`, `{"x":"1","y":0}`)) fails json.Error { .. }
  expect json.decode<Change>(`{"exposed":null}`) == Change {}
}

test "a decimal point is read only in .0, after 15 digits at most" {
  expect json.decode<Point>(`{"x":999999999999999.0,"y":0}`) == at(999_999_999_999_999, 0)
  text = each(`{"x":1000000000000000.0,"y":0}`, `{"x":1.00,"y":0}`)
  expect json.decode<Point>(text) fails json.Error { .. }
}
