// Zooming in on a range of x, listing its keys and removing them.

import ./checks { expect_exact, expect_same_answers }
import ./model
import ./samples {
  Cell, Layout, arrow_at, at, each_ragged_ring, greatest, hull_of, least, lettered,
  lettered_corners, middle_corners,
}
import ./steps { End, Step }

const constant_hull = lettered()

// A new hull shares its queries' code with a range, so this compares with the model too.
fn expect_same_range(hull: Hull<Int>, low: Int, high: Int, probe: Point, other: Point) {
  points = model.in_range(hull.positions.values(), low, high)
  (zoom, fresh) = (hull.zoom(low, high), hull_of(points))
  expect zoom.corners() == fresh.corners() and zoom.corners() == model.corners(points)
  expect zoom.locate(probe) == fresh.locate(probe) and zoom.tangents(probe) == fresh.tangents(probe)
  if probe != at(0, 0) { expect zoom.farthest(probe) == fresh.farthest(probe) }
  if probe != other {
    expect zoom.crossing(probe, other) == fresh.crossing(probe, other)
  }

  expect_same_answers(fresh, points, probe, other)

  listed = hull.keys_between(low, high)
  expect listed.map(((_, point)) => point) == points.sorted()
  expect listed.sorted()
    == hull.positions.map((key, point) => (key, point)).filter(it => points.has(it.1)).sorted()
}

test "a range has corners of its own" {
  hull = lettered()
  expect hull.zoom(2, 6).corners() == middle_corners and hull.zoom(1, 7).corners() == middle_corners
  expect hull.zoom(3, 4).corners() == [at(3, 2), at(4, 1), at(4, 4)]
  expect hull.zoom(2, 2).corners() == [at(2, 3), at(2, 5)]
  expect hull.zoom(6, 7).corners() == [at(6, 3)]
  expect hull.corners() == lettered_corners
}

test "a range's farthest points, locations and tangents ignore the points outside it" {
  hull = lettered()
  middle = hull.zoom(2, 6)
  expect middle.farthest(at(0, 1)) == at(5, 7) and middle.farthest(at(-1, 0)) == at(2, 3)
  expect middle.farthest(at(-1, -1)) == at(4, 1)
  expect middle.locate(at(4, 4)) == :inside and middle.tangents(at(4, 4)) is none
  expect middle.locate(at(3, 2)) == :boundary and middle.locate(at(7, 3)) == :outside
  expect middle.tangents(each(at(7, 3), at(8, 5))) == Tangents { left: at(4, 1), right: at(5, 7) }
}

test "a line crosses a range's own edges" {
  hull = lettered()
  level = try hull.zoom(2, 6).crossing(at(0, 6), at(1, 6))
  expect level.entry == :edge(arrow_at(5, 7, 2, 5)) and level.exit == :edge(arrow_at(6, 3, 5, 7))
  expect "{level.entry_point()} to {level.exit_point()}" == "(7/2, 6) to (21/4, 6)"
  upright = try hull.zoom(2, 6).crossing(at(2, 0), at(2, 1))
  expect upright.entry == :corner(at(2, 3)) and upright.exit == :corner(at(2, 5))
  expect hull.zoom(2, 6).crossing(at(0, 8), at(1, 8)) is none
}

test "a range with no points answers as an empty hull does" {
  hull = lettered()
  (low, high) = each((7, 7), (6, 2))
  empty = hull.zoom(low, high)
  expect empty.corners() == [] and empty.farthest(at(0, 1)) is none
  expect empty.crossing(at(0, 3), at(1, 3)) is none and empty.tangents(at(7, 3)) is none
  expect empty.locate(at(7, 3)) == :outside and hull.keys_between(low, high) == []
  expect empty.farthest(at(0, 0)) fails NoDirection {}
  expect empty.crossing(at(1, 1), at(1, 1)) fails NoDirection {}
}

test "a range lists its keys in order of x and then y" {
  listed = lettered().keys_between(4, 6)
  expect listed[..3] == [("d", at(4, 1)), ("e", at(4, 4)), ("f", at(5, 7))]
  expect listed[3..].sorted() == [("g", at(6, 3)), ("h", at(6, 3))]
}

test "a range follows the edits" {
  var hull = lettered()
  hull.remove("g")
  expect hull.zoom(2, 6).corners() == middle_corners
  expect hull.insert("h", at(7, 3)).is_empty()
  expect hull.zoom(2, 6).corners() == [at(2, 3), at(4, 1), at(5, 7), at(2, 5)]
}

test "removing a range with no points does nothing" {
  var hull = lettered()
  (low, high) = each((7, 7), (6, 2))
  expect hull.remove_between(low, high) == Removal { keys: [], change: Change {} }
  expect hull.size() == 11
}

test "expiring a range reports no point that was a corner only partway through" {
  var hull = lettered(), drawn = hull.corners()
  expiry = hull.remove_between(least, 3)
  expect expiry.keys == [("a", at(0, 0)), ("b", at(2, 3)), ("c", at(2, 5)), ("k", at(3, 2))]
  expect expiry.change.exposed.sorted() == [at(4, 1), at(4, 4), at(5, 7)]
  expect expiry.change.hidden.sorted() == [at(0, 0), at(2, 5)]
  expiry.change.apply(edit drawn)
  expect drawn == [at(4, 1), at(10, 0), at(8, 12), at(5, 7), at(4, 4)] and drawn == hull.corners()
  expect hull.size() == 7 and hull.position_of("b") is none

  inner = hull.remove_between(6, 6)
  expect inner.keys.sorted() == [("g", at(6, 3)), ("h", at(6, 3))] and inner.change.is_empty()
}

test "the middle may be removed, and then everything, and a key used again" {
  var hull = lettered()
  middle = hull.remove_between(6, 8)
  expect middle.keys[..2].sorted() == [("g", at(6, 3)), ("h", at(6, 3))]
  expect middle.keys[2..] == [("i", at(8, 12))]
  expect middle.change == Change { exposed: [at(5, 7)], hidden: [at(8, 12)] }

  rest = hull.remove_between(least, greatest)
  expect rest.keys.map(((key, _)) => key) == ["a", "b", "c", "k", "d", "e", "f", "j"]
  expect rest.change.exposed == []
  expect rest.change.hidden.sorted() == [at(0, 0), at(2, 5), at(5, 7), at(10, 0)]
  expect hull.insert("i", at(1, 1)) == Change { exposed: [at(1, 1)] } and hull.size() == 1
}

test "a range may reach the ends of Int's range" {
  var hull = Hull<Text>.new()
  hull.insert("p", at(least, least))
  hull.insert("q", at(least, greatest))
  hull.insert("r", at(0, 0))
  hull.insert("s", at(greatest, greatest))
  hull.insert("t", at(greatest, least))
  expect hull.zoom(least + 1, greatest).corners()
    == [at(0, 0), at(greatest, least), at(greatest, greatest)]

  removal = hull.remove_between(greatest, greatest)
  expect removal.keys == [("t", at(greatest, least)), ("s", at(greatest, greatest))]
  expect removal.change.exposed == [at(0, 0)]
  expect removal.change.hidden.sorted() == [at(greatest, least), at(greatest, greatest)]
  expect hull.corners() == [at(least, least), at(0, 0), at(least, greatest)]
}

test "ranges are removed exactly from a ragged ring of points" {
  var ring = each_ragged_ring()
  var points = List.filled_by(200, _ => ring.point()), hull = hull_of(points)
  while points.min() is some(first) {
    before = hull.corners()
    low = if ring.rng.below(2) == 0 { first.x } else { points[ring.rng.below(points.size)].x }
    high = low.saturating_add(ring.rng.below(20) * ring.scale)
    removal = hull.remove_between(low, high)
    expect removal.keys.map(((_, point)) => point) == model.in_range(points, low, high).sorted()
    points.retain(point => point.x < low or high < point.x)
    expect hull.size() == points.size
    expect_exact(removal.change, before, model.corners(points))
  }
}

test "a hull that's a constant can be asked about a range" {
  expect constant_hull.zoom(2, 6).corners() == middle_corners
}

test "after any edits, a range answers as a new hull of its keys does" (
  layout: Layout,
  cells: List<Cell>,
  steps: List<Step>,
  ends: (End, End),
  probes: (Cell, Cell),
) {
  var hull = hull_of(cells.map(cell => layout.place(cell)))
  var positions = copy hull.positions
  for step in steps { step.apply(layout, edit hull, edit positions) }

  (a, b) = (ends.0.x(layout), ends.1.x(layout))
  for (low, high) in [(a, b), (b, a), (least, a), (b, greatest)] {
    expect_same_range(hull, low, high, layout.place(probes.0), layout.place(probes.1))
  }
}

test "every range of a ragged ring of points answers as a new hull does" {
  var ring = each_ragged_ring()
  var hull = hull_of(List.filled_by(150, _ => ring.point()))
  for _ in 0..100 {
    hull.insert(ring.rng.below(150), ring.point())
    (a, b) = (ring.point(), ring.point())
    probe = at((ring.rng.below(240) - 120) * ring.scale, (ring.rng.below(240) - 120) * ring.scale)
    expect_same_range(hull, min(a.x, b.x), max(a.x, b.x), probe, a)
  }
}
