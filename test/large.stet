// Checks the answers on a hull with 200,000 corners. If an edit or a query took time in proportion
// to the hull's size, or to the keys at a position, this would take hours and not seconds.

import hull { Arrow, Change, Hull, Point, Tangents }

const count = 200_000

fn on_parabola(n: Int) -> Point { Point { x: n, y: n * n } }

fn verify(holds: Bool, what: Str) {
  if not holds { panic("wrong: {what}") }
}

// Removes half of the parabola, and then the point that hides the other half.
fn check_expiry(take shape: Hull<Int>) {
  half = count / 2
  var corners = shape.corners()
  expiry = shape.remove_between(Int.min_value(), half - 1)
  verify(expiry.keys == List.filled_by(half, n => (n, on_parabola(n))), "expired keys")
  expiry.change.apply(edit corners)
  verify(corners == List.filled_by(half, n => on_parabola(half + n)), "expiring")

  shape.insert(-1, Point { x: count, y: -count * count })
  exposed = shape.remove_between(count, count).change.exposed
  verify(exposed.sorted() == corners[1..half - 1], "exposing by a range")
  verify(shape.zoom(half + 1, count).corners() == corners[1..], "a range's corners")
}

// Renames a corner that hides the parabola, over and over, and then takes its key for another
// point.
fn check_renames(take shape: Hull<Int>, spike: Point) {
  shape.insert(-1, spike)
  var corners = shape.corners()
  for n in 1..count { verify(shape.rename(-n, -n - 1) == Change {}, "rename {n}") }
  verify(shape.keys_at(spike) == [-count] and shape.size() == count + 1, "renaming")

  (shape.rename(1, -count) else panic("a key was lost")).apply(edit corners)
  verify(corners == List.filled_by(count, on_parabola), "exposing by a rename")
}

fn main() {
  var shape = Hull<Int>.new()
  for n in 0..count {
    verify(shape.insert(n, on_parabola(n)) == Change { exposed: [on_parabola(n)] }, "insert {n}")
  }

  for n in 2..count - 2 {
    verify(shape.farthest(Point { x: 2 * n, y: -1 }) == on_parabola(n), "farthest {n}")

    // The parabola's tangents at n - 1 and n + 1 meet at this point.
    seen = shape.tangents(Point { x: n, y: n * n - 1 })
    verify(seen == Tangents { left: on_parabola(n - 1), right: on_parabola(n + 1) }, "tangents {n}")
    found = shape.crossing(on_parabola(1), on_parabola(n))
    verify(found?.exit == :corner(on_parabola(n)), "crossing {n}")
  }

  // A range's own ends are joined by an edge, however many corners lie between them.
  for n in 0..count / 2 by 10 {
    (low, high) = (on_parabola(n), on_parabola(count - 1 - n / 2))
    zoom = shape.zoom(low.x, high.x)
    verify(zoom.farthest(Point { x: 0, y: -1 }) == low, "farthest in range {n}")
    upright = zoom.crossing(Point { x: n + 1, y: -1 }, on_parabola(n + 1))
    verify(upright?.exit == :edge(Arrow { from: high, to: low }), "crossing in range {n}")
  }

  // One point hides all but the ends, and stays until the last of its many keys has gone.
  spike = Point { x: count, y: -count * count }
  var corners = shape.corners()
  for n in 1..=count { shape.insert(-n, spike).apply(edit corners) }
  verify(corners == [on_parabola(0), spike, on_parabola(count - 1)], "hiding")
  for n in 1..=count {
    (shape.remove(-n) else panic("a key was lost")).apply(edit corners)
  }

  verify(corners == List.filled_by(count, on_parabola), "exposing")

  check_expiry(shape)
  check_renames(shape, spike)

  for n in 0..count {
    verify(shape.remove(n) == Change { hidden: [on_parabola(n)] }, "remove {n}")
  }

  verify(shape.corners().is_empty(), "emptying")
}
