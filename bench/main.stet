// Times the package on a million points, in the shapes and orders that are hardest for it.

import hull { Hull, Point }
import random

const count = 1_000_000

// Runs a job many times, and prints how long each took. The job's numbers are added up and
// printed, so that its work can't be optimized away.
fn time<E>(label: Str, job: fn(Int) -> Int fails E, runs: Int = count) fails E {
  start = Clock.monotonic()
  var total = 0
  for n in 0..runs { total += job(n) }
  nanoseconds = (Clock.monotonic() - start).micros() * 1000 / runs
  Console.print("  {label.pad_end(10)}{"{nanoseconds}".pad_start(10)} ns   (total {total})")
}

fn time_ranges(take shape: Hull<Int>, points: [Point]) {
  xs = points.map(point => point.x).sorted()
  time("zoom", n => {
    zoom = shape.zoom(xs[n * 7919 % (count / 2)], xs[count - 1 - n * 104_729 % (count / 2)])
    Int(zoom.crossing(points[n], Point { x: 0, y: -1 }) is not none)
  }, runs: 10_000)

  // These two take a twentieth of the points at a time.
  part = count / 20
  time("list", n => shape.keys_between(xs[n * part], xs[n * part + part - 1]).size, runs: 20)
  time("expire", n => shape.remove_between(xs[0], xs[n * part + part - 1]).keys.size, runs: 20)
}

fn run(title: Str, points: [Point]) {
  Console.print(title)
  var shape = Hull<Int>.new()
  time("insert", n => shape.insert(n, points[n]).hidden.size)
  time(
    "farthest",
    n => Int(
      (shape.farthest(Point { x: n - count / 2, y: -999 }) is some(corner) and corner.x > 0)
    ),
  )
  time("tangents", n => Int(shape.tangents(Point { x: points[n].x, y: -1 }) is not none))
  time("crossing", n => Int(shape.crossing(points[n], Point { x: 0, y: -1 }) is not none))
  time_ranges(shape, points)
  time("rename", n => Int(shape.rename(n, count + n) is not none))
  time("remove", n => shape.remove(count + n)?.exposed.size else 0)
}

fn main() {
  var rng = random.new(1)
  run("scattered", List.filled_by(count, _ => Point {
    x: rng.below(1 << 30),
    y: rng.below(1 << 30),
  }))

  // Readings a millisecond apart, with their times in nanoseconds since 1970.
  run("time series", List.filled_by(count, n => Point {
    x: 1_800_000_000_000_000_000 + n * 1_000_000,
    y: rng.below(1000),
  }))

  var parabola = List.filled_by(count, n => Point { x: n, y: n * n })
  run("all corners, in order", parabola)
  rng.shuffle(edit parabola)
  run("all corners, shuffled", parabola)
}
