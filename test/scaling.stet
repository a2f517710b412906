// Checks that no call slows down in proportion to the points, in hulls where few of them are
// corners. Each call is timed with 256 points and with 131,072, so the machine's speed cancels out.

import hull { Change, Hull, Point }

const few = 1 << 8
const many = 1 << 17

// A call that takes log² n steps slows down by about 5 times, and one that takes n by about 500.
const allowed_slowdown = 40

// In each shape, key 0 is a corner, and moving it down by one changes no other corner.
type Shape = square | line | spike | pile

fn Shape.place(self, key: Int, count: Int) -> Point {
  match self {
    // Four corners, with the rest scattered inside.
    :square => if key < 4 {
      Point { x: key % 2 * count * 9, y: key / 2 * count * 9 }
    } else {
      Point { x: count + key * 7919 % count, y: count + key * 104_729 % count }
    }

    // A triangle, with the rest along one edge.
    :line => if key == 0 { Point { x: 0, y: -9 } } else { Point { x: key, y: key } }

    // One far point hides all of a parabola's corners but its ends.
    :spike => if key == 0 { Point { x: count, y: -count * count } } else { on_parabola(key) }

    // Three positions share all the other keys.
    :pile => if key == 0 { Point { x: 9, y: -9 } } else { on_parabola(key % 3) }
  }
}

fn on_parabola(n: Int) -> Point { Point { x: n, y: n * n } }

type Call =
  | corners
  | locate
  | tangents
  | farthest
  | crossing
  | look_up
  | reinsert
  | short_move
  | rename
  | zoom
  | expire

// Returns whether the answer was the expected one, so that the work can't be optimized away.
fn Call.run(self, edit points: Hull<Int>, shape: Shape, turn: Int) -> Bool {
  count = points.size()
  key = 4 + turn * 7919 % (count - 4)
  (corner, point) = (shape.place(0, count), shape.place(key, count))
  outside = Point { x: point.x, y: count * count * 2 }
  match self {
    :corners => 3 <= points.corners().size <= 4
    :locate => points.locate(point) != :outside
    :tangents => points.tangents(outside) is not none
    :farthest => (points.farthest(Point { x: key - count / 2, y: -1 }) catch _ { none }) is not none
    :crossing => (points.crossing(outside, point) catch _ { none }) is not none
    :look_up => points.position_of(key) == point and points.keys_at(outside).is_empty()
    :reinsert => points.remove(key) is not none and points.insert(key, point).exposed.size <= 1
    :short_move => {
      there = points.insert(0, Point { x: corner.x, y: corner.y - 1 })
      back = points.insert(0, corner)
      there.hidden == [corner] and back.exposed == [corner]
    }

    // The corner takes an unused key, and then wins over a key that's in use, which is put back.
    :rename => points.rename(0, -1) == Change {}
      and points.rename(-1, key) is not none
      and points.rename(key, 0) == Change {}
      and points.insert(key, point).exposed.size <= 1

    // The range has half of the points, on average.
    :zoom => {
      right = points.zoom(point.x, count * 2)
      right.locate(point) != :outside
        and right.tangents(outside) is not none
        and (right.farthest(outside) catch _ { none }) is not none
        and (right.crossing(outside, point) catch _ { none }) is not none
        and right.corners().size > 0
    }

    // This lists and removes a range that has one key, or a few.
    :expire => {
      x = if shape == :pile { corner.x } else { point.x }
      listed = points.keys_between(x, x)
      removal = points.remove_between(x, x)
      for (removed, place) in removal.keys { points.insert(removed, place) }
      listed.size > 0 and removal.keys == listed
    }
  }
}

// Takes the best of several equal rounds, since a cold cache or a busy machine only adds time.
fn time(call: Call, edit points: Hull<Int>, shape: Shape) -> Duration {
  var best = 1h
  for _ in 0..7 {
    start = Clock.monotonic()
    for turn in 0..200 {
      if not call.run(edit points, shape, turn) { panic("a timed call gave a wrong answer") }
    }

    best = min(best, Clock.monotonic() - start)
  }

  best
}

fn filled(shape: Shape, count: Int) -> Hull<Int> {
  var points = Hull<Int>.new()
  for key in 0..count { points.insert(key, shape.place(key, count)) }
  points
}

fn main() {
  for shape in Shape.all {
    var small = filled(shape, few), large = filled(shape, many)
    for call in Call.all {
      (short, long) = (time(call, edit small, shape), time(call, edit large, shape))
      if long > (short + 10us) * allowed_slowdown {
        Log.line("{call.name} on the {shape.name} went from {short} to {long}")
        panic("a call slows down with the number of points")
      }
    }
  }
}
