// A user's module whose claims name every query, though it makes none of those calls.

import hull { Hull, Point }

const origin = Point { x: 0, y: 0 }
const up = Point { x: 0, y: 1 }

pub fn is_at(points: Hull<Int>, key: Int, point: Point) -> Bool {
  claim if result and points.keys_at(point) returns keys { keys.has(key) }
  claim if result and points.keys_between(point.x, point.x) returns keys { keys.has((key, point)) }
  claim if result and points.corners() returns ring { not ring.is_empty() }
  claim if result and points.corners() returns _ and points.locate(point) returns place {
    place != :outside
  }

  claim if result and points.corners() returns _ and points.tangents(point) returns seen {
    seen is none
  }

  claim if result and points.farthest(up) returns top {
    top is some(corner) and corner.y >= point.y
  }

  claim if result and points.crossing(point, origin) returns cut { cut is not none }
  claim if points.crossing(point, origin) returns some(cut) and cut.entry_point() returns place {
    place.0.denominator.value() > 0
  }

  claim if result and points.zoom(point.x, point.x) returns zoom and zoom.corners() returns ring {
    not ring.is_empty()
  }

  points.position_of(key) == point
}
