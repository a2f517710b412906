// Follows the outline of the last five readings as new ones arrive, and then asks about it.

import hull { Hull, Point }

const readings = [3, 9, 4, 5, 1, 6, 4, 7]
const window = 5

fn main() {
  var recent = Hull<Int>.new()  // A reading's key is its minute.
  var drawn = List<Point>()     // What a plot would have on the screen.
  for minute, reading in readings {
    arrival = recent.insert(minute, Point { x: minute, y: reading })
    expiry = recent.remove_between(Int.min_value(), minute - window)
    change = arrival.followed_by(expiry.change)
    change.apply(edit drawn)
    Console.print("minute {minute}: exposed {change.exposed}, hid {change.hidden}")
  }

  Console.print("outline: {drawn}")
  Console.print("minutes 5 to 7: {recent.zoom(5, 7).corners()}")
  if recent.farthest(Point { x: 0, y: -1 }) is some(lowest) {
    Console.print("lowest: {lowest}, under the keys {recent.keys_at(lowest)}")
  }

  if recent.crossing(Point { x: 0, y: 3 }, Point { x: 1, y: 3 }) is some(crossing) {
    Console.print(
      "the level 3 enters at {crossing.entry_point()} and leaves at {crossing.exit_point()}"
    )
  }

  viewer = Point { x: 10, y: 2 }
  if recent.tangents(viewer) is some(seen) {
    Console.print("the tangents from {viewer} touch {seen.left} and {seen.right}")
  }
}
