# hull
The convex hull of a set of points that come and go, for live plots and moving windows of data. You
insert and remove integer points under your own keys, and each edit reports the corners that it
exposed and hid. Every answer is exact, for any coordinates that an Int can hold.

Add it with `stet add DIR local/hull`, where DIR is this folder.

```stet
import local/hull { Hull, Point }

fn main() {
  var boats = Hull<Text>.new()
  boats.insert("Gull", Point { x: 0, y: 0 })
  boats.insert("Tern", Point { x: 6, y: 0 })
  boats.insert("Skua", Point { x: 3, y: 2 })
  boats.insert("Hawk", Point { x: 3, y: 9 })
  Console.print("{boats.corners()}")  // [(0, 0), (6, 0), (3, 9)]

  if boats.remove("Hawk") is some(change) {
    Console.print("{change.exposed} replaces {change.hidden}")  // [(3, 2)] replaces [(3, 9)]
  }

  if boats.farthest(Point { x: 0, y: 1 }) is some(top) {
    Console.print("{boats.keys_at(top)}")  // ["Skua"]
  }
}
```

demo/main.stet follows a moving window of readings, and uses each kind of query.

## Calls
"Left" and "counterclockwise" suppose that y grows upward. A key can be of any type that a Map takes.

| Call | What it does |
|-|-|
| `insert(key, point)` | Puts the key at the point, moving it if it's in use, and returns a `Change`. |
| `remove(key)` | Returns a `Change`, or none if there's no such key. A position stays until its last key is removed. |
| `corners()` | Lists the corners counterclockwise from the leftmost (the lower, if two are). None is in line with its neighbors. There may be 0, 1 or 2. |
| `farthest(direction)` | Returns the corner that's farthest that way. Of two, it's the one on your left as you face that way. |
| `crossing(from, toward)` | Says where the endless line through two points enters and leaves, or returns none if it misses. `entry` and `exit` are each a corner or an edge, and `entry_point()` and `exit_point()` give exact fractions, which have `to_float()`. |
| `tangents(point)` | Returns the `left` and `right` corners that an outside point's tangents touch, or none if it isn't outside. A tangent that runs along an edge gives the far end. |
| `locate(point)` | Returns `:inside`, `:boundary` or `:outside`. |
| `position_of(key)`, `keys_at(point)`, `size()` | Look up keys, and count them. |

On an empty hull, `farthest`, `crossing` and `tangents` return none. A direction or a line of zero
length fails with `NoDirection`.

A `Change` lists the `exposed` and `hidden` corners, where a removed corner counts as hidden.
`change.apply(edit corners)` turns the previous list of corners into exactly the new one, and
`change.followed_by(next)` gives the net effect of two edits.

## Speed
The points are the leaves of an AVL tree, whose branches remember the two bridges that join their
children's hulls. An edit repairs only the bridges along its path that it broke. With n points, an
edit takes O(log² n) time, plus O(log n) at most for each corner that comes or goes. (A move counts
as an insert and then a removal.) A query takes O(log n), and `corners()` that much for each corner.
`apply` sorts the list that it's given, unless the change is empty.

With a million points, bench/main.stet measured 2 to 7 µs for an edit, 0.1 to 6 µs for a query, and
about 350 bytes for each point. Points that are 2^63 or more apart need big integers, which are slower.

## What's proved
These hold after any edits, for calls that return. The proofs are checked with Ints as keys.
- `corners()` is exactly the hull of the keys' positions. Each corner is a position, none is listed
  twice or is in line with its neighbors, and no position lies outside an edge.
- An edit changes only its own key, and `keys_at` lists just the keys at a point. So a position
  counts toward the hull until its last key is removed.
- The tree stays balanced, with no path longer than 2 log₂ n + 1.
- The two tests that the geometry rests on, of which way a turn goes and of where two lines meet,
  are exact and never overflow.

The reported changes, `apply`, `followed_by`, `farthest`, `crossing`, `tangents` and `locate` are only
tested. They're compared with a slow model on generated edits, including the ends of Int's range, and
the queries also on every subset of a 3 by 3 grid. That calls return without a panic, and how long
they take, are only tested too, with 200,000 corners in test/large.stet.
