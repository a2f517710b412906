# hull
The convex hull of a set of points that come and go, for live plots and moving windows of data. You
insert and remove integer points under your own keys, and each edit reports the corners that it
exposed and hid. Every answer is exact, for any coordinates that an Int can hold.

Add it with `stet add DIR local/hull`, where DIR is this folder.

```stet
import local/hull { Hull, Point }

fn main() {
  var boats = Hull<Text>.new()
  boats.insert("Gull", Point { x: 0, y: 0 })
  boats.insert("Tern", Point { x: 6, y: 0 })
  boats.insert("Skua", Point { x: 3, y: 2 })
  boats.insert("Hawk", Point { x: 3, y: 9 })
  Console.print("{boats.corners()}")  // [(0, 0), (6, 0), (3, 9)]

  if boats.remove("Hawk") is some(change) {
    Console.print("{change.exposed} replaces {change.hidden}")  // [(3, 2)] replaces [(3, 9)]
  }

  if boats.farthest(Point { x: 0, y: 1 }) is some(top) {
    Console.print("{boats.keys_at(top)}")  // ["Skua"]
  }
}
```

demo/main.stet follows a moving window of readings, and uses each kind of query.

## Calls
"Left" and "counterclockwise" suppose that y grows upward. A key can be of any type that a Map takes,
if it owns its data and can be copied. So use Text and not Str.

| Call | What it does |
|-|-|
| `insert(key, point)` | Puts the key at the point, moving it if it's in use, and returns a `Change`. |
| `remove(key)` | Returns a `Change`, or none if there's no such key. A position stays until its last key is removed. |
| `corners()` | Lists the corners counterclockwise from the leftmost (the lower, if two are). None is in line with its neighbors. There may be 0, 1 or 2. |
| `farthest(direction)` | Returns the corner that's farthest that way. Of two, it's the one on your left as you face that way. |
| `crossing(from, toward)` | Says where the endless line through two points enters and leaves, or returns none if it misses. `entry` and `exit` are each a corner or an edge, and `entry_point()` and `exit_point()` give exact fractions, which have `to_float()`. |
| `tangents(point)` | Returns the `left` and `right` corners that an outside point's tangents touch, or none if it isn't outside. A tangent that runs along an edge gives the far end. |
| `locate(point)` | Returns `:inside`, `:boundary` or `:outside`. |
| `position_of(key)`, `keys_at(point)`, `size()` | Look up keys, and count them. |

On an empty hull, `farthest`, `crossing` and `tangents` return none. A direction or a line of zero
length fails with `NoDirection`.

A `Change` lists the `exposed` and `hidden` corners, where a removed corner counts as hidden.
`change.apply(edit corners)` turns the previous list of corners into exactly the new one, and
`change.followed_by(next)` gives the net effect of two edits. Apply each change once and in order,
since `apply` doesn't notice one that was skipped or repeated, and gives a wrong list.

## Speed
The points are the leaves of an AVL tree, whose branches remember the two bridges that join their
children's hulls. An edit repairs only the bridges along its path that it broke. With n points, an
edit takes O(log² n) time, plus O(log n) at most for each corner that comes or goes. (A move counts
as an insert and then a removal.) A query takes O(log n), and `corners()` that much for each corner.
`apply` sorts the list that it's given, unless the change is empty. `followed_by` reads all of both
changes, so a running total gets slow if it grows to thousands of corners. Call `corners()` instead.

With a million points, bench/main.stet measured 2 to 7 µs for an edit, 0.1 to 6 µs for a query, and
about 350 bytes for each point. Points that are 2^63 or more apart need big integers, which are slower.
A position keeps room for the most keys that it has had at once, until its last key is removed.

## What's proved
These hold after any edits, for any coordinates. The proofs are checked with Ints as keys, and rely on
the claims of std and `big`.

**The hull**
- `corners()` is exactly the hull of the keys' positions. Each corner is a position, none is listed
  twice or is in line with its neighbors, and no position lies outside an edge.
- An edit changes only its own key, `size()` follows it, and `keys_at` lists just the keys at a point.
  So a position counts toward the hull until its last key is removed.

**Changes**
- `insert` and `remove` report exactly the corners that came and went, each of them once.
- Applying that to the previous corners gives exactly the new list, in order. So does applying any
  number of changes that were added up by `followed_by`. proved.stet states both.

**Queries**
- `farthest` gives a corner that no position is beyond, with ties broken as the table says.
- `locate` agrees with testing the point against every edge.
- `tangents` returns none just when the point isn't outside or the hull is empty. Otherwise it gives
  two corners, and no position is beyond either tangent, or behind the corner that it touches.
- `crossing` returns none just when all the positions are on one side of the line. Otherwise it gives
  the edge or corner where the line first meets the hull, and the one where it last does.
- `farthest` and `crossing` fail just when the direction has no length.

**Panics and balance**
- The edits, those four queries, `corners`, `apply` and `followed_by` always end. They don't panic or
  overflow, unless memory or the stack runs out.
- The tree stays balanced, with no path longer than 2 log₂ n + 1.
- A move adds its new position before it gives up the old one.

## What's checked at run time
A crossing's coordinates are proved to be exactly its corner, or exactly on both its edge and the
line, with positive denominators. But `big` doesn't prove its gcd, so that it divides both parts of
a fraction is checked on every call of `entry_point()` and `exit_point()`.

`stet add` reports 3 calls of `panic` and 5 unproved guards. One call is that check. Another is in
`Fraction.to_float`, for a float that would be infinite, which a coordinate between two Ints can't
be. The third is in removing or moving a key, and is proved never to be reached. The guards are on
the stack, in five recursions that only go down the tree.

## What's only tested
- That a fraction is in lowest terms, that `to_float()` gives the nearest float, and how points and
  fractions are printed.
- Keys that aren't Ints, and that `keys_at` lists no key twice.
- That a program which imports the package can be released. test/importers.sh releases the example
  above, and a program that makes every call with four kinds of key.
- How long the edits, the queries and `apply` take. test/large.stet runs a hull with 200,000 corners.
  test/scaling.stet compares the times of edits, moves and queries on 256 and 131,072 points, where
  few of them are corners.

The tests also compare the corners, changes and queries with a slow model on generated edits, including
the ends of Int's range, and the queries on every subset of a 3 by 3 grid.
