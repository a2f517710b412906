# hull
This package keeps the outline of a set of points right while the points come and go. It's for live
plots and moving windows of data. The outline is the points' convex hull, which is the shape that a
rubber band would make around them.

You insert and remove points under your own keys. Each edit tells you which corners of the outline
came and went, so that you can update a drawing without starting again. Coordinates are integers, and
every answer is exact for any that an Int can hold. The answers are proved right, and the speed is only
tested. "What's proved" and "What's only tested" below say just how far each goes.

To add the package to your program, run `stet add DIR local/hull`, where DIR is this folder. It needs
no permissions. Your program can't say `must not panic`, as "Releasing" explains.

## Keeping an outline right
Keep a `Hull`, and a list of the corners that you've drawn. Each edit returns a `Change`, which you
apply to that list. Each example here is a whole program, and is followed by what it prints.

```stet
import local/hull { Hull, Point }

fn main() {
  var boats = Hull<Text>.new()
  boats.insert("Gull", Point { x: 0, y: 0 })
  boats.insert("Tern", Point { x: 6, y: 0 })
  boats.insert("Skua", Point { x: 3, y: 2 })
  var drawn = boats.corners()
  Console.print("At first: {drawn}")

  // Hawk arrives, and hides Skua.
  arrival = boats.insert("Hawk", Point { x: 3, y: 9 })
  Console.print("Hawk exposes {arrival.exposed}, and hides {arrival.hidden}")
  arrival.apply(edit drawn)

  // Inserting under a key that's in use moves it.
  boats.insert("Tern", Point { x: 8, y: 1 }).apply(edit drawn)
  Console.print("After Tern moves: {drawn}")

  // Hawk leaves, and Skua is a corner again.
  if boats.remove("Hawk") is some(departure) { departure.apply(edit drawn) }
  Console.print("After Hawk leaves: {drawn}")
}
```
```text
At first: [(0, 0), (6, 0), (3, 2)]
Hawk exposes [(3, 9)], and hides [(3, 2)]
After Tern moves: [(0, 0), (8, 1), (3, 9)]
After Hawk leaves: [(0, 0), (8, 1), (3, 2)]
```

**Apply each change once, and in order.** `apply` doesn't notice a change that was skipped or repeated,
and gives a wrong list. You can always start again from `corners()`.

| Call | What it does |
|-|-|
| `insert(key, point)` | Puts the key at the point, and returns a `Change`. A key that's in use moves, and the change is the net effect. |
| `remove(key)` | Removes the key and returns a `Change`, or returns none if there's no such key. Keys may share a position, which stays until its last key is removed. |
| `corners()` | Lists the corners counterclockwise from the leftmost, or the lower of the two leftmost. None is in line with its neighbors, and there may be only 0, 1 or 2. |
| `position_of(key)`, `keys_at(point)`, `size()` | These give a key's position, the keys at a position and the number of keys. |
| `change.exposed`, `change.hidden` | These list the corners that came and those that went. A removed corner counts as hidden. |
| `change.apply(edit corners)` | Turns the previous list of corners into exactly the new one. |
| `change.followed_by(next)` | Returns the net effect of two edits. |

"Left" and "counterclockwise" suppose that y grows upward. A key can be of any type that a Map takes,
if it owns its data and can be copied. That leaves out floats and Str, so use Text for a name.

To see a longer example, run `stet run demo/main.stet` in this folder. It follows a moving window of
readings, and then uses `zoom`, `farthest`, `crossing` and `tangents`.

## Asking about the outline
A hull answers four queries.

```stet
import local/hull { Hull, Point }

fn main() {
  var boats = Hull<Text>.new()
  boats.insert("Gull", Point { x: 0, y: 0 })
  boats.insert("Tern", Point { x: 6, y: 0 })
  boats.insert("Skua", Point { x: 3, y: 2 })
  Console.print("The buoy is {boats.locate(Point { x: 3, y: 1 })}")

  if boats.farthest(Point { x: 0, y: 1 }) is some(top) {
    Console.print("The highest is {boats.keys_at(top)}")
  }

  if boats.tangents(Point { x: 3, y: -5 }) is some(seen) {
    Console.print("The shore sees from {seen.left} to {seen.right}")
  }

  if boats.crossing(Point { x: 0, y: 1 }, Point { x: 1, y: 1 }) is some(cut) {
    Console.print("The ferry enters at {cut.entry_point()}, and leaves at {cut.exit_point()}")
  }
}
```
```text
The buoy is inside
The highest is ["Skua"]
The shore sees from (0, 0) to (6, 0)
The ferry enters at (3/2, 1), and leaves at (9/2, 1)
```

| Call | What it does |
|-|-|
| `locate(point)` | Returns `:inside`, `:boundary` or `:outside`. |
| `farthest(direction)` | Returns the corner that's farthest that way. Of two, it's the one on your left as you face that way. |
| `tangents(point)` | Returns the `left` and `right` corners that an outside point's tangents touch, or none if it isn't outside. A tangent that runs along an edge gives the far end. |
| `crossing(from, toward)` | Says where the endless line through two points enters and leaves, or returns none if it misses. `entry` and `exit` are each a corner or an edge, and `entry_point()` and `exit_point()` give exact fractions, which have `to_float()`. |

On an empty hull, `farthest`, `crossing` and `tangents` return none. A direction or a line of zero
length fails with `NoDirection`.

## Ranges and renaming
You can ask about just the points in a range of x, remove all of those at once, or give a point a new
key.

```stet
import local/hull { Hull, Point }

fn main() {
  var boats = Hull<Text>.new()
  boats.insert("Gull", Point { x: 0, y: 0 })
  boats.insert("Tern", Point { x: 6, y: 0 })
  boats.insert("Skua", Point { x: 3, y: 2 })
  boats.insert("Kite", Point { x: 5, y: 7 })
  var drawn = boats.corners()

  // Kite hides Skua in the whole hull, but not among the boats whose x is from 3 to 6.
  Console.print("Zoomed in: {boats.zoom(3, 6).corners()}")

  // Expire every boat whose x is 2 or less.
  expired = boats.remove_between(Int.min_value(), 2)
  expired.change.apply(edit drawn)
  Console.print("Expiring {expired.keys} leaves {drawn}")

  // Kite turns out to be Petrel. It hasn't moved, so there's nothing to redraw.
  if boats.rename("Kite", "Petrel") is some(change) {
    change.apply(edit drawn)
    Console.print("{boats.keys_at(Point { x: 5, y: 7 })} changed nothing: {change.is_empty()}")
  }
}
```
```text
Zoomed in: [(3, 2), (6, 0), (5, 7)]
Expiring [("Gull", (0, 0))] leaves [(3, 2), (6, 0), (5, 7)]
["Petrel"] changed nothing: true
```

| Call | What it does |
|-|-|
| `zoom(low, high)` | Returns a `Zoom`, whose `corners`, `farthest`, `crossing`, `tangents` and `locate` answer for just the points in that range of x. |
| `keys_between(low, high)` | Lists each key in the range as `(key, point)`, in order of x and then y. Keys that share a position come in any order. |
| `remove_between(low, high)` | Removes the range's keys. Returns a `Removal`, with the `keys` as they'd have been listed, and the net `change` to the whole hull. |
| `rename(key, new_key)` | Puts `new_key` at `key`'s position, and frees `key` to be used again. Returns a `Change`, or none if `key` isn't in use, and then nothing happens. Renaming a key to itself does nothing. |

A range includes both `low` and `high`, and is empty if `low` is the greater. A `Zoom` answers as a new
hull of the range's keys would, so its edges aren't clipped at the range's ends. It needs nothing set
up, and only reads the hull, which it borrows. You can ask one many questions, but after an edit you
have to zoom again.

If a rename's `new_key` is already in use, it leaves its own position, so there's one key fewer. If it
was alone at another corner, that corner goes, and the change says so. Every other rename's change is
empty. So apply a rename's change as you would any other.

## Sending corners and changes as JSON
A `Point` and a `Change` can be written as JSON and read back, alone or inside your own records.

```stet
import json { Json }
import local/hull { Change, Hull, Point }

data Frame is Json { corners: List<Point>, change: Change }

fn main() {
  var points = Hull<Int>.new()
  points.insert(1, Point { x: 0, y: 0 })
  points.insert(2, Point { x: 6, y: 0 })
  points.insert(3, Point { x: 3, y: 2 })
  corners = points.corners()
  Console.print(json.encode(corners))

  change = points.insert(4, Point { x: 3, y: 9 })
  Console.print(json.encode(change))

  sent = json.encode(Frame { corners, change })
  var frame = json.decode<Frame>(sent)
  frame.change.apply(edit frame.corners)
  Console.print("{frame.corners}")
}
```
```text
[{"x":0,"y":0},{"x":6,"y":0},{"x":3,"y":2}]
{"exposed":[{"x":3,"y":9}],"hidden":[{"x":3,"y":2}]}
[(0, 0), (6, 0), (3, 9)]
```

Reading fails if a coordinate is missing, has a fractional part or doesn't fit in an Int. Every digit
is written, but JavaScript's `JSON.parse` rounds a coordinate that's beyond 2^53.

## Releasing
A program that imports the package can be released, whatever the type of its keys. Its release needs no
long search for the package's proofs, and has none to save. There's one limit.

**A program that says `must not panic` is refused.** That line covers the package's code too, and so
forbids the calls of `panic` and the recursions that "What's checked at run time" lists. Write
`must only panic explicitly` instead. That works, and still has your own code's guards proved.

A program may say `must terminate`, whichever calls it makes. Your own claims may name any query, even
one that the program never calls.

## Speed
The points are the leaves of an AVL tree, whose branches remember the two bridges that join their
children's hulls. An edit repairs only the bridges along its path that it broke. With n points, an
edit takes O(log² n) time, plus O(log n) at most for each corner that comes or goes. (A move counts
as an insert and then a removal.) A query takes O(log n), and `corners()` that much for each corner.
`apply` sorts the list that it's given, unless the change is empty. `followed_by` reads all of both
changes, so a running total takes quadratic time, and gets slow if it grows to thousands of corners.
Call `corners()` instead.

A rename takes O(1), about 0.3 µs with a million points, however many of them its corner hides. If the
new key was alone at another position, add the time of removing it from there.

| On a range with k keys | Time | With a million points |
|-|-|-|
| `zoom` | O(log² n), whatever k is. It borrows the range's subtrees, and finds new bridges along two paths. | about 40 µs |
| A question to a `Zoom` | The same as for the whole hull. | a few µs at most |
| `keys_between` | O(log n + k) | 3 to 6 ms for 50,000 keys |
| `remove_between` | O(log n), plus O(log² n) for each key and O(log n) for each corner that it exposes. | 70 to 220 ms for 50,000 keys |

With a million points, bench/main.stet measured those times, 2 to 7 µs for an edit, 0.1 to 6 µs for a
query, and about 350 bytes for each point. Points that are 2^63 or more apart need big integers, which
are slower. A zoom then takes up to three times as long.
A position keeps room for the most keys that it has had at once, until its last key is removed.

## What's proved
Stet's prover has checked that these hold after any edits, for any coordinates. The proofs are checked
with Ints as keys, and rely on the claims of std and `big`. You can read each call's claims in
hull.stet, zoom.stet and change.stet.

**The hull**
- `corners()` is exactly the hull of the keys' positions. Each corner is a position, none is listed
  twice or is in line with its neighbors, and no position lies outside an edge.
- `insert` and `remove` change only their own key, `size()` follows them, and `keys_at` lists just the
  keys at a point. So a position counts toward the hull until its last key is removed.

**Changes**
- `insert` and `remove` report exactly the corners that came and went, each of them once.
- Applying such a change to the previous corners gives exactly the new list, in order. So does
  applying the total of several, if `followed_by` added each of them once and in order.
  proved.stet states both.

**Renaming**
- After a rename to a different key, the new key is exactly where the old one was, the old one has no
  position, and no third key has moved or gone. `size()` drops by one if the new key was in use, and
  otherwise stays the same.
- `rename` returns none just when the old key isn't in use. That changes nothing, and nor does
  renaming a key to itself.
- A rename's change is empty, unless the new key was alone at another corner. Either way it lists
  exactly the corners that came and went, and applying it gives exactly the new list.

**Queries**
- `farthest` gives a corner that no position is beyond, with ties broken as the table says.
- `locate` agrees with testing the point against every edge.
- `tangents` returns none just when the point isn't outside or the hull is empty. Otherwise it gives
  a left and a right corner, which may be the same one. No position is beyond either tangent, or
  farther along it than its corner.
- `crossing` returns none just when all the positions are on one side of the line, and none is on it.
  Otherwise it gives the edge or corner where the line first meets the hull, and the one where it
  last does.
- `farthest` and `crossing` fail just when the direction has no length.

**Ranges**
- A `Zoom` gives exactly the same corners, location, tangents, farthest point and crossing as any hull
  that has just the range's keys, and fails in the same cases. proved.stet states that the answers are
  equal.
- `keys_between` lists just the keys in the range, each once and with its position, in order.
- `remove_between` returns that list, removes those keys and moves no others, and `size()` follows it.
  It reports exactly the corners that came and went, and applying that gives exactly the new list.

**JSON**
- A point or a change that's written by `json.encode` is read back by `json.try_decode` as exactly the
  same value. proved.stet states both.

**Panics and balance**
- The edits, the four queries, `corners`, `apply`, `followed_by` and the calls on ranges always end.
  They don't panic or overflow, unless memory or the stack runs out.
- The tree stays balanced, with no path longer than 2 log₂ n + 1. A search in a `Zoom` goes down no
  more levels than the tree has. The times under "Speed" aren't proved.
- Moving a key adds its new position before it gives up the old one. That's meant to keep a short move
  from exposing corners only to hide them again.

## What's checked at run time
A crossing's coordinates are proved to be exactly its corner, or exactly on both its edge and the
line, with positive denominators. But `big` doesn't prove its gcd, so that it divides both parts of
a fraction is checked on every call of `entry_point()` and `exit_point()`.

`stet add` reports 5 calls of `panic` and 7 unproved guards. One call is that check. Another is in
`Fraction.to_float`, for a float that would be infinite, which a coordinate between two Ints can't
be. The other three are in removing or moving a key, listing a range and finding a crossing, and are
proved never to be reached. The guards are on the stack, in seven recursions that only go down the
tree.

## What's only tested
These have tests, but no proof.
- A fraction is in lowest terms, and `to_float()` gives the nearest float. Points, fractions and
  `NoDirection` print as they should.
- Keys that aren't Ints work as Ints do, and `keys_at` lists no key twice.
- The JSON has the text that's shown above, and the wrong texts are refused. It's also read back by
  `json.decode`, and inside a record.
- A program that imports the package can be released, with no long search for the package's proofs.
  The scripts test/importers-*.sh release the examples above, a program that makes every call with
  twelve kinds of key, programs with `must` lines, and programs with claims of their own.
- The edits, the queries, `apply` and the calls on ranges stay fast, and a zoom makes fewer than two
  new branches for each level of the tree. test/large.stet runs a hull with 200,000 corners,
  and zooms in on and expires half of them or more. test/scaling.stet compares the times of edits,
  moves, queries and ranges on 256 and 131,072 points, where few of them are corners.
- Renaming a corner takes no longer for the points that it hides. Both of those programs rename
  a corner that hides nearly all the others.

The tests also compare the corners, changes, queries and ranges with a slow model on generated edits, including
the ends of Int's range, and the queries on every subset of a 3 by 3 grid.

## Changing the package
Run `stet prove` to check the proofs, and `stet test --scripts` to run all the tests. NOTES.md has the
rules that must always hold, and IMPORTERS.md those that keep an importer's release working.
