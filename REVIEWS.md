# Reviews

## 2027-01-09, at a744f0a (a second review after "Rename a key")
**One bug found.** It stops a release. I found no wrong answer.

### Bug: a program that says `must terminate` can't be released
**Input.** Run `stet new DIR tool empty`, add the package as `local/hull`, put this in src/main.stet,
and run `stet release`.
```stet
must terminate

import local/hull { Hull, Point }

fn main() {
  var boats = Hull<Int>.new()
  boats.insert(1, Point { x: 0, y: 0 })
  Console.print("{boats.corners()}")
}
```
**The right answer.** It's released, and prints `[(0, 0)]`. NOTES.md's rule 8 says that a program which
imports the package can be released. README.md says that these calls are proved always to end, which is
all that the first line asks for, and it names no such limit.

**What it did.** The release fails with this error, and the same one at tree.stet:281.
```
deps/local.hull/outline.stet:394:5: error: may-not-terminate: Can't prove that this recursion has a
limited depth. This is in package `local/hull`. Its author needs to fix it. The program has
`must terminate`, so a release rejects it.
```
`insert` or `corners` alone is enough to fail, though `size` and `locate` pass. Running `stet prove deps`
first doesn't help, and nor does putting the calls in a function that has `claim terminates`. Without
`must terminate`, the program is released and that claim is proved. Nothing hung when it ran.

### What I tried
All of it was through programs that import the package, which aren't committed.
- **Other targets.** 360,000 random edits, zooms and queries gave the same answers as a separate exact
  model in JavaScript, Wasm and a Python library. They included points near 2^31, 2^32, 2^53 and 2^63,
  thin shapes, keys that aren't ASCII, and saving a copy of a hull and going back to it. Times grew as
  they should up to 200,000 points in JavaScript and Wasm.
- **Other kinds of program.** A web page passed its test and was released. A server on four cores kept
  its drawn corners right through 12,000 requests from 8 callers at once. Also right were 16 tasks that
  shared a hull, zooms on parallel threads, edits to a copy of a constant or Frozen hull, and a program
  whose own modules have the same names as the package's.
- **Times.** On up to a million points, I tried keys and coordinates that are multiples of a large power
  of two, a million renames at one position, moving a corner that hides the rest, nested triangles, and
  empty ranges between two columns. No kind of edit averaged over 50 µs. Removing a million keys took 5 s.
- **Keys.** Programs with 23 types of key were released and gave the right answers. Among them were
  arrays, UUIDs, Decimals, Box, Frozen and types that have their own rules.

### For the owner to decide
- **A program that says `must not panic` can't be released either.** The one above is refused with that
  as its first line. I don't count it as a bug, since README.md lists the `panic` calls and the guards.
  But README.md doesn't say what they rule out, and rule 8 has no exception.
- **With a byte array in the key, an importer's release needs a long search to prove `Hull.rename`.**
  It happened when test/importer/main.stet was given `[u8; 6]`, `[u8; 16]` or `[u8; 32]` keys, and five other
  types that hold such arrays. Each release passed, but saved a proof in proofs/found/.
  test/importers.sh treats that as a failure for its own keys, since it may not pass in another program.
- **An importer can't put a `Point` in JSON.** A record with a `List<Point>` is refused its `is Json`
  line, and so is the importer's own `Point is Json`. So a server that sends corners or changes to a plot
  has to copy them into its own types. Nothing promises otherwise.

I didn't try the four points that the review below lists again. The code hasn't changed since.

## 2027-01-09, at 6a3cad6 (after "Rename a key")
**No bug found.**

### What I tried
All of it was through programs that import the package, which aren't committed.
- **Answers.** About 675,000 random inserts, moves, removals, renames, expiries, zooms and queries with
  Text keys, against an exact model written separately in Python. The points were on small grids,
  lines, parabolas and circles, nearly in line, and at the ends of Int's range, and many were shared.
  Every answer matched, including the fractions, their floats, and changes applied singly or added up.
- **Times.** A million points in a column, a row, a zigzag, a grid, a parabola, one position and all
  over Int's range. An edit averaged 8 µs at most, and a zoom 65 µs. Renaming a corner took 0.06 µs if it
  hid 1,000 points, and 0.13 µs if it hid a million. The benchmark's `keys_between` took 5 to 15 ms,
  where README.md says 3 to 6.
- **Importers.** Programs with 18 other types of key were released and gave the right answers. Among them
  were Bool, Point, optionals, a recursive variant, a big integer and a record with no fields. One
  proved its own claim about `rename`. Using a `Zoom` after an edit doesn't compile.

### For the owner to decide
- **A rename's change isn't always empty, though the ticket says that it is.** With the ticket's 8
  keys, renaming f to e hides (4, 9) and exposes (4, 7). That's the only answer that keeps SPEC.md's
  rule on changes, so I don't count it as a bug. But a caller who trusts the ticket and ignores the
  result, which compiles with no warning, goes on drawing (4, 9). It's NOTES.md's open question.

These three could also hurt a user. The owner has already accepted them, and they're as documented.
- `apply` gives a wrong list with no warning if it's misused. Applying that rename's change twice lists
  (4, 7) twice, and skipping an insert's change loses its corner.
- A running total by `followed_by` takes quadratic time: 1.7 s for 20,000 inserts that each make a corner.
- A position keeps its room. Moving 10,000 keys through 1,000 positions, and leaving another key at
  each, took 500 MB for 11,000 keys.

### What's called proved
Each rule in README.md has claims that say as much, so none was withdrawn. I reworded a few that could
be misread: a line that only touches the hull isn't a miss, and both tangents may touch one corner.
