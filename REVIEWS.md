# Reviews

## 2027-01-09, at 6a3cad6 (after "Rename a key")
**No bug found.**

### What I tried
All of it was through programs that import the package, which aren't committed.
- **Answers.** About 675,000 random inserts, moves, removals, renames, expiries, zooms and queries with
  Text keys, against an exact model written separately in Python. The points were on small grids,
  lines, parabolas and circles, nearly in line, and at the ends of Int's range, and many were shared.
  Every answer matched, including the fractions, their floats, and changes applied singly or added up.
- **Times.** A million points in a column, a row, a zigzag, a grid, a parabola, one position and all
  over Int's range. An edit averaged 8 µs at most, and a zoom 65 µs. Renaming a corner took 0.06 µs if it
  hid 1,000 points, and 0.13 µs if it hid a million. The benchmark's `keys_between` took 5 to 15 ms,
  where README.md says 3 to 6.
- **Importers.** Programs with 18 other types of key were released and gave the right answers. Among them
  were Bool, Point, optionals, a recursive variant, a big integer and a record with no fields. One
  proved its own claim about `rename`. Using a `Zoom` after an edit doesn't compile.

### For the owner to decide
- **A rename's change isn't always empty, though the ticket says that it is.** With the ticket's 8
  keys, renaming f to e hides (4, 9) and exposes (4, 7). That's the only answer that keeps SPEC.md's
  rule on changes, so I don't count it as a bug. But a caller who trusts the ticket and ignores the
  result, which compiles with no warning, goes on drawing (4, 9). It's NOTES.md's open question.

These three could also hurt a user. The owner has already accepted them, and they're as documented.
- `apply` gives a wrong list with no warning if it's misused. Applying that rename's change twice lists
  (4, 7) twice, and skipping an insert's change loses its corner.
- A running total by `followed_by` takes quadratic time: 1.7 s for 20,000 inserts that each make a corner.
- A position keeps its room. Moving 10,000 keys through 1,000 positions, and leaving another key at
  each, took 500 MB for 11,000 keys.

### What's called proved
Each rule in README.md has claims that say as much, so none was withdrawn. I reworded a few that could
be misread: a line that only touches the hull isn't a miss, and both tangents may touch one corner.
