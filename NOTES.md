# Notes

## Open questions about the spec
None.

## Rules that must always hold
1. After any edits, the hull is the one that I'd get by building it from scratch.
2. No corner lies on the line between its neighbors, and none is listed twice.
3. A position stays until its last key is removed.
4. Applying an edit's reported change to the previous hull gives exactly the new one.
5. Every answer is exact, for any coordinates that an Int can hold. Nothing overflows or rounds.
6. The farthest point, a line's crossing and a point's tangents are those that I'd find by looking
   at every point.
7. An edit or a query stays fast however many points there are, and in whatever order they came.
8. A program that imports the package can be released, whatever the type of its keys, apart from the
   limits that README.md names. The only one is that it can't say `must not panic`.
9. After any edits, every answer about a range of x is exactly what a new hull of just that range's
   keys would give, for any coordinates.
10. Removing a range removes its keys and no others, and applying its change to the previous corners
    gives exactly the new ones.
11. A question about a range stays fast however many points are in it or outside it.
12. After a rename, the new key is exactly where the old one was, and no third key has moved or gone.
13. Renaming a key that isn't in use changes nothing.
14. Renaming a corner takes no longer for the points that it hides.
15. A point or a change that's written as JSON and read back is exactly the same, for any coordinates.

## Other rules
- A change's lists are in no promised order, and no point is in both.
- A line that grazes a corner enters and leaves there. One that runs along an edge enters at one of
  its corners and leaves at the other.
- If all the points are in line, the hull has no inside. A line across it enters by one edge and
  leaves by the same edge reversed.
- A tangent point may be both `left` and `right`, if the hull is one point or is seen end on.
- A range includes both its ends, which may be any coordinates. If the lowest is above the highest,
  it's empty, which isn't a failure.
- Asking about a range needs nothing set up, changes nothing, and only has to read the hull.
- A range's keys are listed in order of x and then y. Those that share a position come in any order.
- Removing a range returns its keys as listing would have, and the net change to the whole hull. A
  point that would have been a corner only partway through is in neither list.
- A key may be of any type that can be a Map's key, if it owns its data and can be copied. That
  leaves out floats and Str.
- Inserting under a key that's in use moves it, and one change reports the net effect.
- A rename frees the old key, which may be used again. Renaming a key to itself succeeds and does
  nothing, if it's in use. Renaming a key that isn't in use returns none, as removing it does.
- Renaming to a key that's in use takes that key from its position, so there's one key fewer. If it
  was alone at another corner, the change is that of removing it, and takes as long. Otherwise a rename's
  change is empty.
- A change is always written with both its lists. When it's read, a list that's missing or null is
  empty, and nothing checks that an edit could have made it.
- A coordinate may be read from `1.0`, but not from `1e2` or from text in quotes. `json.decode` skips
  members that it doesn't know, and `json.decode_strict` refuses them.
- An importer's release needs no long search for a proof, and has none to save, whatever its keys.
- Importing the package gives a program no access to anything.
- `apply` trusts its caller. A change that's skipped or applied twice gives a wrong list, with no
  warning.
- There's no call that adds up a list of changes. `followed_by` copies the total each time, so a
  long running total takes quadratic time.
- A position may keep room for the most keys that it has had, until its last key goes.
