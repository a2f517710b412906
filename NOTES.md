# Notes

## Open questions about the spec
None.

## Rules that must always hold
1. After any edits, the hull is the one that I'd get by building it from scratch. No corner lies on
   the line between its neighbors, and none is listed twice.
2. A position stays until its last key is removed.
3. Applying the change that any edit reports to the previous corners gives exactly the new ones.
4. Every answer is exact, for any coordinates that an Int can hold. Nothing overflows or rounds, and
   a point or a change that's written as JSON is read back exactly.
5. The farthest point, a line's crossing and a point's tangents are those that I'd find by looking
   at every point.
6. After any edits, every answer about a range of x is exactly what a new hull of just that range's
   keys would give. Removing a range removes those keys and no others.
7. After a rename, the new key is exactly where the old one was, and no third key has moved or gone.
   Renaming a key that isn't in use changes nothing.
8. An edit or a query stays fast however many points there are, and in whatever order they came. That
   includes the points in a range or outside it, and renaming a corner takes no longer for the points
   that it hides.
9. A program that imports the package can be released, whatever the type of its keys, apart from the
   limits that README.md names. The only one is that it can't say `must not panic`.

## Other rules
- A change's lists are in no promised order, and no point is in both.
- A line that grazes a corner enters and leaves there. One that runs along an edge enters at one of
  its corners and leaves at the other.
- If all the points are in line, the hull has no inside. A line across it enters by one edge and
  leaves by the same edge reversed.
- Both tangents touch the same corner if the hull is one point, or is seen end on.
- A change is always written with both its lists. When it's read, a list that's missing or null is
  empty, and nothing checks that an edit could have made it.
- A coordinate with a decimal point is read only if it ends in exactly `.0`, with 15 digits at most
  before that. So `1.0` is read, and `1.00` isn't. Nor is `1e2`, or text in quotes.
- `json.decode` skips members that it doesn't know, and `json.decode_strict` refuses them.
