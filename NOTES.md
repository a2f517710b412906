# Notes

## Open questions about the spec
- **Keys "of any type".** A key has to be found again, so it may be of any type that can be a Map's
  key. That leaves out floats.
- **Inserting under a key that's in use.** The spec doesn't say. The key moves to the new position,
  and one change reports the net effect.

## Rules that must always hold
1. After any edits, the hull is the one that I'd get by building it from scratch.
2. No corner lies on the line between its neighbors, and none is listed twice.
3. A position stays until its last key is removed.
4. Applying an edit's reported change to the previous hull gives exactly the new one.
5. Every answer is exact, for any coordinates that an Int can hold. Nothing overflows or rounds.
6. The farthest point, a line's crossing and a point's tangents are those that I'd find by looking
   at every point.
7. An edit or a query stays fast however many points there are, and in whatever order they came.

## Other rules
- A change's lists are in no promised order, and no point is in both.
- `apply` trusts that it's given the corners from just before the change. It doesn't check.
- A line that grazes a corner enters and leaves there. One that runs along an edge enters at one of
  its corners and leaves at the other.
- If all the points are in line, the hull has no inside. A line across it enters by one edge and
  leaves by the same edge reversed.
- A tangent point may be both `left` and `right`, if the hull is one point or is seen end on.
