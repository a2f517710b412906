# Notes

## Open questions about the spec
- **Keys "of any type".** A key has to be found again, so it may be of any type that can be a Map's
  key, if it owns its data and can be copied. That leaves out floats and Str.
- **Inserting under a key that's in use.** The spec doesn't say. The key moves to the new position,
  and one change reports the net effect.
- **Should `apply` refuse a list that doesn't fit the change?** It trusts its caller. A change that's
  applied twice lists a corner twice, and a skipped one leaves a wrong hull, with no warning. It
  could fail if a hidden corner is missing or an exposed one is there already. That would catch a
  repeat but not every skip, and each caller would have a failure to handle.
- **Is there a need to add up very many changes?** `followed_by` copies the total each time, so
  adding up 50,000 edits that each make a corner takes about 11 s, and the time grows with the
  square of their number. A new call that took a list of changes could do it in one pass.
- **Should a position give memory back as its keys leave?** It only does when the last one has gone.
  If 10,000 keys pass through 1,000 positions and leave a key at each, the hull holds about 500 MB.
  Shrinking them would cost a count at every position, and some time in removals.

## Rules that must always hold
1. After any edits, the hull is the one that I'd get by building it from scratch.
2. No corner lies on the line between its neighbors, and none is listed twice.
3. A position stays until its last key is removed.
4. Applying an edit's reported change to the previous hull gives exactly the new one.
5. Every answer is exact, for any coordinates that an Int can hold. Nothing overflows or rounds.
6. The farthest point, a line's crossing and a point's tangents are those that I'd find by looking
   at every point.
7. An edit or a query stays fast however many points there are, and in whatever order they came.
8. A program that imports the package can be released, whatever the type of its keys.

## Other rules
- A change's lists are in no promised order, and no point is in both.
- A line that grazes a corner enters and leaves there. One that runs along an edge enters at one of
  its corners and leaves at the other.
- If all the points are in line, the hull has no inside. A line across it enters by one edge and
  leaves by the same edge reversed.
- A tangent point may be both `left` and `right`, if the hull is one point or is seen end on.
