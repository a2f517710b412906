// Checks that several tests share.

import ./hull { Change, Contact, Fraction, Hull, Point }
import ./model
import ./samples { at }

// The change has to list just the corners that differ, and turn the one hull into the other.
pub fn expect_exact(change: Change, before: List<Point>, after: List<Point>) {
  expect change.exposed.sorted() == after.filter(corner => not before.has(corner)).sorted()
  expect change.hidden.sorted() == before.filter(corner => not after.has(corner)).sorted()
  var patched = copy before
  change.apply(edit patched)
  expect patched == after
}

// Each query has to give the model's answer for these points.
pub fn expect_same_answers(hull: Hull<Int>, points: [Point], probe: Point, other: Point) {
  expect hull.locate(probe) == model.locate(points, probe)
  expect hull.tangents(probe) == model.tangents(points, probe)
  if probe != at(0, 0) { expect hull.farthest(probe) == model.farthest(points, probe) }
  if probe != other { expect_same_crossing(hull, points, probe, other) }
}

pub fn expect_same_crossing(hull: Hull<Int>, points: [Point], from: Point, toward: Point) {
  found = hull.crossing(from, toward)
  expect found.map(it => (it.entry, it.exit)) == model.crossing(points, from, toward)
  if found is some(cut) {
    expect_at(cut.entry_point(), cut.entry, from, toward)
    expect_at(cut.exit_point(), cut.exit, from, toward)
  }
}

fn expect_at(place: (Fraction, Fraction), contact: Contact, from: Point, toward: Point) {
  match contact {
    :corner(point) => expect "{place}" == "{point}"
    :edge(edge) =>
      expect model.is_on_line(place, from, toward) and model.is_on_line(place, edge.from, edge.to)
  }

  for coordinate in [place.0, place.1] {
    expect model.is_in_lowest_terms(coordinate)
    expect model.is_nearest(coordinate.to_float(), coordinate)
  }
}
