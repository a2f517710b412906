import json { Json }
import ./checks { expect_exact }
import ./samples { Cell, Layout, at, greatest, hull_of, least, square }
import ./steps { Step }

data Frame is Json { corners: List<Point>, change: Change }

// Reporting changes, and adding them up.

test "a removal exposes the corners that the insert hid" {
  var hull = hull_of(square)
  expect hull.insert(9, at(9, -1)) == Change { exposed: [at(9, -1)], hidden: [at(4, 0)] }
  expect hull.remove(9) == Change { exposed: [at(4, 0)], hidden: [at(9, -1)] }
  expect hull.remove(9) is none
}

test "an edit that leaves the corners alone reports an empty change" {
  var hull = hull_of(square)
  expect hull.insert(9, each(at(1, 1), at(2, 0), at(4, 4))).is_empty()
  expect hull.remove(9) == Change {}
}

test "a move reports only its net effect" {
  var hull = hull_of(square + [at(-9, 9)])
  expect hull.insert(4, at(9, -9)).hidden.sorted() == [at(-9, 9), at(4, 0)]
  expect hull.insert(4, at(9, -8)) == Change { exposed: [at(9, -8)], hidden: [at(9, -9)] }
}

test "two changes may cancel" {
  var hull = hull_of(square)
  first = hull.insert(4, at(9, -1))
  second = hull.insert(4, at(2, 2))
  expect first == Change { exposed: [at(9, -1)], hidden: [at(4, 0)] }
  expect second == Change { exposed: [at(4, 0)], hidden: [at(9, -1)] }
  expect json.encode(first.followed_by(second)) == `{"exposed":[],"hidden":[]}`
}

test "several edits' changes add up to one" (layout: Layout, cells: List<Cell>, steps: List<Step>) {
  var hull = hull_of(cells.map(cell => layout.place(cell))), total = Change {}
  var positions = copy hull.positions
  before = hull.corners()
  for step in steps {
    total = total.followed_by(step.apply(layout, edit hull, edit positions))
  }

  expect_exact(total, before, hull.corners())
}

// JSON.

test "corners and a change are sent as JSON, and the change is applied where they arrive" {
  var hull = hull_of([at(0, 0), at(6, 0), at(3, 2)])
  corners = hull.corners()
  expect json.encode(corners) == `[{"x":0,"y":0},{"x":6,"y":0},{"x":3,"y":2}]`

  change = hull.insert(4, at(3, 9))
  expect json.encode(change) == `{"exposed":[{"x":3,"y":9}],"hidden":[{"x":3,"y":2}]}`

  var frame = json.decode<Frame>(json.encode(Frame { corners, change }))
  frame.change.apply(edit frame.corners)
  expect frame.corners == [at(0, 0), at(6, 0), at(3, 9)]
}

test "a point is written with every digit, and still prints as a pair" (point: Point) {
  expect json.encode(point) == "\{\"x\":{point.x},\"y\":{point.y}}"
  expect "{point}" == "({point.x}, {point.y})"
}

test "a point at the ends of Int's range is read, and written again as the same text" {
  text = `{"x":9223372036854775807,"y":-9223372036854775808}`
  expect json.decode<Point>(text) == at(greatest, least)
  expect json.encode(at(greatest, least)) == text
}

test "a coordinate that's missing, fractional or out of range isn't read" {
  text = each(
    `{"x":1}`,
    `{"y":1}`,
    `{"x":null,"y":0}`,
    `{"x":1.5,"y":0}`,
    `{"x":0,"y":1e-1}`,
    `{"x":9007199254740993.5,"y":0}`,
    `{"x":1.00000000000000000000001,"y":0}`,
    `{"x":9223372036854775808,"y":0}`,
    `{"x":0,"y":-9223372036854775809}`,
    `{"x":1e19,"y":0}`,
  )
  expect json.decode<Point>(text) fails json.Error { .. }
  expect json.decode<Change>(`{"exposed":[],"hidden":[` + text + "]}") fails json.Error { .. }
}

test "an empty change is written with both its lists, and a list that's missing is read as empty" {
  expect json.encode(Change {}) == `{"exposed":[],"hidden":[]}`
  expect json.decode<Change>(`{"hidden":[{"x":1,"y":2}]}`) == Change { hidden: [at(1, 2)] }
}

test "a record of corners and a change is read back exactly" (frame: Frame) {
  expect json.decode<Frame>(json.encode(frame)) == frame
}

test "a reader accepts 1.0, unknown members and null lists, but no exponent or quotes" {
  expect json.decode<Point>(`{"y":2,"z":0,"x":1.0}`) == at(1, 2)
  expect json.decode_strict<Point>(`{"y":2,"z":0,"x":1}`) fails json.Error { .. }
  expect json.decode<Point>(each(`{"x":1e2,"y":0}`, `{"x":"1","y":0}`)) fails json.Error { .. }
  expect json.decode<Change>(`{"exposed":null}`) == Change {}
}

test "a decimal point is read only in .0, after 15 digits at most" {
  expect json.decode<Point>(`{"x":999999999999999.0,"y":0}`) == at(999_999_999_999_999, 0)
  text = each(`{"x":1000000000000000.0,"y":0}`, `{"x":1.00,"y":0}`)
  expect json.decode<Point>(text) fails json.Error { .. }
}
