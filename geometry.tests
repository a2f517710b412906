import ./samples { arrow_at, at }

const low = Int.min_value()
const high = Int.max_value()

test "a point is to the left of a line, to its right or on it" {
  east = arrow_at(0, 0, 4, 0)
  expect east.side_of(at(9, 1)) == 1
  expect east.side_of(at(-9, -1)) == -1
  expect east.side_of(at(9, 0)) == 0
}

test "the longest line tells apart points that are one step from it" {
  diagonal = arrow_at(low, low, high, high)
  expect diagonal.side_of(at(high - 1, high)) == 1
  expect diagonal.side_of(at(high, high - 1)) == -1
  expect diagonal.side_of(at(7, 7)) == 0
}

test "points are ordered by x, and then by y" { expect at(0, 9) < at(1, 0) and at(1, 0) < at(1, 1) }

// Each scale takes the same figure through larger numbers, and the last needs big integers.
test "two lines meet before, at or after a mark" {
  scale = each(1, 1 << 40, 1 << 60, (1 << 62) - 1)
  falling = arrow_at(-2 * scale, 2 * scale, -scale, scale)
  rising = arrow_at(scale, scale, 2 * scale, 2 * scale)
  expect meet_by(falling, rising, at(0, 0))
  expect meet_by(falling, rising, at(0, 1)) and meet_by(falling, rising, at(1, -5))
  expect not meet_by(falling, rising, at(0, -1)) and not meet_by(falling, rising, at(-1, 5))
}
