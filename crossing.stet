// Finds where a line crosses the hull, and works out those places as exact fractions.
//
// The searches are `inline` for importers' releases, and not for speed (IMPORTERS.md, rule 1).

part proofs/exits

import big { Integer }
import ./geometry { Arrow, Point, arrow, big_cross, cross, is_all_left, leftness }
import ./outline { chain_along, end_of, first_edge, has_edge_into, is_as_far_right, rightmost }
import ./tree {
  Tree, View, corner_is_not_passed, crosses_are_related, edge_leaves_corner, turn_is_transitive,
}

// A place on the boundary: a corner, or somewhere strictly between an edge's ends. Edges point
// counterclockwise.
pub type Contact = corner(Point) | edge(Arrow)

// Where a line enters and leaves. Returns none if it misses. Its two points have to differ.
pub inline fn find(view: any View, line: Arrow) -> (Contact, Contact)? {
  spec tree = view.tree()
  proved require tree.is_sound() and tree.is_layered() and line.from != line.to
  claim if result is some((entry, exit)) {
    is_exit(tree, line, exit) and is_exit(tree, arrow(line.to, line.from), entry)
  } else {
    is_all_left(tree, line) or is_all_left(tree, arrow(line.to, line.from))
  }

  backward = Arrow { from: line.to, to: line.from }
  right = rightmost(view, line)
  left = rightmost(view, backward)
  if line.side_of(right) > 0 or line.side_of(left) < 0 { return none }

  (exit_of(view, backward, left, right), exit_of(view, line, right, left))
}

// A line leaves the hull where the boundary first reaches it, on the way from the corner that's
// farthest to the line's right to the one that's farthest to its left.
inline fn exit_of(view: any View, line: Arrow, right: Point, left: Point) -> Contact {
  spec tree = view.tree()
  proved require tree.is_sound() and tree.is_layered() and line.from != line.to
  proved require tree.has(right) and tree.has_corner(chain_along(line), right)
  proved require tree.has(left) and tree.has_corner(chain_along(line).opposite(), left)
  proved require leftness(line, right) <= 0 <= leftness(line, left)
  proved require every point: Point {
    if tree.has(point) { is_as_far_right(right, point, line) }
  }

  claim is_exit(tree, line, result)

  if line.side_of(right) == 0 { return :corner(right) }

  // That way starts on one chain and ends on the other.
  near = chain_along(line)
  far = near.opposite()
  found = if line.side_of(end_of(view, near)) >= 0 {
    first =
      first_edge(view, near, edge => near.precedes(right, edge.to) and line.side_of(edge.to) >= 0)
    proof has_edge_into(tree, near, first?.from else end_of(view, near))
    proof if first is some(edge) { corner_is_not_passed(tree, near, edge, right) }
    prove first is some(edge) and is_reaching(tree, line, edge)
    first
  } else {
    first = first_edge(view, far, edge => far.precedes(left, edge.to) or line.side_of(edge.to) >= 0)
    proof has_edge_into(tree, far, first?.from else end_of(view, far))
    proof if first is some(edge) { corner_is_not_passed(tree, far, edge, left) }
    prove first is some(edge) and is_reaching(tree, line, edge)
    first
  }

  // The claims rule this panic out, but a `never` would stop a release (IMPORTERS.md, rule 4).
  reaching = found else panic("the boundary goes from one side of the line to the other")
  proof if leftness(line, reaching.to) == 0 { leaves_at_edge_end(tree, line, reaching) }
  if line.side_of(reaching.to) == 0 { :corner(reaching.to) } else { :edge(reaching) }
}

// Whether a line leaves the hull at this place. Where it enters, the reversed line leaves.
pub spec fn is_exit(tree: Tree, line: Arrow, contact: Contact) -> Bool {
  match contact {
    :edge(edge) => tree.has_edge(edge) and leftness(line, edge.from) < 0 < leftness(line, edge.to)
    :corner(corner) => tree.is_corner(corner) and leftness(line, corner) == 0 and every a: Point {
      every b: Point {
        if tree.has(a) and tree.has(b) { meets_line_by(line, corner, a, b) }
      }
    }
  }
}

// Whether `a`, if it's on the line, or the segment from `a` to `b`, if it crosses from the line's
// right to its left, meets the line no later than at `mark`.
pub spec fn meets_line_by(line: Arrow, mark: Point, a: Point, b: Point) -> Bool {
  if leftness(line, a) == 0 {
    return if line.from < line.to { a <= mark } else { mark <= a }
  }

  not (leftness(line, a) < 0 < leftness(line, b)) or leftness(arrow(a, b), mark) <= 0
}

pub fn coordinates(contact: Contact, line: Arrow) -> (Fraction, Fraction) {
  proved require is_cut(contact, line)
  claim is_at(result, contact, line)

  match contact {
    :corner(point) => (whole_number(point.x), whole_number(point.y))
    :edge(edge) => {
      // Each end is weighted by the other's distance from the line.
      from_weight = big_cross(line, Arrow { from: line.from, to: edge.to }).abs()
      to_weight = big_cross(line, Arrow { from: line.from, to: edge.from }).abs()
      total = from_weight.add(to_weight)
      x = from_weight.mul_int(edge.from.x).add(to_weight.mul_int(edge.to.x))
      y = from_weight.mul_int(edge.from.y).add(to_weight.mul_int(edge.to.y))
      place = (reduced(x, total), reduced(y, total))
      proof mean_is_on_both(line, edge, from_weight.value(), to_weight.value(), place)
      place
    }
  }
}

// Whether a contact is a corner, or else an edge with an end on each side of the line.
pub spec fn is_cut(contact: Contact, line: Arrow) -> Bool {
  :edge(edge) = contact else return true
  (from, to) = (leftness(line, edge.from), leftness(line, edge.to))
  from < 0 < to or to < 0 < from
}

// Whether a place is exactly the contact's corner, or exactly on both its edge and the line.
pub spec fn is_at(place: (Fraction, Fraction), contact: Contact, line: Arrow) -> Bool {
  match contact {
    :corner(point) => place.0.is_ratio(point.x, 1) and place.1.is_ratio(point.y, 1)
    :edge(edge) => is_on(place, line) and is_on(place, edge)
  }
}

// This is `leftness(line, place) == 0`, multiplied by both denominators.
spec fn is_on(place: (Fraction, Fraction), line: Arrow) -> Bool {
  (x, y) = place
  across = (x.numerator.value() - line.from.x * x.denominator.value()) * y.denominator.value()
  up = (y.numerator.value() - line.from.y * y.denominator.value()) * x.denominator.value()
  (line.to.x - line.from.x) * up == (line.to.y - line.from.y) * across
}

// An exact coordinate. It's in lowest terms, and its denominator is positive.
pub type Fraction { pub readonly numerator: Integer, pub readonly denominator: Integer }
  claim @denominator.value() > 0

Fraction is Equal

Fraction is Shown {
  fn text(self) -> Text {
    if @denominator.to_int() == 1 { "{@numerator}" } else { "{@numerator}/{@denominator}" }
  }
}

// The nearest float.
pub fn Fraction.to_float(self) -> F64 {
  @numerator.divide_to_float(@denominator) else panic("a coordinate lies between two Ints")
}

spec fn Fraction.is_ratio(self, top: Int, bottom: Int) -> Bool {
  @numerator.value() * bottom == top * @denominator.value()
}

fn whole_number(n: Int) -> Fraction {
  Fraction { numerator: Integer.from_int(n), denominator: Integer.from_int(1) }
}

fn reduced(numerator: Integer, denominator: Integer) -> Fraction {
  // This makes a Fraction, so a `proved require` would stop a release (IMPORTERS.md, rule 2).
  require denominator.sign() > 0
  claim result.is_ratio(numerator.value(), denominator.value())

  common = numerator.magnitude.gcd(denominator.magnitude).to_integer()
  Fraction { numerator: divided(numerator, common), denominator: divided(denominator, common) }
}

// The package `big` doesn't prove its gcd, so this checks that the factor leaves no remainder.
pub fn divided(n: Integer, factor: Integer) -> Integer {
  claim factor.value() != 0 and result.value() * factor.value() == n.value()

  if n.div_rem_floor(factor) is some(division) and division.remainder.is_zero() {
    return division.quotient
  }

  panic("a greatest common divisor divides both numbers")
}
