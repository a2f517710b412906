// Where a line crosses the hull.

import big { Integer }
import ./geometry { Arrow, Point, big_cross }
import ./outline { chain_along, end_of, first_edge, rightmost }
import ./tree { Tree }

// A place on the boundary: a corner, or somewhere strictly between an edge's ends. Edges point
// counterclockwise.
pub type Contact = corner(Point) | edge(Arrow)

// Where a line first meets the hull, and where it last does. A line that grazes a corner has that
// as both, and one that runs along an edge has the edge's two corners.
pub type Crossing { line: Arrow, pub readonly entry: Contact, pub readonly exit: Contact }

Crossing is Equal

// Returns none if the line misses. Its two points have to differ.
pub fn find(tree: Tree, line: Arrow) -> Crossing? {
  proved require tree.is_sound() and line.from != line.to

  backward = Arrow { from: line.to, to: line.from }
  right = rightmost(tree, line)
  left = rightmost(tree, backward)
  if line.side_of(right) > 0 or line.side_of(left) < 0 { return none }

  Crossing {
    line,
    entry: exit_of(tree, backward, left, right),
    exit: exit_of(tree, line, right, left),
  }
}

// A line leaves the hull where the boundary first reaches it, on the way from the corner that's
// farthest to the line's right to the one that's farthest to its left.
fn exit_of(tree: Tree, line: Arrow, right: Point, left: Point) -> Contact {
  proved require tree.is_sound() and line.from != line.to

  if line.side_of(right) == 0 { return :corner(right) }

  // That way starts on one chain and ends on the other.
  near = chain_along(line)
  far = near.opposite()
  found = if line.side_of(end_of(tree, near)) >= 0 {
    first_edge(tree, near, edge => near.precedes(right, edge.to) and line.side_of(edge.to) >= 0)
  } else {
    first_edge(tree, far, edge => far.precedes(left, edge.to) or line.side_of(edge.to) >= 0)
  }

  reaching = found else panic("the boundary goes from one side of the line to the other")
  if line.side_of(reaching.to) == 0 { :corner(reaching.to) } else { :edge(reaching) }
}

// The coordinates of `entry`, as (x, y).
pub fn Crossing.entry_point(self) -> (Fraction, Fraction) { coordinates(@entry, @line) }

// The coordinates of `exit`, as (x, y).
pub fn Crossing.exit_point(self) -> (Fraction, Fraction) { coordinates(@exit, @line) }

fn coordinates(contact: Contact, line: Arrow) -> (Fraction, Fraction) {
  match contact {
    :corner(point) => (whole_number(point.x), whole_number(point.y))
    :edge(edge) => {
      // Each end is weighted by the other's distance from the line.
      from_weight = big_cross(line, Arrow { from: line.from, to: edge.to }).abs()
      to_weight = big_cross(line, Arrow { from: line.from, to: edge.from }).abs()
      total = from_weight.add(to_weight)
      x = from_weight.mul_int(edge.from.x).add(to_weight.mul_int(edge.to.x))
      y = from_weight.mul_int(edge.from.y).add(to_weight.mul_int(edge.to.y))
      (reduced(x, total), reduced(y, total))
    }
  }
}

// An exact coordinate. It's in lowest terms, and its denominator is positive.
pub type Fraction { pub readonly numerator: Integer, pub readonly denominator: Integer }

Fraction is Equal

Fraction is Shown {
  fn text(self) -> Text {
    if @denominator.to_int() == 1 { "{@numerator}" } else { "{@numerator}/{@denominator}" }
  }
}

// The nearest float.
pub fn Fraction.to_float(self) -> F64 {
  @numerator.divide_to_float(@denominator) else panic("a coordinate lies between two Ints")
}

fn whole_number(n: Int) -> Fraction {
  Fraction { numerator: Integer.from_int(n), denominator: Integer.from_int(1) }
}

fn reduced(numerator: Integer, denominator: Integer) -> Fraction {
  common = numerator.magnitude.gcd(denominator.magnitude).to_integer()
  Fraction { numerator: divided(numerator, common), denominator: divided(denominator, common) }
}

fn divided(n: Integer, factor: Integer) -> Integer {
  n.div_rem_floor(factor)?.quotient else panic("a crossed edge's ends aren't on the line")
}
