// Why a hull's corners have just one order.

part of change

pub proof fn order_is_unique(a: [Point], b: [Point]) {
  claim if is_in_order(a)
      and is_in_order(b)
      and every point: Point { a.has(point) == b.has(point) } {
    a == b
  }

  if is_in_order(a) and is_in_order(b) and every point: Point { a.has(point) == b.has(point) } {
    prove every diagonal: Arrow {
      if is_listed_by(diagonal, a) { a == b }
    } by {
      if is_listed_by(diagonal, a) {
        same_members_sorted(a, b, (p, q) => is_listed_before(diagonal, p, q))
      }
    }
  }
}

proof fn filter_is_rising(points: [Point], keep: fn(Point) -> Bool) {
  require is_rising(points)
  claim is_rising(points.filter(keep))
}

proof fn halves_are_in_order(diagonal: Arrow, lower: [Point], upper: [Point]) {
  require is_rising(lower), is_rising(upper), lower.has(diagonal.from), lower.has(diagonal.to)
  require every corner in lower {
    diagonal.from <= corner <= diagonal.to and leftness(diagonal, corner) <= 0
  }

  require every corner in upper {
    diagonal.from <= corner <= diagonal.to and leftness(diagonal, corner) > 0
  }

  claim is_listed_by(diagonal, lower + upper.reversed())
}
