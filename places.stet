// The positions that have keys, and the tree that's kept over them.

import ./change { Change }
import ./geometry { Point, are_distinct }
import ./outline
import ./tree { Tree }

pub type Places<K: Key + Copy + Owned> {
  pub readonly keys: Map<Point, Set<K>>,
  pub readonly tree: Tree?,
}
  claim every _, keys in @keys { not keys.is_empty() }
  claim if @tree is some(tree) { tree.is_sound() and tree.is_balanced() }

  // The tree has exactly the positions that have a key.
  claim every point: Point {
    @keys.has(point) == (@tree is some(tree) and tree.has(point))
  }

pub fn Places.new() -> Places<K> { Places { keys: Map(), tree: none } }

pub spec fn Places.has(self, point: Point, key: K) -> Bool {
  @keys.get(point) is some(keys) and keys.has(key)
}

pub spec fn Places.is_corner(self, point: Point) -> Bool {
  @tree is some(tree) and tree.is_corner(point)
}

// Whether a change lists just the corners that differ, each of them once.
pub spec fn is_report<K: Key + Copy + Owned>(
  change: Change,
  before: Places<K>,
  after: Places<K>,
) -> Bool {
  are_distinct(change.exposed) and are_distinct(change.hidden) and every point: Point {
    change.exposed.has(point) == (after.is_corner(point) and not before.is_corner(point))
      and change.hidden.has(point) == (before.is_corner(point) and not after.is_corner(point))
  }
}

pub fn Places.keys_between(self, low: Int, high: Int) -> List<(K, Point)> {
  claim every key: K {
    every point: Point {
      result.has((key, point)) == (@has(point, key) and low <= point.x <= high)
    }
  }

  claim is_listing(result)

  tree = @tree else return []
  points = tree.points_between(low, high)
  var listed = List<(K, Point)>()
  for done, point in points {
    invariant every entry in listed { @has(entry.1, entry.0) and points[..done].has(entry.1) }
    invariant every place in points[..done] {
      every key: K {
        if @has(place, key) { listed.has((key, place)) }
      }
    }

    // The claims rule this panic out, but an index would stop a release (IMPORTERS.md, rule 4).
    keys = @keys.get(point) else panic("a point in the tree has keys")
    listed.extend(paired(keys, point))
  }

  listed
}

fn paired<K: Key + Copy + Owned>(keys: Set<K>, point: Point) -> List<(K, Point)> {
  claim every entry in result { keys.has(entry.0) and entry.1 == point }
  claim every key in keys { result.has((key, point)) }
  claim is_listing(result)

  keys.map(key => (key, point))
}

// Whether the points are in order, and no key is listed twice with the same one.
pub spec fn is_listing<K: Key + Copy + Owned>(listed: [(K, Point)]) -> Bool {
  every j in 0..listed.size {
    every i in 0..j { listed[i].1 <= listed[j].1 and listed[i] != listed[j] }
  }
}

pub fn Places.occupy(edit self, point: Point, key: K) -> Change {
  claim is_report(result, old self, self)
  claim if (old @keys).has(point) { result.is_empty() and identical(@tree, old @tree) }
  claim every place: Point {
    every other: K {
      @has(place, other) == ((old self).has(place, other) or (place == point and other == key))
    }
  }

  if edit @keys.get(point) is some(keys) {
    keys.add(key)
    return Change {}
  }

  covered = corners_hidden_by(@tree, point)
  @keys[point] = Set.of([key])
  if edit @tree is some(tree) { tree.insert(point) } else { @tree = :leaf(point) }
  hidden = covered else return Change {}
  Change { exposed: [point], hidden }
}

pub fn Places.vacate(edit self, point: Point, key: K) -> Change {
  proved require @has(point, key)
  claim is_report(result, old self, self)
  claim if @keys.has(point) { identical(@tree, old @tree) }
  claim result.is_empty() or (result.hidden.has(point) and not @keys.has(point))
  claim every corner in result.hidden { not @keys.has(corner) }
  claim every corner in result.exposed { @keys.has(corner) }
  claim every place: Point {
    if @keys.has(place) { (old @keys).has(place) }
  }

  claim every place: Point {
    every other: K {
      @has(place, other) == ((old self).has(place, other) and (place != point or other != key))
    }
  }

  // The claims rule this panic out, but an index would stop a release (IMPORTERS.md, rule 4).
  edit keys = @keys.get(point) else panic("a key's position is occupied")
  keys.swap_remove(key)
  if not keys.is_empty() { return Change {} }

  @keys.swap_remove(point)
  if edit @tree is some(tree) and tree is :branch(_) { tree.remove(point) } else { @tree = none }

  // A removal exposes just what putting the point back would hide.
  exposed = corners_hidden_by(@tree, point) else return Change {}
  Change { exposed, hidden: [point] }
}

// Vacates each of these, and reports the net effect.
pub fn Places.vacate_all(edit self, listed: [(K, Point)]) -> Change {
  proved require is_listing(listed) and every entry in listed { @has(entry.1, entry.0) }
  claim is_report(result, old self, self)
  claim every place: Point {
    every key: K {
      @has(place, key) == ((old self).has(place, key) and not listed.has((key, place)))
    }
  }

  // A removal hides no corner but the one that it takes away. So a point is exposed once at most,
  // and only hidden after that, and the changes can be added up at the end. Doing it as they came
  // would take quadratic time.
  var exposed = List<Point>(), hidden = List<Point>()
  for done, (key, point) in listed {
    invariant every place: Point {
      every other: K {
        @has(place, other)
          == ((old self).has(place, other) and not listed[..done].has((other, place)))
      }
    }

    invariant is_tally(exposed, hidden, old self, self)

    change = @vacate(point, key)
    exposed.extend(change.exposed)
    hidden.extend(change.hidden)
  }

  proof if @tree is some(tree) { outline.corners_are_points(tree) }

  Change { exposed }.followed_by(Change { hidden })
}

// Takes the listed keys out of a map of their positions.
pub fn forget<K: Key + Copy + Owned>(edit positions: Map<K, Point>, listed: [(K, Point)]) {
  proved require every entry in listed { positions.has(entry.0) }
  proved require every j in 0..listed.size {
    every i in 0..j { listed[i].0 != listed[j].0 }
  }

  claim positions.size == (old positions).size - listed.size
  claim every key: K {
    positions.get(key)
      == if any entry in listed { entry.0 == key } { none } else { (old positions).get(key) }
  }

  for done, (key, _) in listed {
    invariant every other: K {
      positions.get(other)
        == if any entry in listed[..done] { entry.0 == other } {
          none
        } else {
          (old positions).get(other)
        }
    }

    positions.swap_remove(key)
  }
}

// Whether these are all the corners that some removals exposed, and all that they took away.
spec fn is_tally<K: Key + Copy + Owned>(
  exposed: [Point],
  hidden: [Point],
  before: Places<K>,
  after: Places<K>,
) -> Bool {
  are_distinct(exposed) and are_distinct(hidden) and every point: Point {
    not (before.is_corner(point) and exposed.has(point))
      and (before.is_corner(point) or exposed.has(point))
        == (after.is_corner(point) or hidden.has(point))
      and not (hidden.has(point) and after.keys.has(point))
  }
}

// Returns none if the point wouldn't be a corner.
fn corners_hidden_by(tree: Tree?, point: Point) -> List<Point>? {
  proved require if tree is some(root) {
    root.is_sound() and root.is_balanced() and not root.has(point)
  }

  proof if tree is some(root) { outline.corners_are_points(root) }
  if tree is some(root) { outline.corners_hidden_by(root.view(), point) } else { some([]) }
}
