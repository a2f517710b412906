// Why what's proved of a tree's answers is what a Hull and a Zoom promise.

part of hull

proof fn positions_are_in_tree<K: Key + Copy + Owned>(hull: Hull<K>) {
  claim every key: K {
    if hull.position_of(key) is some(position) {
      hull.places.has(position, key) and hull.places.tree is some(tree) and tree.has(position)
    }
  }
}

// Turned a quarter left, a direction has the farthest point on its right.
proof fn rightmost_is_farthest(corner: Point, direction: Point) {
  spec heading = Arrow { from: Point { x: direction.y, y: 0 }, to: Point { x: 0, y: direction.x } }
  claim every point: Point {
    if outline.is_as_far_right(corner, point, heading) { is_as_far(corner, point, direction) }
  }
}

// Where a line leaves the tree's hull, it leaves the polygon of its corners.
proof fn exit_is_on_ring(zoom: Zoom, line: Arrow, contact: Contact) {
  claim if zoom.section is some(section)
      and crossing.is_exit(section.tree(), line, contact)
      and zoom.corners() returns ring {
    leaves_at(contact, line, ring)
  }
}
