import random
import ./samples { Cell, Layout, at }

// Checks each branch's order, balance and bridges against all its points, and returns those.
fn Tree.checked_points(self) -> List<Point> {
  match self {
    :leaf(point) => [point]
    :branch(branch) => {
      left = branch.left.checked_points()
      right = branch.right.checked_points()
      expect left.all(point => point <= branch.split) and right.all(point => point > branch.split)
      expect (branch.left.height() - branch.right.height()).abs() <= 1
      expect branch.height == max(branch.left.height(), branch.right.height()) + 1
      expect left.has(branch.lower.from) and right.has(branch.lower.to)
      expect right.has(branch.upper.from) and left.has(branch.upper.to)
      points = left + right
      for bridge in [branch.lower, branch.upper] {
        for point in points {
          is_between = (bridge.from <= point <= bridge.to) or (bridge.to <= point <= bridge.from)
          expect bridge.side_of(point) >= if is_between { 0 } else { 1 }
        }
      }

      points
    }
  }
}

test "edits keep the tree ordered, balanced and bridged" (
  layout: Layout,
  start: Cell,
  cells: List<Cell>,
) {
  var tree = Tree.leaf(layout.place(start)), points: List<Point> = [layout.place(start)]
  for cell in cells {
    point = layout.place(cell)
    if not points.has(point) {
      tree.insert(point)
      points.push(point)
    } else if points.size > 1 {
      tree.remove(point)
      points.retain(other => other != point)
    }

    expect tree.checked_points() == points.sorted()
  }
}

test "points that come in order make a shallow tree" {
  step = each(1, -1)
  var tree = Tree.leaf(at(0, 0))
  for n in 1..1024 { tree.insert(at(n * step, n * n)) }
  expect tree.checked_points().size == 1024
  expect tree.height() == 10
}

// Generated lists are short, so this is the test that reaches rotations high in a tree.
test "a large tree stays sound while it's filled and emptied in any order" {
  var rng = random.new(each(1, 2, 3))
  var points = List.filled_by(144, n => at(n / 12, n % 12 + (n / 12 - 6).pow(2) / 4))
  rng.shuffle(edit points)
  var tree = Tree.leaf(points[0])
  for count in 1..points.size {
    tree.insert(points[count])
    expect tree.checked_points() == points[..count + 1].sorted()
  }

  rng.shuffle(edit points)
  for count in reverse 1..points.size {
    tree.remove(points[count])
    expect tree.checked_points() == points[..count].sorted()
  }
}
