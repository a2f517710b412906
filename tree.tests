import random
import ./samples { Cell, Layout, at }

// Checks each branch's order, balance and bridges against all its points, and returns those.
fn Tree.checked_points(self) -> List<Point> {
  match self {
    :leaf(point) => [point]
    :branch(branch) => {
      left = branch.left.checked_points()
      right = branch.right.checked_points()
      expect left.all(point => point <= branch.split) and right.all(point => point > branch.split)
      expect (branch.left.height() - branch.right.height()).abs() <= 1
      expect branch.height == max(branch.left.height(), branch.right.height()) + 1
      expect_bridges(branch.lower, branch.upper, left, right)
      left + right
    }
  }
}

// The same for a section, which needn't be balanced.
fn Section.checked_points(self) -> List<Point> {
  match self {
    :whole(tree) => tree.checked_points()
    :joint(joint) => {
      left = joint.left.checked_points()
      right = joint.right.checked_points()
      expect left.all(point => point <= joint.split) and right.all(point => point > joint.split)
      expect joint.height > max(joint.left.view().height(), joint.right.view().height())
      expect_bridges(joint.lower, joint.upper, left, right)
      left + right
    }
  }
}

fn expect_bridges(lower: Arrow, upper: Arrow, left: List<Point>, right: List<Point>) {
  expect left.has(lower.from) and right.has(lower.to)
  expect right.has(upper.from) and left.has(upper.to)
  for bridge in [lower, upper] {
    for point in left + right {
      is_between = (bridge.from <= point <= bridge.to) or (bridge.to <= point <= bridge.from)
      expect bridge.side_of(point) >= if is_between { 0 } else { 1 }
    }
  }
}

fn Section.joint_count(self) -> Int {
  :joint(joint) = self else return 0
  joint.left.joint_count() + joint.right.joint_count() + 1
}

// Twelve columns of twelve points, which sag in the middle.
fn shuffled_columns(edit rng: random.Rng) -> List<Point> {
  var points = List.filled_by(144, n => at(n / 12, n % 12 + (n / 12 - 6).pow(2) / 4))
  rng.shuffle(edit points)
  points
}

test "edits keep the tree ordered, balanced and bridged" (
  layout: Layout,
  start: Cell,
  cells: List<Cell>,
) {
  var tree = Tree.leaf(layout.place(start)), points: List<Point> = [layout.place(start)]
  for cell in cells {
    point = layout.place(cell)
    if not points.has(point) {
      tree.insert(point)
      points.push(point)
    } else if points.size > 1 {
      tree.remove(point)
      points.retain(other => other != point)
    }

    expect tree.checked_points() == points.sorted()
  }
}

test "points that come in order make a shallow tree" {
  step = each(1, -1)
  var tree = Tree.leaf(at(0, 0))
  for n in 1..1024 { tree.insert(at(n * step, n * n)) }
  expect tree.checked_points().size == 1024
  expect tree.height() == 10
}

// Generated lists are short, so this is the test that reaches rotations high in a tree.
test "a large tree stays sound while it's filled and emptied in any order" {
  var rng = random.new(each(1, 2, 3))
  var points = shuffled_columns(edit rng)
  var tree = Tree.leaf(points[0])
  for count in 1..points.size {
    tree.insert(points[count])
    expect tree.checked_points() == points[..count + 1].sorted()
  }

  rng.shuffle(edit points)
  for count in reverse 1..points.size {
    tree.remove(points[count])
    expect tree.checked_points() == points[..count].sorted()
  }
}

// The removals leave splits that aren't points, and each column straddles several splits.
test "a section has just its range's points, joined by a few true bridges" {
  var rng = random.new(each(1, 2, 3))
  var points = shuffled_columns(edit rng)
  var tree = Tree.leaf(points[0])
  for point in points[1..] { tree.insert(point) }
  for point in points.split_off(each(2, 12, 100)) { tree.remove(point) }

  for low in -1..=12 {
    for high in -1..=12 {
      section = section_of(tree, low, high)
      expect (section?.checked_points() else [])
        == points.filter(point => low <= point.x <= high).sorted()
      expect (section?.joint_count() else 0) < 2 * tree.height()
    }
  }
}
