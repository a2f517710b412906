// Reads a tree, or just its points in a range of x, without changing or copying it.
//
// A range's points are those of a few whole subtrees, two for each level at most. A section borrows
// those, and joins them with bridges of its own. Sharing subtrees through a Frozen would take less
// code, but then a hull couldn't be a constant, and an edit in a pool task would copy its path.

part of tree

pub type Section = whole(read Tree) | joint(Joint)

// What's left of a branch that has lost some of its points, but has some in each child.
pub type Joint {
  left: Section,
  right: Section,
  split: Point,
  height: u16,  // The branch's, which may be more than the joint needs.
  lower: Arrow,
  upper: Arrow,
}

// A node of a tree or of a section. The searches take one of these, so that they serve both.
pub type View = leaf(Point) | branch(Fork)

pub type Fork = stored(read Branch) | joint(read Joint)

// The points whose x is from `low` to `high`. Returns none if there aren't any. A limit that's none
// leaves out nothing.
pub fn section_of(tree: Tree, low: Int?, high: Int?) -> Section? {
  proved require tree.is_sound() and tree.is_layered()
  claim every point: Point {
    (result is some(section) and section.tree().has(point))
      == (tree.has(point) and is_in_range(point, low, high))
  }

  claim if result is some(section) {
    section.tree().is_sound()
      and section.tree().is_layered()
      and section.tree().height() <= tree.height()
  }

  if low is none and high is none { return :whole(tree) }
  match tree {
    :leaf(point) => {
      if (low is some(x) and point.x < x) or (high is some(x) and x < point.x) { return none }
      :whole(tree)
    }
    :branch(branch) => {
      // Points whose x is the split's may be on either side.
      if low is some(x) and branch.split.x < x { return section_of(branch.right, low, high) }
      if high is some(x) and x < branch.split.x { return section_of(branch.left, low, high) }

      // Each child now needs one limit at most, so only two paths are followed to their ends.
      left = section_of(branch.left, low, none) else return section_of(branch.right, none, high)
      right = section_of(branch.right, none, high) else return left
      lower = find_bridge(:lower, left.view(), branch.split, right.view())
      upper = find_bridge(:upper, right.view(), branch.split, left.view())
      :joint(Joint { left, right, split: branch.split, height: branch.height, lower, upper })
    }
  }
}

pub fn Tree.view(self) -> View {
  claim result.tree() == self

  match self {
    :leaf(point) => :leaf(point)
    :branch(branch) => :branch(:stored(branch))
  }
}

pub fn Section.view(self) -> View {
  claim result.tree() == @tree()

  match self {
    :whole(tree) => tree.view()
    :joint(joint) => :branch(:joint(joint))
  }
}

// No path down from here is longer than this.
pub fn View.height(self) -> Int {
  claim result == @tree().height()

  match self {
    :leaf(_) => 0
    :branch(:stored(branch)) => branch.height
    :branch(:joint(joint)) => joint.height
  }
}

// The child whose points the chain reaches first.
pub fn Fork.first(self, chain: Chain) -> View {
  claim result.tree() == @branch().first(chain)

  match self {
    :stored(branch) => branch.first(chain).view()
    :joint(joint) => if chain == :lower { joint.left.view() } else { joint.right.view() }
  }
}

pub fn Fork.second(self, chain: Chain) -> View {
  claim result.tree() == @branch().second(chain)

  @first(chain.opposite())
}

pub fn Fork.bridge(self, chain: Chain) -> Arrow {
  claim result == @branch().bridge(chain)

  match self {
    :stored(branch) => branch.bridge(chain)
    :joint(joint) => if chain == :lower { joint.lower } else { joint.upper }
  }
}

// The claims above are written in terms of these definitions, which are never compiled.

pub spec fn is_in_range(point: Point, low: Int?, high: Int?) -> Bool {
  (if low is some(x) { x <= point.x }) and if high is some(x) { point.x <= x }
}

// The tree that a section would be if it were copied out. All that's proved of trees holds of it.
pub spec fn Section.tree(self) -> Tree {
  match self {
    :whole(tree) => tree
    :joint(joint) => :branch(Branch {
      left: joint.left.tree(),
      right: joint.right.tree(),
      split: joint.split,
      height: joint.height,
      lower: joint.lower,
      upper: joint.upper,
    })
  }
}

pub spec fn View.tree(self) -> Tree {
  match self {
    :leaf(point) => :leaf(point)
    :branch(fork) => :branch(fork.branch())
  }
}

pub spec fn Fork.branch(self) -> Branch {
  match self {
    :stored(branch) => branch
    :joint(joint) => Branch {
      left: joint.left.tree(),
      right: joint.right.tree(),
      split: joint.split,
      height: joint.height,
      lower: joint.lower,
      upper: joint.upper,
    }
  }
}
