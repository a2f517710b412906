// Reads a tree, or just its points in a range of x, without changing or copying it.
//
// A range's points are those of a few whole subtrees, two for each level at most. A section borrows
// those, and joins them with bridges of its own. Sharing subtrees through a Frozen would take less
// code, but then a hull couldn't be a constant, and an edit in a pool task would copy its path.

part of tree

pub type Section = whole(read Tree) | joint(Joint)

// What's left of a branch that has lost some of its points, but has some in each child.
pub type Joint {
  left: Section,
  right: Section,
  split: Point,
  height: u16,  // The branch's, which may be more than the joint needs.
  lower: Arrow,
  upper: Arrow,
}

// The points whose x is from `low` to `high`. Returns none if there aren't any. A limit that's none
// leaves out nothing.
pub fn section_of(tree: Tree, low: Int?, high: Int?) -> Section? {
  proved require tree.is_sound() and tree.is_layered()
  claim every point: Point {
    (result is some(section) and section.tree().has(point))
      == (tree.has(point) and is_in_range(point, low, high))
  }

  claim if result is some(section) {
    section.tree().is_sound()
      and section.tree().is_layered()
      and section.tree().height() <= tree.height()
  }

  if low is none and high is none { return :whole(tree) }
  match tree {
    :leaf(point) => {
      if (low is some(x) and point.x < x) or (high is some(x) and x < point.x) { return none }
      :whole(tree)
    }
    :branch(branch) => {
      // Points whose x is the split's may be on either side.
      if low is some(x) and branch.split.x < x { return section_of(branch.right, low, high) }
      if high is some(x) and x < branch.split.x { return section_of(branch.left, low, high) }

      // Each child now needs one limit at most, so only two paths are followed to their ends.
      left = section_of(branch.left, low, none) else return section_of(branch.right, none, high)
      right = section_of(branch.right, none, high) else return left
      lower = find_bridge(:lower, left.view(), branch.split, right.view())
      upper = find_bridge(:upper, right.view(), branch.split, left.view())
      :joint(Joint { left, right, split: branch.split, height: branch.height, lower, upper })
    }
  }
}

// A node of a tree or of a section. The searches take one of these, so that they serve both. It's a
// trait because testing a variant's case at each step slowed edits by up to a quarter.
pub trait View: Copy {
  // A leaf's point. It's none at a branch.
  point(self) -> Point?

  // No path down from here is longer than this.
  height(self) -> Int

  // The child whose points the chain reaches first.
  first(take self, chain: Chain) -> Self
    proved require @tree() is :branch(_)
    claim (old self).tree() is :branch(branch) and result.tree() == branch.first(chain)

  bridge(self, chain: Chain) -> Arrow
    proved require @tree() is :branch(_)
    claim @tree() is :branch(branch) and result == branch.bridge(chain)

  // The tree that this would be if it were copied out. All that's proved of trees holds of it.
  spec tree(self) -> Tree
}

pub fn View.second(take self, chain: Chain) -> Self {
  proved require @tree() is :branch(_)
  claim (old self).tree() is :branch(branch) and result.tree() == branch.second(chain)

  @first(chain.opposite())
}

pub type TreeView { root: read Tree }

pub fn Tree.view(self) -> TreeView { TreeView { root: self } }

pub TreeView is View {
  fn point(self) -> Point? {
    if @root is :leaf(point) { point } else { none }
  }

  fn height(self) -> Int { @root.height() }

  fn first(take self, chain: Chain) -> TreeView {
    :branch(branch) = @root else never
    branch.first(chain).view()
  }

  fn bridge(self, chain: Chain) -> Arrow {
    :branch(branch) = @root else never
    branch.bridge(chain)
  }

  spec fn tree(self) -> Tree { @root }
}

pub type SectionView = whole(TreeView) | joint(read Joint)

pub fn Section.view(self) -> SectionView {
  claim result.tree() == @tree()

  match self {
    :whole(tree) => :whole(tree.view())
    :joint(joint) => :joint(joint)
  }
}

pub SectionView is View {
  fn point(self) -> Point? {
    if self is :whole(view) { view.point() } else { none }
  }

  fn height(self) -> Int {
    match self {
      :whole(view) => view.height()
      :joint(joint) => joint.height
    }
  }

  fn first(take self, chain: Chain) -> SectionView {
    match self {
      :whole(view) => :whole(view.first(chain))
      :joint(joint) => if chain == :lower { joint.left.view() } else { joint.right.view() }
    }
  }

  fn bridge(self, chain: Chain) -> Arrow {
    match self {
      :whole(view) => view.bridge(chain)
      :joint(joint) => if chain == :lower { joint.lower } else { joint.upper }
    }
  }

  spec fn tree(self) -> Tree {
    match self {
      :whole(view) => view.root
      :joint(joint) => Section.joint(joint).tree()
    }
  }
}

// The claims above are written in terms of these definitions, which are never compiled.

pub spec fn is_in_range(point: Point, low: Int?, high: Int?) -> Bool {
  (if low is some(x) { x <= point.x }) and if high is some(x) { point.x <= x }
}

pub spec fn Section.tree(self) -> Tree {
  match self {
    :whole(tree) => tree
    :joint(joint) => :branch(Branch {
      left: joint.left.tree(),
      right: joint.right.tree(),
      split: joint.split,
      height: joint.height,
      lower: joint.lower,
      upper: joint.upper,
    })
  }
}
