// What the tallied trees come to, with one mill and one error for them all.
import ./bucking { Plan }
import ./mill { Mill }
import ./spread { Range, volume_range }
import ./survey { AngleError, Survey }
import ./tally { Tree }

// All that the figures depend on.
pub data Stand { trees: List<Tree>, mill: Mill, error: AngleError }

// The range is that of the volume, and is none if the tree is unsure.
pub data CutTree { tree: Tree, plan: Plan, range: Range? }

// Whether these are the figures that the page gives if the tree's entries are typed in.
spec fn is_as_if_alone(cut: CutTree, mill: Mill, error: AngleError) -> Bool {
  alone = Survey { sighting: cut.tree.sighting, trunk: cut.tree.trunk, mill, error }
  alone.appraise().appraisal()?.plan == cut.plan and volume_range(alone) == cut.range
}

fn cut_tree(tree: Tree, mill: Mill, error: AngleError) -> CutTree {
  claim never panics
  claim result.tree == tree and is_as_if_alone(result, mill, error)

  survey = Survey { sighting: tree.sighting, trunk: tree.trunk, mill, error }
  found = survey.appraise().appraisal() else panic("only a tree can be tallied")
  CutTree { tree, plan: found.plan, range: volume_range(survey) }
}

pub type CutStand {
  pub readonly trees: List<CutTree>,
  pub readonly mill: Mill,
  pub readonly error: AngleError,
}
  claim every cut in @trees { is_as_if_alone(cut, @mill, @error) }

fn CutStand.reusable(self, tree: Tree, stand: Stand) -> read CutTree? {
  if @mill != stand.mill or @error != stand.error { return none }
  @trees.first_where(cut => cut.tree == tree)
}

// How many of the trees would have to be cut afresh.
pub fn Stand.count_uncut(self, earlier: CutStand?) -> Int {
  @trees.count(tree => earlier?.reusable(tree, self) is none)
}

// A tree isn't cut again if its figures in `earlier` still hold.
pub fn Stand.cut(self, earlier: CutStand? = none) -> CutStand {
  claim never panics
  claim result.mill == @mill and result.error == @error
  claim result.trees.map(cut => cut.tree) == @trees

  trees = @trees.map(tree => {
    if earlier?.reusable(tree, self) is some(known) { return copy known }
    cut_tree(tree, @mill, @error)
  })

  CutStand { trees, mill: @mill, error: @error }
}

// A tree's figures are the same in any two tallies, whatever rot the other trees have.
pub proof fn other_trees_change_nothing(one: CutStand, other: CutStand) {
  require one.mill == other.mill and one.error == other.error
  claim every here in one.trees {
    every there in other.trees {
      if here.tree == there.tree { here == there }
    }
  }
}
