// The trees that have been recorded, each under its own number.
import json { Json }
import ./sighting { Problem, Sighting }
import ./stem { Trunk }
import ./survey { Survey }

pub const max_number = 9999
pub const max_trees = 500

pub type Number = Int where 1 <= it <= max_number

// Only what was measured is kept, since the figures depend on the mill and the error.
pub data Tree { number: Number, sighting: Sighting, trunk: Trunk } where sighting.makes_a_tree()
pub Tree is Json

pub type Tally { pub readonly trees: List<Tree> }
  claim @trees.size <= max_trees
  // The trees are in order, and no number is used twice.
  // allow(slow-guard): there are at most 500.
  claim every later in 0..@trees.size {
    every earlier in 0..later { @trees[earlier].number < @trees[later].number }
  }

pub Tally is Json

pub type Refusal = bad_number | used(Number) | no_tree(Problem) | full

pub fn Tally.new() -> Tally { Tally { trees: [] } }

pub fn Tally.has(self, number: Int) -> Bool { @trees.any(tree => tree.number == number) }

// The number to offer for the next tree.
pub fn Tally.next_number(self) -> Number {
  claim not @has(result)

  highest = @trees.last()?.number else return 1
  if highest < max_number { return highest + 1 }
  for number in 1..max_number {
    if not @has(number) { return number }
  }

  panic("there are fewer trees than numbers")
}

// Only digits make a number. Read as the other fields are, "1,000" would be tree 1.
pub fn tree_of(survey: Survey, typed: Str) -> Tree {
  claim if succeeds {
    (result.sighting, result.trunk) == (survey.sighting, survey.trunk)
  }

  digits = typed.trim().parse_digits(10) else fail Refusal.bad_number
  number = Number.of(digits) else fail Refusal.bad_number
  _ = survey.sighting.height() catch problem { fail Refusal.no_tree(problem) }
  Tree { number, sighting: survey.sighting, trunk: survey.trunk }
}

pub fn Tally.adding(self, tree: Tree) -> Tally {
  claim fails == (@has(tree.number) or @trees.size == 500)
  claim if succeeds { result.trees.size == @trees.size + 1 }
  claim if succeeds {
    every other: Tree {
      result.trees.has(other) == (other == tree or @trees.has(other))
    }
  }

  if @trees.size == max_trees { fail Refusal.full }
  if @has(tree.number) { fail Refusal.used(tree.number) }
  var trees = @trees
  trees.insert(@trees.find_where(other => other.number > tree.number) else @trees.size, tree)
  Tally { trees }
}

pub fn Tally.without(self, number: Int) -> Tally {
  claim every tree: Tree {
    result.trees.has(tree) == (@trees.has(tree) and tree.number != number)
  }

  var trees = @trees
  if trees.find_where(tree => tree.number == number) is some(at) { _ = trees.remove(at) }
  Tally { trees }
}
