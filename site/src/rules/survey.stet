// Everything that the surveyor enters, and what it comes to.
import json { Json }
import ./bucking { Plan, is_cut_to_order, yield_of }
import ./mill { Length, Mill }
import ./sighting { Sighting }
import ./stem { Stem, Trunk }

part proofs/survey

pub const max_error = 50

// How far off each angle may be, in tenths of a degree.
pub type AngleError = Int where 1 <= it <= max_error

pub data Survey { sighting: Sighting, trunk: Trunk, mill: Mill, error: AngleError }
pub Survey is Json

// The same trunk and mill, with another sighting.
pub fn Survey.sighted(self, sighting: Sighting) -> Survey { Survey { ..self, sighting } }

pub data Appraisal { tree: Stem, plan: Plan }

pub type Outcome = measured(Appraisal) | refused(sighting.Problem)

pub fn Outcome.appraisal(self) -> Appraisal? {
  match self {
    :measured(appraisal) => appraisal
    :refused(_) => none
  }
}

// Whether the tree is `across` micrometers thick at a height. This goes by what was entered, and
// by none of the stem's code. 355/113 stands for π.
spec fn is_as_thick(trunk: Trunk, height: Int, at: Int, across: Int) -> Bool {
  crown = min(height * trunk.crown / 100, height - 130)
  girth_at = trunk.girth * 1000 * 113 - trunk.taper * (at - 130) * 355
  girth_at_crown = trunk.girth * 1000 * 113 - trunk.taper * (height - crown - 130) * 355
  at <= height
    and girth_at >= across * 355
    and if at > height - crown { girth_at_crown * (height - at) >= across * 355 * crown }
}

pub fn Survey.appraise(self) -> Outcome {
  claim never panics
  claim terminates
  claim (result is :measured(_)) == (@sighting.height() succeeds)
  claim if result is :measured(found) {
    found.tree.trunk == @trunk
      and found.tree.height == @sighting.span()
      and found.plan.height == @sighting.span()
  }

  // The stump is the mill's or the rot, whichever is higher, and is no more than the whole tree.
  claim if result is :measured(found) {
    found.plan.stump == min(max(Int(@mill.stump), @trunk.rot), @sighting.span())
  }

  // The cut is to this survey's own order, and no other choice or order of lengths yields more.
  claim if result is :measured(found) { is_cut_to_order(found.tree, @mill, found.plan) }
  claim if result is :measured(found) {
    every lengths: List<Length> {
      yield_of(found.tree, @mill, found.plan.stump, lengths) <= found.plan.volume()
    }
  }

  // No log that's counted has any wood from below the top of the rot.
  claim if result is :measured(found) {
    every log in found.plan.logs { log.from >= @trunk.rot }
  }

  // No log is counted that the mill would turn away, in the crown or below it.
  claim if result is :measured(found) {
    every log in found.plan.logs {
      is_as_thick(@trunk, found.tree.height, log.to(), @mill.minimum * 1000)
    }
  }

  // No log that the mill would take is left in the top, give or take a micrometer of rounding.
  claim if result is :measured(found) {
    every length in @mill.lengths {
      to = found.plan.height - found.plan.top + @mill.trim + length
      not is_as_thick(@trunk, found.tree.height, to, @mill.minimum * 1000 + 1)
    }
  }

  height = @sighting.height() catch problem { return :refused(problem) }
  tree = Stem { height, trunk: @trunk }
  prove every at in 0..=height {
    if tree.diameter(at) >= @mill.minimum * 1000 {
      is_as_thick(@trunk, height, at, @mill.minimum * 1000)
    } else {
      not is_as_thick(@trunk, height, at, @mill.minimum * 1000 + 1)
    }
  } by {
    diameter_follows_the_entries(tree, at, @mill.minimum * 1000)
  }

  :measured(Appraisal { tree, plan: bucking.best_plan(tree, @mill) })
}
