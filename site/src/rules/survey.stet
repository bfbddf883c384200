// Everything that the surveyor enters, and what it comes to.
import json { Json }
import ./bucking { Plan }
import ./mill { Mill }
import ./sighting { Sighting }
import ./stem { Stem, Trunk }

pub const max_error = 50

// How far off each angle may be, in tenths of a degree.
pub type AngleError = Int where 1 <= it <= max_error

pub data Survey { sighting: Sighting, trunk: Trunk, mill: Mill, error: AngleError }
pub Survey is Json

// The same trunk and mill, with another sighting.
pub fn Survey.sighted(self, sighting: Sighting) -> Survey { Survey { ..self, sighting } }

pub data Appraisal { tree: Stem, plan: Plan }

pub type Outcome = measured(Appraisal) | refused(sighting.Problem)

pub fn Outcome.appraisal(self) -> Appraisal? {
  match self {
    :measured(appraisal) => appraisal
    :refused(_) => none
  }
}

pub fn Survey.appraise(self) -> Outcome {
  claim (result is :measured(_)) == (@sighting.height() succeeds)
  claim if result is :measured(found) {
    found.tree.trunk == @trunk
      and found.tree.height == @sighting.span()
      and found.plan.height == @sighting.span()
  }

  // Going by the tape and the taper alone, no log is counted that the mill would turn away.
  claim if result is :measured(found) {
    every log in found.plan.logs {
      narrowing = @trunk.taper * (log.to() - 130)
      @trunk.girth * 1000 * 113 >= (@mill.minimum * 1000 + narrowing) * 355
    }
  }

  height = @sighting.height() catch problem { return :refused(problem) }
  tree = Stem { height, trunk: @trunk }
  :measured(Appraisal { tree, plan: bucking.best_plan(tree, @mill) })
}
