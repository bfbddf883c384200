// The nine cases: the answer if each true angle is as entered, or higher or lower by the error.
import ./sighting { Angle, Sighting }
import ./survey { AngleError, Appraisal, Survey }

pub table Slip | sign: Int {
  higher       | 1
  as_read      | 0
  lower        | -1
}

pub data Misreading { top: Slip, base: Slip }

// The top is higher in the first row, and the base is lower in the first column, so the tree is
// tallest in the first case and shortest in the last.
pub const misreadings: List<Misreading> =
  Slip.all.flat_map(top => Slip.all.reversed().map(base => Misreading { top, base }))

pub const as_read = Misreading { top: :as_read, base: :as_read }

spec fn shift(slip: Slip, error: Int) -> Int {
  match slip {
    :higher => error
    :as_read => 0
    :lower => -error
  }
}

// It's none if an angle would pass the vertical.
pub fn Misreading.apply(self, sighting: Sighting, error: AngleError) -> Sighting? {
  spec top = sighting.top + shift(@top, error)
  spec base = sighting.base + shift(@base, error)
  claim (result is none) == (top.abs() >= 900 or base.abs() >= 900)
  claim if result is some(shifted) {
    (shifted.distance, shifted.tape) == (sighting.distance, sighting.tape)
      and shifted.top == top
      and shifted.base == base
  }

  Sighting {
    ..sighting,
    top: try Angle.of(sighting.top + @top.sign * error),
    base: try Angle.of(sighting.base + @base.sign * error),
  }
}

// The appraisal is none if the shifted angles make no tree.
pub data Case { key misreading: Misreading, appraisal: Appraisal? }

// Whether the case is what the page would show if its angles were typed in.
spec fn is_true_case(survey: Survey, case: Case) -> Bool {
  shifted = case.misreading.apply(survey.sighting, survey.error) else return case.appraisal is none
  match (Survey { ..survey, sighting: shifted }).appraise() {
    :measured(found) => case.appraisal == found
    :refused(_) => case.appraisal is none
  }
}

// Each case is cut afresh, since a taller tree may call for other lengths.
pub fn cases(survey: Survey) -> List<Case> {
  claim never panics
  claim result.size == 9
  claim every misreading: Misreading {
    any case in result { case.misreading == misreading }
  }

  claim every case in result { is_true_case(survey, case) }

  // The middle one is the answer that the page gives.
  claim result[4].misreading == as_read and result[4].appraisal == survey.appraise().appraisal()

  misreadings.map(misreading => case_for(survey, misreading))
}

fn case_for(survey: Survey, misreading: Misreading) -> Case {
  claim result.misreading == misreading and is_true_case(survey, result)

  sighting = misreading.apply(survey.sighting, survey.error)
    else return Case { misreading, appraisal: none }
  Case { misreading, appraisal: survey.sighted(sighting).appraise().appraisal() }
}
