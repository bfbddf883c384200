// How the answer shifts if the true angles are a little higher or lower than those entered.
import ./sighting { Angle, Sighting }
import ./survey { AngleError, Appraisal, Survey }

pub table Slip | sign: Int {
  higher       | 1
  as_read      | 0
  lower        | -1
}

pub data Misreading { top: Slip, base: Slip }

// The top is higher in the first row, and the base is lower in the first column, so the tree is
// tallest in the first case and shortest in the last.
pub const misreadings: List<Misreading> =
  Slip.all.flat_map(top => Slip.all.reversed().map(base => Misreading { top, base }))

pub const as_read = Misreading { top: :as_read, base: :as_read }

// It's none if an angle would pass the vertical.
pub fn Misreading.apply(self, sighting: Sighting, error: AngleError) -> Sighting? {
  Sighting {
    ..sighting,
    top: try Angle.of(sighting.top + @top.sign * error),
    base: try Angle.of(sighting.base + @base.sign * error),
  }
}

// The appraisal is none if the shifted angles make no tree.
pub data Case { key misreading: Misreading, appraisal: Appraisal? }

// Each case is cut afresh, since a taller tree may call for other lengths.
pub fn cases(survey: Survey) -> List<Case> {
  misreadings.map(misreading => {
    sighting = misreading.apply(survey.sighting, survey.error)
      else return Case { misreading, appraisal: none }
    Case { misreading, appraisal: survey.sighted(sighting).appraise().appraisal() }
  })
}

pub data Range { low: Int, high: Int }

pub fn Range.of(values: [Int]) -> Range? {
  claim (result is none) == values.is_empty()
  claim if result is some(range) {
    values.has(range.low)
      and values.has(range.high)
      and every value in values { range.low <= value <= range.high }
  }

  Range { low: try values.min(), high: try values.max() }
}

pub data Spread { height: Range, volume: Range, logs: Range }

// It's none unless every case makes a tree, since a range of only some would look too sure.
pub fn spread(cases: [Case]) -> Spread? {
  plans = cases.filter_map(case => case.appraisal?.plan)
  if plans.size < cases.size { return none }
  Spread {
    height: try Range.of(plans.map(plan => Int(plan.height))),
    volume: try Range.of(plans.map(plan => plan.volume())),
    logs: try Range.of(plans.map(plan => Int(plan.logs.size))),
  }
}
