import ./examples { first_survey }

test "each angle is moved each way, and the stem is cut afresh" {
  plans = cases(first_survey).filter_map(case => case.appraisal?.plan)
  expect plans.map(plan => Int(plan.height))
    == [2873, 2829, 2784, 2796, 2752, 2707, 2722, 2677, 2633]
}

test "a case that would pass the vertical has no appraisal" {
  steep = first_survey.sighted(Sighting { distance: 100, tape: :level, base: 0, top: 890 })
  expect cases(steep).count(case => case.appraisal is none) == 3
}
