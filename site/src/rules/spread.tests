import ./examples { first_survey }
import ./mill
import ./misreading

fn sighted(distance: sighting.Distance, base: Angle, top: Angle) -> Survey {
  Survey { ..first_survey, sighting: Sighting { distance, tape: :level, base, top } }
}

test "the height, the volume and the logs each get a range" {
  expect spread_of(first_survey) == Spread {
    height: Range { low: 2633, high: 2873 },
    volume: Range { low: 2634, high: 2761 },
    logs: LogCount { fewest: 4, most: 5, is_exact: true },
  }
}

// 20 m away, tan 46° - tan 9° is 17.54 m, and tan 44° - tan 11° is 15.43 m.
test "the spread is right for a base above eye level" {
  expect spread_of(sighted(2000, 100, 450))?.height == Range { low: 1543, high: 1754 }
}

// 20 m away, tan 46° + tan 0.5° is 20.89 m, and tan 44° - tan 1.5° is 18.79 m.
test "an error may carry the base across eye level" {
  expect spread_of(sighted(2000, 5, 450))?.height == Range { low: 1879, high: 2089 }
}

// Along the slope, the height is 20 m × sin(top - base) / cos(top). With the top at 60°, that's
// 40 m for a base at -30°, but only 39.96 m for the cases on either side, at -27.5° and -32.5°.
test "along the slope, the tallest tree may lie between the nine cases" {
  read = Sighting { distance: 2000, tape: :slope, base: -275, top: 550 }
  survey = Survey { ..first_survey, sighting: read, error: 50 }
  expect misreading.cases(survey).filter_map(case => case.appraisal?.tree.height).max() == 3996
  expect spread_of(survey)?.height.high == 4000
}

test "a log may come and go between the nine cases" {
  survey = Survey {
    ..sighted(2200, -90, 410),
    trunk: stem.Trunk { girth: 1400, taper: 70, crown: 35 },
    mill: mill.Mill { lengths: [370, 500], minimum: 140, trim: 10, stump: 30 },
  }

  expect misreading.cases(survey).all(case => case.appraisal?.plan.logs.size == 4)
  lower = survey.sighted(Sighting { ..survey.sighting, top: 408 })
  expect lower.appraise().appraisal()?.plan.logs.size == 5
  expect spread_of(survey)?.logs == LogCount { fewest: 4, most: 5, is_exact: true }
}

// The claims would allow a quick search to be loose for every survey.
test "even a quick search is exact for a plain survey" {
  eight = mill.Mill { ..first_survey.mill, lengths: [250, 300, 370, 400, 410, 470, 530, 600] }
  expect spread_of(Survey { ..first_survey, mill: eight }, search: :quick)?.logs.is_exact == true
  expect spread_of(Survey { ..first_survey, error: 50 }, search: :quick)?.logs.is_exact == true
}

test "the largest survey isn't cut at every height" {
  survey = Survey {
    ..sighted(14_000, 0, 450),
    trunk: stem.Trunk { girth: 15_000, taper: 50, crown: 35 },
    mill: mill.Mill {
      lengths: [100, 101, 103, 107, 109, 113, 127, 131],
      minimum: 10,
      trim: 0,
      stump: 0,
    },
  }

  // 132.75 m needs at least 101 logs of 1.31 m, and 147.42 m holds at most 147 of 1 m.
  expect spread_of(survey)?.logs == LogCount { fewest: 101, most: 147, is_exact: false }
}

test "there's no spread if an error would pass the vertical, or leave no tree" {
  expect spread_of(sighted(100, 0, 890)) is none
  expect spread_of(sighted(10_000, 0, 15)) is none
}

test "a taller tree never yields less" (trunk: stem.Trunk, order: mill.Mill, extra: u8) {
  short = Survey { ..sighted(2000, 0, 450), trunk, mill: order }
  tall = Survey { ..sighted(2000 + Int(extra), 0, 450), trunk, mill: order }
  expect (tall.appraise().appraisal()?.plan.volume() else -1)
    >= (short.appraise().appraisal()?.plan.volume() else 0)
}

type Share = Int where -1000 <= it <= 1000

// The proof covers angles in whole tenths of a degree, but a true angle is finer than that.
test "the height's range holds for an error of any size" (
  survey: Survey,
  top_off: Share,
  base_off: Share,
) {
  (read, error) = (survey.sighting, F64(survey.error))
  (short, tall) = extremes(read, survey.error) else return
  top = ((F64(read.top) + error * F64(top_off) / 1000.0) / 10.0).to_radians()
  base = ((F64(read.base) + error * F64(base_off) / 1000.0) / 10.0).to_radians()
  eye_to_base = F64(read.distance) / (if read.tape == :level { base.cos() } else { 1.0 })
  height = eye_to_base * (top - base).sin() / top.cos()
  expect F64(short.height) - 0.501 <= height <= F64(tall.height) + 0.501
}

// This is all that the page works out from a survey.
fn answers(survey: Survey) -> (Plan?, List<Plan?>, Spread?) {
  plans = misreading.cases(survey).map(case => case.appraisal?.plan)
  (survey.appraise().appraisal()?.plan, plans, spread_of(survey, search: :quick))
}

fn with_rot(survey: Survey, rot: stem.Rot) -> Survey {
  Survey { ..survey, trunk: stem.Trunk { ..survey.trunk, rot } }
}

type Ordinary = Int where 800 <= it <= 2600

// A survey that's drawn from the whole of its type seldom has logs, so the first one is tried too.
test "rot up to the mill's stump changes no answer, and higher rot is the same as a higher stump" (
  drawn: Survey,
  distance: Ordinary,
  a: mill.Stump,
  b: mill.Stump,
) {
  set_time_limit(120s)
  (low, high) = (min(a, b), max(a, b))
  for survey in [drawn, sighted(distance, -140, 419)] {
    sound = Survey { ..with_rot(survey, 0), mill: mill.Mill { ..survey.mill, stump: high } }
    expected = answers(sound)
    expect answers(with_rot(sound, low)) == expected and answers(with_rot(sound, high)) == expected
    expect answers(Survey { ..with_rot(sound, high), mill: mill.Mill { ..sound.mill, stump: low } })
      == expected
  }
}
