import ./examples { first_survey }
import ./stem
import ./mill

fn sighted(distance: sighting.Distance, base: Angle, top: Angle) -> Survey {
  Survey { ..first_survey, sighting: Sighting { distance, tape: :level, base, top } }
}

test "each angle is moved each way, and the stem is cut afresh" {
  plans = cases(first_survey).filter_map(case => case.appraisal?.plan)
  expect plans.map(plan => Int(plan.height))
    == [2873, 2829, 2784, 2796, 2752, 2707, 2722, 2677, 2633]
  expect spread(cases(first_survey)) == Spread {
    height: Range { low: 2633, high: 2873 },
    volume: Range { low: 2634, high: 2761 },
    logs: Range { low: 4, high: 5 },
  }
}

// 20 m away, tan 46° - tan 9° is 17.54 m, and tan 44° - tan 11° is 15.43 m.
test "the spread is right for a base above eye level" {
  expect spread(cases(sighted(2000, 100, 450)))?.height == Range { low: 1543, high: 1754 }
}

// 20 m away, tan 46° + tan 0.5° is 20.89 m, and tan 44° - tan 1.5° is 18.79 m.
test "an error may carry the base across eye level" {
  expect spread(cases(sighted(2000, 5, 450)))?.height == Range { low: 1879, high: 2089 }
}

test "there's no spread if an error would pass the vertical, or leave no tree" {
  expect cases(sighted(100, 0, 890)).count(case => case.appraisal is none) == 3
  expect spread(cases(sighted(100, 0, 890))) is none
  expect spread(cases(sighted(10_000, 0, 15))) is none
}

test "a taller tree never yields less" (trunk: stem.Trunk, order: mill.Mill, extra: u8) {
  short = Survey { ..sighted(2000, 0, 450), trunk, mill: order }
  tall = Survey { ..sighted(2000 + Int(extra), 0, 450), trunk, mill: order }
  expect (tall.appraise().appraisal()?.plan.volume() else -1)
    >= (short.appraise().appraisal()?.plan.volume() else 0)
}
