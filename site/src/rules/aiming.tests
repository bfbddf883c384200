// The tree is 20 m tall and 20 m away, with its base at eye level.
const start = Sighting { distance: 2000, tape: :level, base: 0, top: 450 }

expect walked(start, 2000.0, 0.0) == Sighting { ..start, distance: 4000, top: 266 }
expect walked(start, 0.0, 1000.0) == Sighting { ..start, base: -266, top: 266 }
expect walked(start, 0.0, -2000.0) == Sighting { ..start, base: 450, top: 634 }
expect with_top_raised(start, -1000.0) == Sighting { ..start, top: 266 }

test "she can't walk into the tree, or past it" {
  expect walked(start, each(-1950.0, -3000.0), 0.0) is none
  expect walked(Sighting { ..start, tape: :slope }, -3000.0, 500.0) is none
}

test "a distance along the slope follows the base" {
  expect with_base_raised(Sighting { ..start, tape: :slope }, 1500.0)
    == Sighting { distance: 2500, tape: :slope, base: 369, top: 450 }
}

type Step = Int where -1000 <= it <= 1000

test "the tree keeps its height wherever she walks" (back: Step, up: Step, tape: Tape) {
  there = walked(Sighting { ..start, tape }, F64(back), F64(up)) else panic("it's within reach")
  expect (there.height() - 2000).abs() <= 12
}
