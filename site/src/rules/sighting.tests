fn level(distance: Distance, base: Angle, top: Angle) -> Sighting {
  Sighting { distance, tape: :level, base, top }
}

// From 20 m away, 45° is a rise of 20 m, and 10° is one of 3.527 m.
test "a base below eye level adds to the height" {
  sighting = level(2000, -100, 450)
  expect (sighting.base_rise(), sighting.top_rise(), sighting.height()) == (-353, 2000, 2353)
}

test "a base above eye level takes from the height" {
  sighting = level(2000, 100, 450)
  expect (sighting.base_rise(), sighting.top_rise(), sighting.height()) == (353, 2000, 1647)
}

test "the base may be at eye level, or the whole tree below it" {
  expect level(2000, 0, 450).height() == 2000
  expect level(2000, -450, -100).height() == 1647
}

// 20 m along a slope of 30° is 17.32 m on the level, and 10 m up or down.
test "a distance along the slope is brought to the level first" {
  expect Sighting { distance: 2000, tape: :slope, base: -300, top: 450 }.height() == 2732
  expect Sighting { distance: 2000, tape: :slope, base: 300, top: 450 }.height() == 732
}

test "angles that make no tree are refused" {
  expect level(2000, 100, 100).height() fails Problem.top_not_above_base
  expect level(2000, 450, -100).height() fails Problem.top_not_above_base
  expect level(130, 0, 450).height() fails Problem.too_short
  expect level(131, 0, 450).height() == 131
  expect level(15_000, 0, 450).height() == 15_000
  expect level(15_001, 0, 450).height() fails Problem.too_tall
  expect level(20_000, -899, 899).height() fails Problem.too_tall
}

test "a sighting makes a tree if it's over chest height, and at most 150 m" {
  expect [130, 131, 15_000, 15_001].map(distance => level(distance, 0, 450).makes_a_tree())
    == [false, true, true, false]
  expect not level(2000, 450, -100).makes_a_tree()
}

// The law of sines reaches the height by way of the angle between the two lines of sight.
test "the height agrees with the law of sines, to the nearest centimeter" (sighting: Sighting) {
  (base, top) = (F64(sighting.base).to_radians() / 10.0, F64(sighting.top).to_radians() / 10.0)
  eye_to_base = F64(sighting.distance) / (if sighting.tape == :level { base.cos() } else { 1.0 })
  expect F64(sighting.span()).is_near(eye_to_base * (top - base).sin() / top.cos(), 0.501)
}

// No proof says what a cosine is, so this tries every angle, at the distance where an error is
// largest.
test "a tape along the slope reaches the base, at every angle above and below eye level" {
  for base in -max_angle..=max_angle {
    sighting = Sighting { distance: max_distance, tape: :slope, base, top: 0 }
    rise = 20_000.0 * (F64(base) / 10.0).to_radians().sin()
    expect F64(sighting.base_rise()).is_near(rise, 0.501)
    expect sighting.reach().hypot(rise).is_near(20_000.0, 0.000_001)
  }
}

// 25 m along a slope of 36.9° is 19.99 m on the level and 15.01 m up or down. From there, a top at
// 60° is 34.63 m above the eye.
test "along the slope, a base above eye level takes off what one below adds" {
  above = Sighting { distance: 2500, tape: :slope, base: 369, top: 600 }
  below = Sighting { ..above, base: -369 }
  expect (above.base_rise(), above.top_rise(), above.height()) == (1501, 3463, 1962)
  expect (below.base_rise(), below.top_rise(), below.height()) == (-1501, 3463, 4964)
}
