// A girth of 142 cm is a diameter of 45.2 cm.
fn stem(height: Height, taper: Taper, crown: Crown) -> Stem {
  Stem { height, trunk: Trunk { girth: 1420, taper, crown } }
}

test "the stem narrows by its taper above chest height, and widens below it" {
  tree = stem(2000, 150, 0)
  expect [0, 130, 1130, 2000].map(at => tree.diameter(at)) == [471_500, 452_000, 302_000, 171_500]
}

test "the crown narrows in a straight line to a point" {
  tree = stem(2000, 100, 40)
  expect tree.crown_base() == 1200
  expect [1200, 1600, 2000].map(at => tree.diameter(at)) == [345_000, 172_500, 0]
}

test "a taper that's too steep runs out of wood below the top" {
  expect stem(2000, 400, 40).runs_out_at() == 1260
  expect stem(2000, 400, 40).diameter(1260) == 0
  expect stem(1260, 400, 40).runs_out_at() is none
  expect stem(2000, 0, 40).runs_out_at() is none
}

test "the stem never thickens on the way up" (tree: Stem, step: u16) {
  at = Int(step) % tree.height
  expect tree.diameter(at + 1) <= tree.diameter(at)
}

// A cylinder 40 cm across and 5 m long holds 628.3 liters, and a cone holds a third of that.
expect whole_liters(cone(400_000, 400_000, 500)) == 628
expect whole_liters(cone(400_000, 0, 500)) == 209
expect whole_liters(cone(400_000, 300_000, 500)) == 484

// From 46.5 to 34.5 cm over 12 m is 1,557.2 liters, and the cone of 8 m above it is 249.3.
expect stem(2000, 100, 40).volume() == 1806

// From 36.5 to 34.5 cm over 2 m is 198.0 liters, and on to 25.875 cm over 2 m more is 144.1. One
// cone between the two ends would hold only 308.
expect stem(2000, 100, 40).liters(1000, 1400) == 342

fn square_cm(diameter: F64) -> F64 { 3.141592653589793 * (diameter / 20_000.0).powi(2) }

test "the whole stem's volume agrees with Simpson's rule, a centimeter at a time" (tree: Stem) {
  var total = 0.0
  for at in 0..tree.height {
    (low, high) = (F64(tree.diameter(at)), F64(tree.diameter(at + 1)))
    total += (square_cm(low) + 4.0 * square_cm((low + high) / 2.0) + square_cm(high)) / 6000.0
  }

  // The volume is rounded down to a liter.
  expect F64(tree.volume()).is_near(total, 1.1 + total / 10_000.0)
}

// Here the wood ends at 1574.03 cm. Taking it to the next whole centimeter would add 5 liters.
expect Stem { height: 1575, trunk: Trunk { girth: 3974, taper: 876, crown: 0 } }.volume() == 7834

// The crown's base moves up inside this log. Rounding its two cones apart gave 245, and then 244.
test "a log in a taller tree doesn't lose a liter to rounding" {
  trunk = Trunk { girth: 929, taper: 180, crown: 85 }
  expect Stem { height: each(2860, 2861), trunk }.liters(40, 450) == 245
}
