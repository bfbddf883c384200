import ./stem { Trunk }

// The stem is 45.2 cm across at chest height.
fn stem_of(height: Height, taper: stem.Taper) -> Stem {
  Stem { height, trunk: Trunk { girth: 1420, taper, crown: 0 } }
}

fn lengths(plan: Plan) -> List<Int> { plan.logs.map(log => Int(log.length)) }

test "a plan lists each log, and what is left over" {
  mill = Mill { lengths: [500], minimum: 300, trim: 10, stump: 20 }
  plan = best_plan(stem_of(2000, 100), mill)
  expect plan.logs == [
    Log { from: 30, length: 500, wide: 462_000, narrow: 412_000, volume: 750 },
    Log { from: 540, length: 500, wide: 411_000, narrow: 361_000, volume: 585 },
    Log { from: 1050, length: 500, wide: 360_000, narrow: 310_000, volume: 441 },
  ]
  expect (plan.stump, plan.log_length(), plan.trim, plan.top) == (20, 1500, 30, 450)
  expect plan.volume() == 1776
}

test "two short logs beat the longest one first" {
  mill = Mill { lengths: [400, 500], minimum: 100, trim: 0, stump: 0 }
  expect lengths(best_plan(stem_of(820, 100), mill)) == [400, 400]
}

test "a narrow end at exactly the minimum counts, and one a hair under doesn't" {
  mill = Mill { lengths: [500], minimum: 412, trim: 10, stump: 20 }
  expect lengths(best_plan(stem_of(2000, 100), mill)) == [500]
  expect lengths(best_plan(stem_of(2000, 100), Mill { ..mill, stump: 21 })) == []
}

test "a log has to fit below the top with its trim" {
  mill = Mill { lengths: [500], minimum: 100, trim: 10, stump: 20 }
  expect best_plan(stem_of(530, 100), mill).top == 0
  expect best_plan(stem_of(529, 100), mill).top == 509
}

test "of two cuts that yield the same, the one with longer logs is chosen" {
  mill = Mill { lengths: [300, 600], minimum: 100, trim: 0, stump: 0 }
  expect lengths(best_plan(stem_of(600, 0), mill)) == [600]
}

test "a mill with no lengths gets no logs" {
  plan = best_plan(stem_of(2000, 100), Mill { lengths: [], minimum: 100, trim: 10, stump: 20 })
  expect (plan.volume(), plan.trim, plan.top) == (0, 0, 1980)
}

fn with_rot(tree: Stem, rot: stem.Rot) -> Stem {
  Stem { ..tree, trunk: Trunk { ..tree.trunk, rot } }
}

test "the cut begins above the rot or the mill's stump, whichever is higher" {
  mill = Mill { lengths: [500], minimum: 300, trim: 10, stump: 20 }
  (rot, stump) = each((19, 20), (20, 20), (21, 21), (250, 250))
  plan = best_plan(with_rot(stem_of(2000, 100), rot), mill)
  expect plan.stump == stump and plan.logs[0].from == stump + 10
}

test "rot that reaches the top, or past it, makes the whole tree stump" {
  mill = Mill { lengths: [100], minimum: 100, trim: 0, stump: 20 }
  plan = best_plan(with_rot(stem_of(997, 100), each(997, 998, 1000)), mill)
  expect (plan.stump, plan.log_length(), plan.trim, plan.top) == (997, 0, 0, 0)
}

// This tries every order of lengths, one after another.
fn most_by_search(tree: Stem, mill: Mill, at: Int) -> Int {
  var most = 0
  for length in mill.lengths {
    top = at + mill.trim + length
    if top <= tree.height and tree.diameter(top) >= mill.minimum * 1000 {
      here = tree.liters(top - length, top)
      most = max(most, here + most_by_search(tree, mill, top))
    }
  }

  most
}

type SawLog = Int where 300 <= it <= 700
type Ordinary = Int where 800 <= it <= 2600

test "the plan yields as much as trying every cut" (
  height: Ordinary,
  girth: Ordinary,
  taper: u8,
  crown: stem.Crown,
  a: SawLog,
  b: SawLog,
  c: SawLog,
  minimum: u8,
  trim: mill.Trim,
  stump: mill.Stump,
  rot: stem.Rot,
) {
  tree = Stem { height, trunk: Trunk { girth, taper, crown } }
  order = Mill { lengths: [a, b, c], minimum: 10 + Int(minimum), trim, stump }
  expect best_plan(tree, order).volume() == most_by_search(tree, order, stump)
  expect best_plan(with_rot(tree, rot), order).volume()
    == most_by_search(tree, order, if rot > stump { rot } else { stump })
}
