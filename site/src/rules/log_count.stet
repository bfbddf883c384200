// The fewest and the most logs that a trunk yields, over a range of heights.
//
// A taller tree may be best cut into fewer, longer logs, so the count goes down as well as up, and
// the ends of the range say little about the heights between.
import ./bucking { Plan, best_plan, can_end_at, stump_of }
import ./mill { Mill }
import ./sighting { Height }
import ./stem { Stem, Trunk, microns_per_mm }

part proofs/log_count

// If `is_exact`, each of the two counts is that of some height. If not, the truth may be narrower.
pub data LogCount { fewest: Int, most: Int, is_exact: Bool }

pub spec fn LogCount.allows(self, count: Int) -> Bool { @fewest <= count <= @most }

fn LogCount.widen(edit self, count: Int) {
  (@fewest, @most) = (min(@fewest, count), max(@most, count))
}

// The first height at which no log can end, because the stem is too thin there or has ended. The
// stem never thickens on the way up, so halving finds it.
fn first_unusable(tree: Stem, mill: Mill) -> Size {
  claim result <= tree.height + 1
  claim every to: Size { can_end_at(tree, mill, to) == (to < result) }

  var low: Size = 0, high: Size = tree.height + 1
  while low < high {
    invariant every to: Size {
      if to < low { can_end_at(tree, mill, to) }
    }

    invariant every to: Size {
      if to >= high { not can_end_at(tree, mill, to) }
    }

    middle = (low + high) / 2
    if tree.diameter(middle) >= mill.minimum * microns_per_mm {
      low = middle + 1
    } else {
      high = middle
    }
  }

  low
}

// What can be told without cutting. There are no more logs than if all were the shortest, and no
// fewer than if all but the last were the longest.
fn bounds(tree: Stem, mill: Mill) -> (Int, Int) {
  claim if best_plan(tree, mill) returns plan { result.0 <= plan.logs.size <= result.1 }

  shortest = mill.trim + (mill.lengths.min() else return (0, 0))
  longest = mill.trim + (mill.lengths.max() else return (0, 0))
  room = first_unusable(tree, mill) - 1 - stump_of(tree, mill)
  proof fills_the_room(tree, mill, shortest, longest, room)
  if room < shortest { return (0, 0) }
  ((room - shortest) / longest + 1, room / shortest)
}

pub spec fn count_at(trunk: Trunk, mill: Mill, height: Height) -> Int {
  best_plan(Stem { height, trunk }, mill).logs.size
}

// Whether some height from `low` to `high` yields just this many logs.
pub spec fn occurs(trunk: Trunk, mill: Mill, low: Height, high: Height, count: Int) -> Bool {
  any height in low..=high { count_at(trunk, mill, height) == count }
}

// This starts from the plans for the shortest and the tallest tree. At each height whose bounds
// go past the range so far, it cuts the stem if it may, and otherwise takes in the bounds.
pub fn between(trunk: Trunk, mill: Mill, short: Plan, tall: Plan, may_cut: Bool) -> LogCount {
  proved require short.height <= tall.height
  proved require short.logs.size == count_at(trunk, mill, short.height)
  proved require tall.logs.size == count_at(trunk, mill, tall.height)
  claim every height in short.height..=tall.height {
    if best_plan(Stem { height, trunk }, mill) returns plan { result.allows(plan.logs.size) }
  }

  claim if may_cut { result.is_exact }
  claim if result.is_exact {
    occurs(trunk, mill, short.height, tall.height, result.fewest)
      and occurs(trunk, mill, short.height, tall.height, result.most)
  }

  var found = LogCount { fewest: short.logs.size, most: short.logs.size, is_exact: true }
  found.widen(tall.logs.size)
  for height in short.height..tall.height + 1 {
    // The range so far holds the count at every height that's been passed.
    invariant every done in short.height..height {
      if best_plan(Stem { height: done, trunk }, mill) returns plan { found.allows(plan.logs.size) }
    }

    tree = Stem { height, trunk }
    (fewest, most) = bounds(tree, mill)
    if found.fewest <= fewest and most <= found.most { continue }
    if may_cut {
      found.widen(best_plan(tree, mill).logs.size)
    } else {
      found.widen(fewest)
      found.widen(most)
      found.is_exact = false
    }
  }

  found
}
