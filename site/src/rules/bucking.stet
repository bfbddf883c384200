// Bucking is cutting a stem into logs. This finds the cut that yields the most wood.
//
// From the stump up, each log is its trim and then its length. With the trim at the wide end, the
// narrow end that's judged here is the very end that the saw leaves.
import ./mill { Length, Mill }
import ./sighting { Height }
import ./stem { Diameter, Stem, liters, microns_per_mm }

// `from` is the height of the wide end above the base, in centimeters.
pub data Log { from: Size, length: Length, wide: Diameter, narrow: Diameter, volume: u32 }

pub fn Log.to(self) -> Int { @from + @length }

pub type Plan {
  pub readonly height: Height,
  pub readonly stump: Int,
  pub readonly logs: List<Log>,
  pub readonly trim: Int,
  pub readonly top: Int,
}
  // Every centimeter of the tree is accounted for.
  claim @stump + @logs.sum(log => log.length) + @trim + @top == @height
  claim @stump >= 0 and @trim >= 0 and @top >= 0

pub fn Plan.log_length(self) -> Int { @logs.sum(log => log.length) }

// The usable volume, in liters.
pub fn Plan.volume(self) -> Int { @logs.sum(log => Int(log.volume)) }

// The log that a cut at `at` would begin, if the mill would take it.
fn log_above(tree: Stem, mill: Mill, at: Size, length: Length) -> Log? {
  from = at + mill.trim
  if from + length > tree.height { return none }
  (wide, narrow) = (tree.diameter(from), tree.diameter(from + length))
  if narrow < mill.minimum * microns_per_mm { return none }
  Log { from, length, wide, narrow, volume: liters(wide, narrow, u16(length)) }
}

// For each height, the most that can be had from the stem above a cut there.
fn best_yields(tree: Stem, mill: Mill) -> List<Int> {
  var yields = List.filled(tree.height + 1, 0)
  for at in reverse 0..tree.height {
    for length in mill.lengths {
      log = log_above(tree, mill, at, length) else continue
      yields[at] = max(yields[at], log.volume + yields[log.to()])
    }
  }

  yields
}

// The log to cut at `at`. Of those that do equally well, it's the longest, to save a cut.
fn best_log(tree: Stem, mill: Mill, yields: [Int], at: Size) -> Log? {
  var best: Log? = none
  for length in mill.lengths {
    log = log_above(tree, mill, at, length) else continue
    if log.volume + yields[log.to()] == yields[at] and length > (best?.length else 0) { best = log }
  }

  best
}

pub fn best_plan(tree: Stem, mill: Mill) -> Plan {
  yields = best_yields(tree, mill)
  var logs = List<Log>(), at: Size = mill.stump
  loop {
    log = best_log(tree, mill, yields, at) else break
    logs.push(log)
    at = log.to()
  }

  trim = logs.size * mill.trim
  Plan { height: tree.height, stump: mill.stump, logs, trim, top: tree.height - at }
}
