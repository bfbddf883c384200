// Bucking is cutting a stem into logs. This finds the cut that yields the most wood.
//
// From the stump up, each log is its trim and then its length. With the trim at the wide end, the
// narrow end that's judged here is the very end that the saw leaves.
import ./mill { Length, Mill }
import ./sighting { Height }
import ./stem { Diameter, Stem, microns_per_mm }

part proofs/bucking

// `from` is the height of the wide end above the base, in centimeters.
pub data Log { from: Size, length: Length, wide: Diameter, narrow: Diameter, volume: u32 }

pub fn Log.to(self) -> Int { @from + @length }

pub type Plan {
  pub readonly height: Height,
  pub readonly stump: Int,
  pub readonly logs: List<Log>,
  pub readonly trim: Int,
  pub readonly top: Int,
}
  // Every centimeter of the tree is accounted for.
  claim @stump + @logs.sum(log => log.length) + @trim + @top == @height
  claim @stump >= 0 and @trim >= 0 and @top >= 0

pub fn Plan.log_length(self) -> Int {
  // These are the five figures that the page shows as a sum.
  claim @stump + result + @trim + @top == @height

  @logs.sum(log => log.length)
}

// The usable volume, in liters.
pub fn Plan.volume(self) -> Int { @logs.sum(log => Int(log.volume)) }

// Rot that's higher than the mill's stump is all counted as stump, even if that's the whole tree.
pub fn stump_of(tree: Stem, mill: Mill) -> Size {
  min(max(Int(mill.stump), tree.trunk.rot), tree.height)
}

// The log that a cut at `at` would begin, if the mill would take it.
fn log_above(tree: Stem, mill: Mill, at: Size, length: Length) -> Log? {
  from = at + mill.trim
  if from + length > tree.height { return none }
  (wide, narrow) = (tree.diameter(from), tree.diameter(from + length))
  if narrow < mill.minimum * microns_per_mm { return none }
  Log { from, length, wide, narrow, volume: tree.liters(from, from + length) }
}

// What a log is worth together with the best that can be cut above it.
fn worth(log: Log, yields: [Int]) -> Int { log.volume + yields[log.to()] }

// The log to cut at `at`. Of those that do equally well, it's the longest, to save a cut.
fn best_log(tree: Stem, mill: Mill, yields: [Int], at: Size) -> Log? {
  proved require yields.size == tree.height + 1
  claim if result is some(log) {
    mill.lengths.has(log.length) and log_above(tree, mill, at, log.length) == log
  }

  claim every length in mill.lengths {
    if log_above(tree, mill, at, length) is some(other) {
      result is some(log) and other.volume + yields[other.to()] <= log.volume + yields[log.to()]
    }
  }

  var best: Log? = none
  for length in mill.lengths {
    log = log_above(tree, mill, at, length) else continue
    if best is some(rival)
        and (worth(rival, yields), rival.length) >= (worth(log, yields), length) {
      continue
    }

    best = log
  }

  best
}

// Whether the table is right at `at`: no log does better there, and one does as well.
spec fn is_best_at(tree: Stem, mill: Mill, yields: [Int], at: Size) -> Bool {
  none_better = every length in mill.lengths {
    if log_above(tree, mill, at, length) is some(log) {
      log.volume + yields[log.to()] <= yields[at]
    }
  }

  one_as_good = any length in mill.lengths {
    log_above(tree, mill, at, length) is some(log) and log.volume + yields[log.to()] == yields[at]
  }

  yields[at] >= 0 and none_better and (yields[at] == 0 or one_as_good)
}

// Whether every log that begins at a marked height also ends at one.
spec fn is_closed(tree: Stem, mill: Mill, places: [Bool]) -> Bool {
  places.size == tree.height + 1 and every at in 0..=tree.height {
    every length in mill.lengths {
      if places[at] and at + mill.trim + length <= tree.height { places[at + mill.trim + length] }
    }
  }
}

// Marks the heights where a cut could fall. They're usually few, and the search skips the rest.
fn cut_places(tree: Stem, mill: Mill) -> List<Bool> {
  claim is_closed(tree, mill, result) and result[stump_of(tree, mill)]

  var places = List.filled(tree.height + 1, false)
  places[stump_of(tree, mill)] = true
  for at in 0..tree.height + 1 {
    if not places[at] { continue }
    for length in mill.lengths {
      to = at + mill.trim + length
      if to <= tree.height { places[to] = true }
    }
  }

  places
}

// Roughly how long a search takes, counted in logs tried. Passing 16 heights costs about one.
pub fn effort(tree: Stem, mill: Mill) -> Int {
  claim 0 <= result <= 9 * (tree.height + 1)

  cut_places(tree, mill).count(is_place => is_place) * mill.lengths.size + tree.height / 16
}

// For each of those places, the most that can be had from the stem above a cut there.
fn best_yields(tree: Stem, mill: Mill, places: [Bool]) -> List<Int> {
  proved require places.size == tree.height + 1
  claim result.size == tree.height + 1
  claim every at in 0..=tree.height {
    result[at] >= 0 and if places[at] { is_best_at(tree, mill, result, at) }
  }

  var yields = List.filled(tree.height + 1, 0)
  for at in reverse 0..tree.height + 1 {
    invariant every i in 0..=tree.height {
      yields[i] >= 0 and if i < at { yields[i] == 0 }
    }

    invariant every i in at..=tree.height {
      if places[i] { is_best_at(tree, mill, yields, i) }
    }

    if places[at] and best_log(tree, mill, yields, at) is some(log) {
      yields[at] = worth(log, yields)
    }
  }

  yields
}

// The liters that come of cutting these lengths in turn, from a cut at `at` upward. It stops at
// the first log that the mill wouldn't take.
pub spec fn yield_of(tree: Stem, mill: Mill, at: Size, lengths: [Length]) -> Int {
  length = lengths.first() else return 0
  to = at + mill.trim + length
  if not mill.lengths.has(length) or to > tree.height { return 0 }
  if tree.diameter(to) < mill.minimum * microns_per_mm { return 0 }
  tree.liters(to - length, to) + yield_of(tree, mill, to, lengths[1..])
}

proof fn no_cut_beats_the_table(
  tree: Stem,
  mill: Mill,
  places: [Bool],
  yields: [Int],
  at: Size,
  lengths: [Length],
) {
  require yields.size == tree.height + 1 and at <= tree.height
  require is_closed(tree, mill, places) and places[at]
  require every from in 0..=tree.height {
    if places[from] { is_best_at(tree, mill, yields, from) }
  }

  claim yield_of(tree, mill, at, lengths) <= yields[at]

  length = lengths.first() else return
  if mill.lengths.has(length) and log_above(tree, mill, at, length) is some(log) {
    no_cut_beats_the_table(tree, mill, places, yields, log.to(), lengths[1..])
  }
}

// Whether the log is what the stem really has at that place, and the mill takes it.
spec fn is_true_log(tree: Stem, mill: Mill, log: Log) -> Bool {
  mill.lengths.has(log.length)
    and log.to() <= tree.height
    and log.wide == tree.diameter(log.from)
    and log.narrow == tree.diameter(log.to())
    and log.narrow >= mill.minimum * microns_per_mm
    and log.volume == tree.liters(log.from, log.to())
}

// Where the saw is once the first `count` logs are off.
spec fn cut_after(stump: Int, logs: [Log], count: Int) -> Int {
  if count == 0 { stump } else { logs[count - 1].to() }
}

// Whether the plan cuts this stem above its stump, with this mill's trim, lengths and minimum.
pub spec fn is_cut_to_order(tree: Stem, mill: Mill, plan: Plan) -> Bool {
  // No wood is sold twice, since each log begins one trim above the one before.
  end_to_end = every i, log in plan.logs {
    log.from == cut_after(plan.stump, plan.logs, i) + mill.trim
  }

  plan.height == tree.height
    and plan.stump == stump_of(tree, mill)
    and plan.trim == plan.logs.size * mill.trim
    and plan.top == tree.height - cut_after(plan.stump, plan.logs, plan.logs.size)
    and end_to_end
    and every log in plan.logs { is_true_log(tree, mill, log) }
}

// Whether the stem reaches this height, and is thick enough there for a log to end.
pub spec fn can_end_at(tree: Stem, mill: Mill, to: Int) -> Bool {
  0 <= to <= tree.height and tree.diameter(to) >= mill.minimum * microns_per_mm
}

pub fn best_plan(tree: Stem, mill: Mill) -> Plan {
  claim never panics
  claim terminates
  claim is_cut_to_order(tree, mill, result)

  // No other choice or order of lengths yields more.
  claim every lengths: List<Length> {
    yield_of(tree, mill, result.stump, lengths) <= result.volume()
  }

  // No log is left in the top, not even one too small to add a liter.
  claim every length in mill.lengths {
    not can_end_at(tree, mill, tree.height - result.top + mill.trim + length)
  }

  stump = stump_of(tree, mill)
  places = cut_places(tree, mill)
  yields = best_yields(tree, mill, places)
  var logs = List<Log>(), at: Size = stump
  loop {
    invariant at <= tree.height and places[at] and at == cut_after(stump, logs, logs.size)
    invariant at == stump + logs.sum(log => log.length) + logs.size * mill.trim
    invariant logs.sum(log => Int(log.volume)) + yields[at] == yields[stump]

    // The logs so far lie end to end.
    invariant every i, log in logs { log.from == cut_after(stump, logs, i) + mill.trim }

    log = best_log(tree, mill, yields, at) else break
    logs.push(log)
    at = log.to()
  }

  prove every lengths: List<Length> { yield_of(tree, mill, stump, lengths) <= yields[stump] } by {
    no_cut_beats_the_table(tree, mill, places, yields, stump, lengths)
  }

  trim = logs.size * mill.trim
  Plan { height: tree.height, stump, logs, trim, top: tree.height - at }
}
