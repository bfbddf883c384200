// How far the answer can shift if each angle is off by any amount up to the error.
//
// The nine cases can't say that. The count of logs may change and change back between them, and
// with a tape along the slope, the tallest tree may lie between them.
import ./bucking { Plan, best_plan }
import ./log_count { LogCount, occurs }
import ./sighting { Angle, Height, Sighting, max_angle }
import ./stem { Stem }
import ./survey { AngleError, Survey }

// The most work that goes into cutting the stem at every height. In a browser, a quick search takes
// up to about 50 ms, and a patient one a few seconds.
pub table Search | max_effort: Int {
  quick          | 600_000
  patient        | 60_000_000
}

pub data Range { low: Int, high: Int }

spec fn Range.has(self, value: Int) -> Bool { @low <= value <= @high }

pub data Spread { height: Range, volume: Range, logs: LogCount }

// Whether the other sighting differs from the one that was read by no more than the error.
spec fn is_within(read: Sighting, error: Int, other: Sighting) -> Bool {
  (other.distance, other.tape) == (read.distance, read.tape)
    and (other.top - read.top).abs() <= error
    and (other.base - read.base).abs() <= error
}

spec fn makes_a_tree(sighting: Sighting) -> Bool { sighting.height() succeeds }

// Whether every sighting within the error stays short of the vertical, and makes a tree.
spec fn is_sure_of_a_tree(read: Sighting, error: Int) -> Bool {
  read.top.abs() + error < 900 and read.base.abs() + error < 900 and every other: Sighting {
    if is_within(read, error, other) { makes_a_tree(other) }
  }
}

// A sighting, and the height that comes of it.
data Extreme { sighting: Sighting, height: Height }

spec fn is_possible(read: Sighting, error: Int, extreme: Extreme) -> Bool {
  is_within(read, error, extreme.sighting) and extreme.sighting.span() == extreme.height
}

fn extreme_of(sighting: Sighting) -> Extreme? {
  claim (result is not none) == makes_a_tree(sighting)
  claim if result is some(found) {
    found.sighting == sighting and found.height == sighting.span()
  }

  Extreme { sighting, height: sighting.height() catch _ { return none } }
}

// The shortest and the tallest tree, from trying every pair of angles within the error.
fn extremes(read: Sighting, error: AngleError) -> (Extreme, Extreme)? {
  claim (result is not none) == is_sure_of_a_tree(read, error)
  claim if result is some((short, tall)) {
    is_possible(read, error, short) and is_possible(read, error, tall) and every other: Sighting {
      if is_within(read, error, other) { short.height <= other.span() <= tall.height }
    }
  }

  if max(read.top.abs(), read.base.abs()) + error > max_angle { return none }
  var short = try extreme_of(read), tall = short
  for top in read.top - error..read.top + error + 1 {
    invariant is_possible(read, error, short) and is_possible(read, error, tall)

    for base in read.base - error..read.base + error + 1 {
      invariant every other: Sighting {
        if is_within(read, error, other)
            and (other.top < top or other.top == top and other.base < base) {
          makes_a_tree(other) and short.height <= other.span() <= tall.height
        }
      }

      found = try extreme_of(Sighting { ..read, top, base })
      if found.height < short.height { short = found }
      if found.height > tall.height { tall = found }
    }
  }

  (short, tall)
}

// The cut that the survey's trunk would get at another height.
fn plan_at(survey: Survey, height: Height) -> Plan {
  claim never panics
  claim terminates

  best_plan(Stem { height, trunk: survey.trunk }, survey.mill)
}

// Whether some angles within the error give just this height and volume.
spec fn is_reached(survey: Survey, height: Int, volume: Int) -> Bool {
  any other: Sighting {
    is_within(survey.sighting, survey.error, other)
      and other.height() returns found
      and found == height
      and plan_at(survey, found).volume() == volume
  }
}

// It's none unless every error makes a tree, since a range of only some would look too sure.
pub fn spread_of(survey: Survey, search: Search = :patient) -> Spread? {
  claim never panics
  claim (result is not none) == is_sure_of_a_tree(survey.sighting, survey.error)

  // Any angles within the error, those that were read among them, give a height in its range.
  claim if result is some(found) {
    every other: Sighting {
      if is_within(survey.sighting, survey.error, other) { found.height.has(other.span()) }
    }
  }

  // Any such height gives a volume and a count of logs in theirs, even one that falls between two
  // tenths of a degree.
  claim if result is some(found) {
    every height: Height {
      if found.height.has(height) and plan_at(survey, height) returns plan {
        found.volume.has(plan.volume()) and found.logs.allows(plan.logs.size)
      }
    }
  }

  // No range is wider than it has to be, unless it says so: each end can really happen.
  claim if result is some(found) {
    is_reached(survey, found.height.low, found.volume.low)
      and is_reached(survey, found.height.high, found.volume.high)
  }

  claim if result is some(found) and found.logs.is_exact {
    (low, high) = (found.height.low, found.height.high)
    occurs(survey.trunk, survey.mill, low, high, found.logs.fewest)
      and occurs(survey.trunk, survey.mill, low, high, found.logs.most)
  }

  // Whatever the mill, a patient search is exact for up to 60 m of tree and 10 m of doubt.
  claim if search == :patient and result is some(found) {
    if found.height.high <= 6000 and found.height.high - found.height.low <= 1000 {
      found.logs.is_exact
    }
  }

  (short, tall) = try extremes(survey.sighting, survey.error)
  (least, most) = (plan_at(survey, short.height), plan_at(survey, tall.height))
  prove every height: Height {
    if short.height <= height <= tall.height and plan_at(survey, height) returns plan {
      least.volume() <= plan.volume() <= most.volume()
    }
  } by {
    volume_grows(survey, short.height, height)
    volume_grows(survey, height, tall.height)
  }

  effort = bucking.effort(Stem { height: tall.height, trunk: survey.trunk }, survey.mill)
  may_cut = effort * (tall.height - short.height) <= search.max_effort
  Spread {
    height: Range { low: short.height, high: tall.height },
    volume: Range { low: least.volume(), high: most.volume() },
    logs: log_count.between(survey.trunk, survey.mill, least, most, may_cut),
  }
}

// The range of volume alone, which is far quicker to find than the range of logs.
pub fn volume_range(survey: Survey) -> Range? {
  claim never panics
  claim every search: Search {
    if spread_of(survey, search: search) returns whole { result == whole?.volume }
  }

  (short, tall) = try extremes(survey.sighting, survey.error)
  Range { low: plan_at(survey, short.height).volume(), high: plan_at(survey, tall.height).volume() }
}

proof fn volume_grows(survey: Survey, low: Height, high: Height) {
  require low <= high
  claim plan_at(survey, low).volume() <= plan_at(survey, high).volume()

  bucking.taller_yields_no_less(
    Stem { height: low, trunk: survey.trunk },
    Stem { height: high, trunk: survey.trunk },
    survey.mill,
  )
}

// The ranges hold the answer that the page gives for any angles within the error. That takes in
// the angles as they were read, and each of the nine cases.
pub proof fn holds_every_answer(survey: Survey, search: Search, other: Sighting) {
  require is_within(survey.sighting, survey.error, other)
  claim if spread_of(survey, search: search) is some(found) {
    survey.sighted(other).appraise() is :measured(answer)
      and found.height.has(answer.plan.height)
      and found.volume.has(answer.plan.volume())
      and found.logs.allows(answer.plan.logs.size)
  }
}
