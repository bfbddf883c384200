// The height of a tree, from a distance and two angles.
//
// Angles and rises are signed: positive above eye level, and negative below it. The height is
// always the top's rise less the base's, so neither side of eye level is a special case.
import json { Json }

// Lengths are in whole centimeters, and angles in tenths of a degree.
pub const chest_height = 130
pub const max_height = 15_000
pub const min_distance = 100
pub const max_distance = 20_000
pub const max_angle = 899

// Rises are worked out in micrometers, so that the height is rounded only once.
pub const microns_per_cm = 10_000

// This is 1,000 km. The steepest sighting from the farthest place climbs only 115.
const max_climb = 1_000_000_000_000

pub type Angle = Int where -max_angle <= it <= max_angle
pub type Distance = Int where min_distance <= it <= max_distance
pub type Height = Int where chest_height < it <= max_height

// The distance is taken either on the level, or along the line of sight to the base.
pub type Tape = level | slope
pub Tape is Json

pub data Sighting { distance: Distance, tape: Tape, base: Angle, top: Angle }
pub Sighting is Json

pub type Problem = top_not_above_base | too_short | too_tall

fn radians(angle: Int) -> F64 { (F64(angle) / 10.0).to_radians() }

// The level distance from the eye to the trunk. It's the same whether the slope runs up or down.
pub fn Sighting.reach(self) -> F64 {
  match @tape {
    :level => F64(@distance)
    :slope => F64(@distance) * radians(@base.abs()).cos()
  }
}

// How far a line of sight has climbed when it meets the trunk, in micrometers.
fn climb(reach: F64, angle: Angle) -> Int {
  centimeters = reach * radians(angle.abs()).tan()
  size = (centimeters * F64(microns_per_cm)).to_int_clamped(0, max_climb)
  if angle < 0 { -size } else { size }
}

fn nearest_cm(microns: Int) -> Int {
  require -2 * max_climb <= microns <= 2 * max_climb
  claim never panics
  claim -5000 <= microns - result * 10_000 < 5000

  (microns + microns_per_cm / 2).floor_div(microns_per_cm)
}

// How far the top is above the base. It's negative if the angles are the wrong way round.
pub fn Sighting.span(self) -> Int { nearest_cm(@span_in_microns()) }

pub fn Sighting.span_in_microns(self) -> Int { climb(@reach(), @top) - climb(@reach(), @base) }

pub fn Sighting.base_rise(self) -> Int { nearest_cm(climb(@reach(), @base)) }

// This takes up the rounding, so that the two rises on the page differ by exactly the height.
pub fn Sighting.top_rise(self) -> Int { @base_rise() + @span() }

pub fn Sighting.height(self) -> Height {
  claim succeeds == (@top > @base and chest_height < @span() <= max_height)
  claim if succeeds { result == @top_rise() - @base_rise() }

  if @top <= @base { fail Problem.top_not_above_base }
  span = @span()
  if span <= chest_height { fail Problem.too_short }
  if span > max_height { fail Problem.too_tall }
  span
}

pub fn Sighting.makes_a_tree(self) -> Bool {
  _ = @height() catch _ { return false }
  true
}

proof fn climb_mirrors(reach: F64, angle: Angle) {
  claim climb(reach, -angle) == -climb(reach, angle)
}

// Turning the scene upside down moves the base across eye level, and never changes the height.
pub proof fn uphill_mirrors_downhill(distance: Distance, base: Angle, top: Angle) {
  claim Sighting { distance, tape: :level, base, top }.span()
    == Sighting { distance, tape: :level, base: -top, top: -base }.span()

  // Each rise changes its sign, and the two change places.
  climb_mirrors(F64(distance), base)
  climb_mirrors(F64(distance), top)
}

// A tape along the slope runs to the base, so the base stays the base when that scene is turned
// over. With either tape, the trunk is then just as far away, and each rise only changes its sign.
pub proof fn either_tape_mirrors(sighting: Sighting) {
  spec mirrored = Sighting { ..sighting, base: -sighting.base, top: -sighting.top }
  claim identical(mirrored.reach(), sighting.reach())
  claim mirrored.span_in_microns() == -sighting.span_in_microns()

  // The base's rise changes its sign, and so does the top's.
  climb_mirrors(sighting.reach(), sighting.base)
  climb_mirrors(sighting.reach(), sighting.top)
}

// With either tape, a base above eye level takes from the tree just what the same angle below adds.
pub proof fn above_takes_what_below_adds(distance: Distance, tape: Tape, slope: Angle, top: Angle) {
  require slope >= 0

  spec above = Sighting { distance, tape, base: slope, top }
  spec below = Sighting { distance, tape, base: -slope, top }
  spec eye_to_top = climb(below.reach(), top)
  spec eye_to_base = climb(below.reach(), slope)
  claim eye_to_base >= 0
  claim above.span() == nearest_cm(eye_to_top - eye_to_base)
  claim below.span() == nearest_cm(eye_to_top + eye_to_base)

  // The trunk is as far away in both, and only the base's rise differs.
  prove identical(above.reach(), below.reach())
  climb_mirrors(below.reach(), slope)
}

// The ground under a base that's above eye level is never counted as tree, and the trunk that's
// below eye level is never left out.
pub proof fn only_the_tree_is_counted(sighting: Sighting) {
  spec eye_to_top = nearest_cm(climb(sighting.reach(), sighting.top))
  claim if sighting.base >= 0 { sighting.span() <= eye_to_top }
  claim if sighting.base <= 0 { sighting.span() >= eye_to_top }
}
