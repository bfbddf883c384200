// The shape of a stem: how thick it is at each height, and how much wood a length of it holds.
//
// The stem narrows at a steady rate, its taper, from the girth at chest height. In the crown it
// narrows faster, in a straight line to a point at the top. Without that, a stem of low taper would
// end in a log as thick as a post, and the tree's height would seldom change its yield.
import json { Json }
import ./sighting { Height, chest_height }

part proofs/stem

pub const min_girth = 100
pub const max_girth = 15_000
pub const max_taper = 1000
pub const max_crown = 90
pub const max_rot = 1000
pub const microns_per_mm = 1000

// A girth is in millimeters.
pub type Girth = Int where min_girth <= it <= max_girth

// A taper of 100 takes 1 cm off the diameter in each meter, which is 100 micrometers in each cm.
pub type Taper = Int where 0 <= it <= max_taper

// The crown is a percentage of the height. A tree with a broken top has 0.
pub type Crown = Int where 0 <= it <= max_crown

// How far up from the ground the wood is bad, in centimeters. It doesn't change the stem's shape.
pub type Rot = Int where 0 <= it <= max_rot

// A diameter is in micrometers, which makes every taper exact.
pub type Diameter = Int where 0 <= it <= 5_000_000

pub data Trunk { girth: Girth, taper: Taper, crown: Crown, rot: Rot = 0 }
pub Trunk is Json

pub data Stem { height: Height, trunk: Trunk }

// 355/113 is a hair over π, so the trunk is never taken to be thicker than the tape says.
pub fn Trunk.chest_diameter(self) -> Diameter {
  // It's the girth over π, rounded down, for a π that's no more than 0.0000004 too large.
  claim result * 31_415_927 <= @girth * 10_000_000_000 < (result + 1) * 31_415_930

  @girth * microns_per_mm * 113 / 355
}

// The diameter that the taper alone would give, `at` centimeters above the base.
fn Trunk.tapered(self, at: Size) -> Diameter {
  max(0, @chest_diameter() - @taper * (min(at, sighting.max_height) - chest_height))
}

// The crown never begins below chest height, where the girth was measured.
pub fn Stem.crown_base(self) -> Size {
  claim chest_height <= result <= @height

  // The crown is its share of the height, rounded down, unless chest height cuts it short.
  claim (@height - result) * 100 <= @height * @trunk.crown
  claim result == chest_height or @height * @trunk.crown < (@height - result + 1) * 100

  max(chest_height, @height - @height * @trunk.crown / 100)
}

// What the girth and the taper say that the diameter is, for claims to measure the code by.
pub spec fn by_taper(trunk: Trunk, at: Int) -> Int {
  max(0, trunk.chest_diameter() - trunk.taper * (at - chest_height))
}

pub fn Stem.diameter(self, at: Size) -> Diameter {
  require at <= @height
  claim if at == chest_height { result == @trunk.chest_diameter() }
  claim result <= by_taper(@trunk, at)
  claim if at <= @crown_base() { result == by_taper(@trunk, at) }

  // In the crown it's on the line from the crown's base to a point at the top, rounded down,
  // unless the taper alone is thinner still.
  spec crown = @height - @crown_base()
  spec on_the_line = by_taper(@trunk, @crown_base()) * (@height - at)
  claim if at > @crown_base() { result * crown <= on_the_line }
  claim if at > @crown_base() {
    on_the_line < (result + 1) * crown or result == by_taper(@trunk, at)
  }

  crown_base = @crown_base()
  if at <= crown_base { return @trunk.tapered(at) }
  to_a_point = @trunk.tapered(crown_base) * (@height - at) / (@height - crown_base)
  min(@trunk.tapered(at), to_a_point)
}

// Where the taper leaves no wood, if that's short of the top. Such a taper can't be right.
pub fn Stem.runs_out_at(self) -> Int? {
  claim (result is none) == (@trunk.taper * (@height - chest_height) <= @trunk.chest_diameter())
  claim if result is some(at) {
    chest_height <= at < @height
      and by_taper(@trunk, at) < @trunk.taper
      and @trunk.taper * (at - chest_height) <= @trunk.chest_diameter()
  }

  if @trunk.taper == 0 { return none }
  at = chest_height + @trunk.chest_diameter() / @trunk.taper
  if at < @height { at } else { none }
}

// A cone with its tip cut off holds πL(a² + ab + b²)/12. This is that without the π/12, so it's
// exact.
fn cone(wide: Diameter, narrow: Diameter, length: u16) -> Int {
  (wide * wide + wide * narrow + narrow * narrow) * length
}

fn whole_liters(cones: Int) -> Int { cones / 100_000 * 355 / (113 * 12) / 1_000_000 }

// The whole liters between two heights. A length that reaches into the crown is two cones. They're
// added before any rounding, or a taller tree could come out a liter short.
pub fn Stem.liters(self, from: Size, to: Size) -> u32 {
  require from <= to <= @height

  // It's no more than a cylinder as thick as the wide end holds, and rounding aside, no less than
  // one as thick as the narrow end. A cylinder holds πLd²/4, and these units make that 4e11.
  spec wide = @diameter(from)
  spec narrow = @diameter(to)
  claim Int(result) * 400_000_000_000 * 113 <= 355 * (to - from) * wide * wide
  claim (Int(result) + 2) * 400_000_000_000 * 113 > 355 * (to - from) * narrow * narrow

  bend = @crown_base().clamp(from, to)
  below = cone(@diameter(from), @diameter(bend), u16(bend - from))
  above = cone(@diameter(bend), @diameter(to), u16(to - bend))
  proof between_cylinders(wide, @diameter(bend), narrow, bend - from, to - bend)
  u32(whole_liters(below + above))
}

// The wood in the whole stem, from the ground to the top.
pub fn Stem.volume(self) -> Int { @liters(0, @runs_out_at() else @height) }
