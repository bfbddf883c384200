// Trigonometry the other way round: the readings that she would take of a known tree.
import ./sighting { Angle, Distance, Sighting, Tape }

fn angle_to(reach: F64, rise: F64) -> Angle? {
  Angle.of(try (rise.atan2(reach).to_degrees() * 10.0).round().to_int())
}

fn distance_to(reach: F64, base_rise: F64, tape: Tape) -> Distance? {
  if reach <= 0.0 { return none }
  length = if tape == :level { reach } else { reach.hypot(base_rise) }
  Distance.of(try length.round().to_int())
}

// The readings from `back` centimeters further from the same tree, and `up` higher. The angles are
// rounded as an instrument would, so the height that comes of them may differ a little.
pub fn walked(from: Sighting, back: F64, up: F64) -> Sighting? {
  (reach, base_rise) = (from.reach() + back, F64(from.base_rise()) - up)
  Sighting {
    distance: try distance_to(reach, base_rise, from.tape),
    tape: from.tape,
    base: try angle_to(reach, base_rise),
    top: try angle_to(reach, F64(from.top_rise()) - up),
  }
}

pub fn with_top_raised(from: Sighting, up: F64) -> Sighting? {
  Sighting { ..from, top: try angle_to(from.reach(), F64(from.top_rise()) + up) }
}

// The trunk stays where it is, so a distance along the slope changes with the base.
pub fn with_base_raised(from: Sighting, up: F64) -> Sighting? {
  base_rise = F64(from.base_rise()) + up
  Sighting {
    ..from,
    distance: try distance_to(from.reach(), base_rise, from.tape),
    base: try angle_to(from.reach(), base_rise),
  }
}
