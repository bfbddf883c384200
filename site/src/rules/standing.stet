// Where to stand so that an error in the angles matters least.
//
// Close in, the top is so steep that a degree sweeps a long way up the trunk. Far out, a degree
// is simply wide. The best place is in between.
import ./aiming
import ./misreading { misreadings }
import ./sighting { Sighting, min_distance }
import ./survey { AngleError }

const samples = 120

// This places the ground under her, in centimeters. The height and the logs don't depend on it.
pub const eye_height = 160.0

// `doubt` is the most that any of the nine cases puts the height out. It's in micrometers, since
// whole centimeters would make steps in the curve of a small error.
pub data Spot { distance: Int, doubt: Int }

// From `nearest` to `farthest`, the doubt is within a tenth of the least that it can be.
pub data Advice { spots: List<Spot>, here: Spot, least: Int, nearest: Int, farthest: Int }

fn spot_of(sighting: Sighting, error: AngleError) -> Spot? {
  var doubt = 0
  for misreading in misreadings {
    shifted = try misreading.apply(sighting, error)
    doubt = max(doubt, (shifted.span_in_microns() - sighting.span_in_microns()).abs())
  }

  Spot { distance: sighting.distance, doubt }
}

// The places on the slope that runs from her feet to the base. They're closer together near the
// tree, where the doubt changes fastest.
fn spots_along(sighting: Sighting, error: AngleError) -> List<Spot> {
  (reach, height) = (sighting.reach(), F64(sighting.span()))
  grade = (F64(sighting.base_rise()) + eye_height) / reach
  (first, last) = (max(height / 20.0, F64(min_distance)), max(2.5 * height, 1.1 * reach))
  List.filled_by(samples + 1, i => F64(i) / F64(samples)).filter_map(share => {
    back = first * (last / first).pow(share) - reach
    there = try aiming.walked(sighting, back, -back * grade)
    spot_of(there, error)
  })
}

// It's none if the sighting makes no tree, or the error would take it past the vertical.
pub fn advise(sighting: Sighting, error: AngleError) -> Advice? {
  if not sighting.makes_a_tree() { return none }
  here = try spot_of(sighting, error)
  spots = (spots_along(sighting, error) + [here]).sorted_by(spot => spot.distance)
  least = try spots.map(spot => spot.doubt).min()
  good = spots.filter(spot => spot.doubt * 10 <= least * 11).map(spot => spot.distance)
  Advice { spots, here, least, nearest: try good.min(), farthest: try good.max() }
}
