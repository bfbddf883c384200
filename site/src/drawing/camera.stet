// Fits a sighting into the scene. Both axes have the same scale, so the angles are drawn true.
import ../rules/sighting { Sighting, max_angle }
import ../rules/standing { eye_height }
import ./shapes { Point }

pub const scene_width = 840.0
pub const scene_height = 520.0

// The margins leave room for the crown and the labels.
const left_margin = 90.0
const right_margin = 210.0
const top_margin = 40.0
const bottom_margin = 56.0

// `scale` is in the scene's units for each centimeter.
pub data Camera { eye: Point, scale: F64 }

pub fn Camera.fitting(sighting: Sighting) -> Camera {
  (base, top) = (F64(sighting.base_rise()), F64(sighting.top_rise()))
  (low, high) = (min(min(base, top), -eye_height), max(max(base, top), 20.0))
  room_across = scene_width - left_margin - right_margin
  room_down = scene_height - top_margin - bottom_margin
  scale = min(room_across / sighting.reach(), room_down / (high - low))

  x = left_margin + (room_across - sighting.reach() * scale) / 2.0
  y = scene_height - bottom_margin + low * scale
  Camera { eye: Point { x, y }, scale }
}

// The point that's so many centimeters ahead of the eye, and so many above it.
pub fn Camera.at(self, reach: F64, rise: F64) -> Point {
  @eye.moved(reach * @scale, -rise * @scale)
}

// The corners of the two sighting triangles. `level` is where eye level meets the line of the
// trunk.
pub data Corners { eye: Point, level: Point, base: Point, top: Point }

pub fn Camera.corners(self, sighting: Sighting) -> Corners {
  Corners {
    eye: @eye,
    level: @at(sighting.reach(), 0.0),
    base: @at(sighting.reach(), F64(sighting.base_rise())),
    top: @at(sighting.reach(), F64(sighting.top_rise())),
  }
}

// Shrinks the view toward its middle, by just enough to keep the eye and the tree in it.
pub fn Camera.drawn_back_for(self, sighting: Sighting) -> Camera {
  middle = Point { x: scene_width / 2.0, y: scene_height / 2.0 }
  corners = @corners(sighting)
  var excess = 1.0
  for point in [corners.eye.moved(0.0, 24.0), corners.eye, corners.base, corners.top] {
    excess = max(excess, (point.x - middle.x).abs() / (middle.x - 30.0))
    excess = max(excess, (point.y - middle.y).abs() / (middle.y - 14.0))
  }

  @blended(Camera { eye: middle, scale: 0.0 }, 1.0 - 1.0 / excess)
}

// The camera that's this share of the way to the other.
pub fn Camera.blended(self, other: Camera, share: F64) -> Camera {
  Camera {
    eye: @eye.moved((other.eye.x - @eye.x) * share, (other.eye.y - @eye.y) * share),
    scale: @scale + (other.scale - @scale) * share,
  }
}

// Where a line of sight at another angle would cross the line of the trunk.
pub fn Corners.crossing(self, angle: Int) -> Point {
  radians = (F64(angle.clamp(-max_angle, max_angle)) / 10.0).to_radians()
  @level.moved(0.0, -(@level.x - @eye.x) * radians.tan())
}

test "every sighting fits in the scene" (sighting: Sighting) {
  corners = Camera.fitting(sighting).corners(sighting)
  for point in [corners.eye, corners.base, corners.top] {
    expect 0.0 < point.x < scene_width and 0.0 < point.y < scene_height
  }
}
