// What a drag in the scene does to the readings, and to the view of them.
import ../rules/aiming
import ../rules/sighting { Sighting }
import ./camera { Camera }
import ./shapes { Point }

pub type Grip = eye | top | base

// Of the rings at the top and the base.
pub const ring_radius = 9.0

// A drag is always worked out from where it began, so that roundings don't pile up.
pub data Drag { grip: Grip, pointer: Int, from: Point, sighting: Sighting, camera: Camera }

// It's none where the readings would make no tree, and the drag then waits at its last good place.
pub fn Drag.sighting_at(self, to: Point) -> Sighting? {
  (back, up) = ((@from.x - to.x) / @camera.scale, (@from.y - to.y) / @camera.scale)
  if back == 0.0 and up == 0.0 { return @sighting }

  moved = try match @grip {
    :eye => aiming.walked(@sighting, back, up)
    :top => aiming.with_top_raised(@sighting, up)
    :base => aiming.with_base_raised(@sighting, up)
  }

  if moved.makes_a_tree() { moved } else { none }
}

// The view holds still under the pointer, and only draws back if something would leave it.
pub fn Drag.camera_for(self, now: Sighting) -> Camera {
  var held = @camera
  if @grip == :eye {
    base = @camera.corners(@sighting).base
    held.eye = base.moved(-now.reach() * held.scale, F64(now.base_rise()) * held.scale)
  }

  held.drawn_back_for(now)
}
