// Where the surveyor is in the scene, and how much room she takes.
import ../rules/standing { eye_height }
import ./camera { Camera }
import ./room { Bounds }
import ./shapes { Point }

// `stature` is from her eye down to her feet.
pub data Stance { eye: Point, stature: F64 }

// She's drawn to scale, unless that would make her too small to see.
pub fn Stance.new(camera: Camera) -> Stance {
  Stance { eye: camera.eye, stature: max(eye_height * camera.scale, 34.0) }
}

pub fn Stance.feet(self) -> Point { @eye.moved(0.0, @stature) }

// Her ring is drawn round her waist.
pub fn Stance.waist(self) -> Point { @eye.moved(-@stature * 0.06, @stature * 0.45) }

pub fn Stance.ring_radius(self) -> F64 { (@stature * 0.6).clamp(24.0, 40.0) }

// From her hair to her clinometer, and from her helmet to her boots.
pub fn Stance.body(self) -> Bounds {
  middle = @eye.moved(-@stature * 0.06, @stature * 0.44)
  Bounds { middle, width: @stature * 0.48, height: @stature * 1.24 }
}
