// Finds room in the scene for something that mustn't cover anything else.
import ./camera { scene_height, scene_width }
import ./shapes { Point }

pub data Bounds { middle: Point, width: F64, height: F64 }

pub fn Bounds.around(middle: Point, radius: F64) -> Bounds {
  Bounds { middle, width: 2.0 * radius, height: 2.0 * radius }
}

fn Bounds.overlaps(self, other: Bounds) -> Bool {
  (@middle.x - other.middle.x).abs() < (@width + other.width) / 2.0
    and (@middle.y - other.middle.y).abs() < (@height + other.height) / 2.0
}

fn Bounds.is_in_scene(self) -> Bool {
  @width / 2.0 <= @middle.x <= scene_width - @width / 2.0
    and @height / 2.0 <= @middle.y <= scene_height - @height / 2.0
}

const clearance = 1.0

// The free place that's nearest to the wanted one. Along each axis, that's either where it was
// wanted or just clear of an edge, so only those places are tried.
pub fn nearest_free(wanted: Bounds, taken: [Bounds]) -> Bounds? {
  (across, down) = (wanted.width / 2.0 + clearance, wanted.height / 2.0 + clearance)
  var xs: List<F64> = [wanted.middle.x, across, scene_width - across]
  var ys: List<F64> = [wanted.middle.y, down, scene_height - down]
  for other in taken {
    for side in [-1.0, 1.0] {
      xs.push(other.middle.x + side * (other.width / 2.0 + across))
      ys.push(other.middle.y + side * (other.height / 2.0 + down))
    }
  }

  var best: Bounds? = none, least = scene_width + scene_height
  for x in xs {
    for y in ys {
      place = Bounds { ..wanted, middle: Point { x, y } }
      distance = (x - wanted.middle.x).hypot(y - wanted.middle.y)
      if distance < least and place.is_in_scene() and not taken.any(other => other.overlaps(place)) {
        (best, least) = (place, distance)
      }
    }
  }

  best
}
