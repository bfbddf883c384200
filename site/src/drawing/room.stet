// Finds room in the scene for something that mustn't cover anything else.
import ./camera { scene_height, scene_width }
import ./shapes { Point }

pub data Bounds { middle: Point, width: F64, height: F64 }

pub fn Bounds.around(middle: Point, radius: F64) -> Bounds {
  Bounds { middle, width: 2.0 * radius, height: 2.0 * radius }
}

fn Bounds.overlaps(self, other: Bounds) -> Bool {
  (@middle.x - other.middle.x).abs() < (@width + other.width) / 2.0
    and (@middle.y - other.middle.y).abs() < (@height + other.height) / 2.0
}

fn Bounds.is_free(self, taken: [Bounds]) -> Bool {
  @width / 2.0 <= @middle.x <= scene_width - @width / 2.0
    and @height / 2.0 <= @middle.y <= scene_height - @height / 2.0
    and not taken.any(other => @overlaps(other))
}

const clearance = 1.0

// The free place that's nearest to the wanted one. Along each axis, that's either where it was
// wanted or just clear of an edge, so only those places are tried.
pub fn nearest_free(wanted: Bounds, taken: [Bounds]) -> Bounds? {
  if wanted.is_free(taken) { return wanted }

  (across, down) = (wanted.width / 2.0 + clearance, wanted.height / 2.0 + clearance)
  var xs: List<F64> = [wanted.middle.x, across, scene_width - across]
  var ys: List<F64> = [wanted.middle.y, down, scene_height - down]
  for other in taken {
    for side in [-1.0, 1.0] {
      xs.push(other.middle.x + side * (other.width / 2.0 + across))
      ys.push(other.middle.y + side * (other.height / 2.0 + down))
    }
  }

  xs
    .flat_map(x => ys.map(y => Bounds { ..wanted, middle: Point { x, y } }))
    .filter(place => place.is_free(taken))
    .min_by(place => (place.middle.x - wanted.middle.x).hypot(place.middle.y - wanted.middle.y))
}
