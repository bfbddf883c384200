// Where the scene's figures are written. Each goes beside its line, or as near as there's room.
import ../rules/figures { degrees, meters, signed }
import ../rules/sighting { Sighting }
import ./camera { Camera, Corners, scene_height }
import ./dragging { ring_radius }
import ./room { Bounds, nearest_free }
import ./shapes { Point }
import ./surveyor { Stance }

// The height's ruler stands clear of the crown.
pub const ruler_offset = 76.0

// The drawing shrinks on a phone, so its figures are made larger to stay readable.
pub table Screen | font_size: F64 | height_font_size: F64 {
  wide           | 16.0           | 24.0
  narrow         | 24.0           | 28.0
}

// What a figure is about, which gives it its color or its font.
pub type Subject = top | base | height | reach

// The text is fitted to `ems`, so that it keeps within its bounds in any font.
pub data Label { subject: Subject, text: Text, font_size: F64, ems: F64, bounds: Bounds }

// In ems. These leave room for a tall font, and for the pale edge round each letter.
const line_height = 1.45
const padding = 0.35

// About as wide as it is in a bold sans serif.
table ems_of(letter: Char) -> F64 {
  '.' or ' ' => 0.28
  '°'        => 0.4
  'm'        => 0.89
  else       => 0.56
}

// `lean` is 1 for a label that starts at the point, −1 for one that ends there, and 0 for one
// that's centered on it.
fn Label.new(subject: Subject, text: Str, screen: Screen, at: Point, lean: F64) -> Label {
  font_size = if subject == :height { screen.height_font_size } else { screen.font_size }
  var ems = 0.0
  for letter in text.chars { ems += ems_of(letter) }

  // The height's serif font is narrower.
  if subject == :height { ems *= 0.9 }
  middle = at.moved(lean * ems * font_size / 2.0, 0.0)
  bounds = Bounds { middle, width: (ems + padding) * font_size, height: line_height * font_size }
  Label { subject, text, font_size, ems, bounds }
}

// The height, and how far each end of the tree is from eye level. They stay in their order even if
// the tree is drawn very small, or at the scene's edge.
fn along_ruler(read: Sighting, corners: Corners, screen: Screen) -> List<Label> {
  apart = line_height * (screen.font_size + screen.height_font_size) / 2.0 + 1.0
  margin = apart + line_height * screen.font_size / 2.0 + 1.0
  x = corners.top.x + ruler_offset + 13.0
  middle = ((corners.top.y + corners.base.y) / 2.0).clamp(margin, scene_height - margin)
  top = Point { x, y: min(corners.top.y - 5.0, middle - apart) }
  base = Point { x, y: max(corners.base.y + 11.0, middle + apart) }
  [
    Label(:top, signed(read.top_rise(), meters), screen, top, 1.0),
    Label(:height, meters(read.span()), screen, Point { x, y: middle }, 1.0),
    Label(:base, signed(read.base_rise(), meters), screen, base, 1.0),
  ]
}

// The two angles, and the level distance.
fn at_the_eye(read: Sighting, corners: Corners, screen: Screen) -> List<Label> {
  (eye, gap) = (corners.eye, corners.level.x - corners.eye.x)
  off_line = 8.0 + screen.font_size * 0.4
  top = eye.toward(max(read.top, 0), min(76.0, gap * 0.6)).moved(-4.0, -off_line)
  base = eye.toward(min(read.base, 0), min(76.0, gap * 0.4)).moved(0.0, off_line)
  reach = meters(read.reach().round().to_int_clamped())
  [
    Label(:top, signed(read.top, degrees), screen, top, -1.0),
    Label(:base, signed(read.base, degrees), screen, base, 0.0),
    Label(:reach, reach, screen, eye.moved(gap * 0.62, -off_line), 0.0),
  ]
}

// From the near side of the trunk to the far side of the ruler.
fn tree_bounds(corners: Corners) -> Bounds {
  (left, right) = (corners.top.x - 10.0, corners.top.x + ruler_offset + 7.0)
  middle = Point { x: (left + right) / 2.0, y: (corners.top.y + corners.base.y) / 2.0 }
  Bounds { middle, width: right - left, height: corners.base.y - corners.top.y }
}

// A ring's line is thicker while it's held.
const ring_edge = 3.0

pub fn lay_out(read: Sighting, camera: Camera, has_tree: Bool, screen: Screen) -> List<Label> {
  (corners, stance) = (camera.corners(read), Stance(camera))
  var taken: List<Bounds> = [
    stance.body(),
    Bounds.around(stance.waist(), stance.ring_radius() + ring_edge),
    Bounds.around(corners.top, ring_radius + ring_edge),
    Bounds.around(corners.base, ring_radius + ring_edge),
  ]

  var labels = at_the_eye(read, corners, screen)
  if has_tree {
    taken.push(tree_bounds(corners))
    labels = along_ruler(read, corners, screen) + labels
  }

  for edit label in labels {
    label.bounds = nearest_free(label.bounds, taken) else panic("there's no room for {label.text}")
    taken.push(label.bounds)
  }

  labels
}
