// Points and outlines in an SVG's own units, where y runs downward.

pub data Point { x: F64, y: F64 }

pub fn Point.moved(self, dx: F64, dy: F64) -> Point { Point { x: @x + dx, y: @y + dy } }

// The point that's `radius` away, at an angle in tenths of a degree above the level.
pub fn Point.toward(self, angle: Int, radius: F64) -> Point {
  radians = (F64(angle) / 10.0).to_radians()
  @moved(radius * radians.cos(), -radius * radians.sin())
}

pub fn Point.write(self) -> Text { "{@x.to_fixed(1)},{@y.to_fixed(1)}" }

// The `points` of a polygon or a polyline.
pub fn outline(corners: [Point]) -> Text { corners.map(corner => corner.write()).join(" ") }

// The path of an arc that turns from the level to this angle.
pub fn arc(center: Point, angle: Int, radius: F64) -> Text {
  (from, to) = (center.toward(0, radius), center.toward(angle, radius))
  "M{from.write()} A{radius},{radius} 0 0 {if angle > 0 { 0 } else { 1 }} {to.write()}"
}

// A fir's outline, in tiers that widen from its tip down.
pub fn fir(tip: Point, depth: F64, half_width: F64, tiers: Int) -> Text {
  var edge = List<(F64, F64)>()
  for tier in 1..=tiers {
    share = F64(tier) / F64(tiers)
    out = half_width * share.pow(0.8)
    edge.push((out, depth * share))
    edge.push((out * 0.45, depth * (share - 0.2 / F64(tiers))))
  }

  right = edge.map(((out, down)) => tip.moved(out, down))
  left = edge.reversed().map(((out, down)) => tip.moved(-out, down))
  outline([tip] + right + left)
}
