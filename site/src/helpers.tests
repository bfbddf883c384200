import test_tabs { BrowserTab, css }
import ./drawing/shapes { Point }

pub fn sight(tab: BrowserTab, distance: Str, base: Str, top: Str) {
  tab.type("Distance", distance)
  tab.type("Angle to the base", base)
  tab.type("Angle to the top", top)
  tab.press("enter")
}

// Reads back the corners of a polygon or a polyline.
pub fn corners_of(tab: BrowserTab, selector: Str) -> List<Point> {
  points = tab.attribute(css(selector), "points") else panic("{selector} has no points")
  points.words().list().map(pair => {
    (x, y) = pair.cut(',')
    Point { x: x.to_float() else panic("{pair}"), y: y?.to_float() else panic("{pair}") }
  })
}
