import test_tabs { css, open_tab }
import ../helpers { corners_of, sight }

with test_tabs

test "the advice depends on where she stands" {
  tab = open_tab("/")

  // A finer search gives 12.3 to 27.8 m. The chart's places are about 3% apart.
  expect tab.texts(css("#advice")) == [
    "You're well placed. On this slope, the error matters least from about 12.6 to 27.6 m away.",
  ]
  tab.click("Too close")
  expect tab.has_text(css("#advice"), "Step back.")
  sight(tab, "80", "0", "19")
  expect tab.has_text(css("#advice"), "Come closer.")
}

test "her dot is on the curve, at her distance" {
  tab = open_tab("/")
  x = tab.attribute(css("#standing circle"), "cx")?.to_float() else 0.0
  y = tab.attribute(css("#standing circle"), "cy")?.to_float() else 0.0

  // The chart runs out to two and a half times the height, which is 68.8 m.
  expect x.is_near(44.0 + 268.0 * 24.0 / 68.8, 0.1)

  // Her error is 1.21 m, and the first line of the grid is at 0.5 m.
  expect tab.texts(css("#standing text"))[1..3] == ["0 m", "0.5 m"]
  half_meter = tab.attribute(css("#standing line:nth-of-type(2)"), "y1")?.to_float() else 0.0
  expect ((140.0 - y) / (140.0 - half_meter) * 0.5).is_near(1.21, 0.01)
  expect corners_of(tab, "#standing polyline")
    .any(at => at.x.is_near(x, 0.1) and at.y.is_near(y, 0.1))
}
