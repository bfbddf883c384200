import test_tabs { BrowserTab, css, open_tab }
import ./helpers { sight }

with test_tabs

test "a number outlasts a reload, even if its field was never left" {
  tab = open_tab("/")
  tab.type("Girth at chest height", "200")
  expect tab.texts(css("#volume")) == ["4.624 m³"]
  tab.reload()
  expect (tab.value("Girth at chest height"), tab.texts(css("#volume"))) == ("200", ["4.624 m³"])
}

// The slider ends at 60 m. Its thumb is let go where it began, so the browser reports no change.
fn slide_from_80_to_60(tab: BrowserTab) {
  sight(tab, "80", "0", "19")
  track = tab.bounding_box("Distance slider")
  tab.point_at("Distance slider", track.width - 8.0, track.height / 2.0)
  tab.pointer_down()
  tab.point_at("Distance slider", track.width / 2.0, track.height / 2.0)
  tab.point_at("Distance slider", track.width + 30.0, track.height / 2.0)
  tab.pointer_up()
  expect tab.value("Distance") == "60"
}

test "a slider that's let go where it began keeps its value when another is typed" {
  tab = open_tab("/")
  slide_from_80_to_60(tab)
  tab.type("Girth at chest height", "200")
  expect (tab.value("Distance"), tab.texts(css("#height"))) == ("60", ["20.66 m"])
}
