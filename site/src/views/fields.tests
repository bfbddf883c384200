import test_tabs { BrowserTab, css, wait }
import ../helpers { open_touch_screen, scroll_to, shown_entries, swipe }

with test_tabs

const sliders: List<Text> =
  [Entry.distance, :top, :base, :girth, :minimum, :error].map(entry => "{entry.label} slider")

// A busy Chromium can lose half of a swipe, and what's left still has to scroll over 100 pixels.
const swipe_up = -380.0

// How far the thumb's middle is from the slider's left end.
fn thumb_of(tab: BrowserTab, slider: Str) -> F64 {
  ends = ["min", "max"].map(name => tab.attribute(slider, name)?.to_float() else panic("no {name}"))
  value = tab.value(slider).to_float() else panic("that's no slider")
  8.0 + (tab.bounding_box(slider).width - 16.0) * (value - ends[0]) / (ends[1] - ends[0])
}

// Brings the slider to the middle of the screen, and finds the point `x` along its track.
fn on_track(tab: BrowserTab, slider: Str, x: F64) -> Point {
  scroll_to(tab, slider, 420.0)
  Point { x, y: tab.bounding_box(slider).height / 2.0 }
}

fn open_with_one_tree() -> BrowserTab {
  tab = open_touch_screen()
  tab.tap("Add to tally")
  wait(1s)
  tab
}

test "a swipe up from a slider's track or thumb only scrolls" {
  set_time_limit(120s)
  tab = open_with_one_tree()
  entries = shown_entries(tab)
  for slider in sliders {
    thumb = thumb_of(tab, slider)
    for x in [270.0, thumb] {
      expect swipe(tab, slider, on_track(tab, slider, x), down: swipe_up) > 100.0
      expect shown_entries(tab) == entries and thumb_of(tab, slider) == thumb
    }
  }

  is_reloaded = each(false, true)
  if is_reloaded { tab.reload() }
  expect shown_entries(tab) == entries
  expect tab.texts(css("#total-logs, #total-volume")) == ["5", "2.695 m³"]
  if not is_reloaded {
    tab.click("Undo")
    expect tab.is_visible("The tally is empty.") and tab.is_disabled("Undo")
  }
}

test "a finger that drags the thumb sideways, or taps the track, makes one step of Undo" {
  tab = open_touch_screen()
  slider = "Girth at chest height slider"
  (from, right) = each((thumb_of(tab, slider), 90.0), (thumb_of(tab, slider) + 90.0, 0.0))
  expect swipe(tab, slider, on_track(tab, slider, from), right: right) == 0.0
  girth = tab.value("Girth at chest height").to_int() else panic("that's no girth")
  expect 255 <= girth <= 270 and tab.value(slider) == "{girth * 10}"
  tab.click("Undo")
  expect (tab.value("Girth at chest height"), tab.value(slider)) == ("160", "1600")
  expect tab.is_disabled("Undo")
}

test "a drag that the browser takes over is called off, and what she had typed stays" {
  tab = open_touch_screen()
  slider = "Girth at chest height slider"
  tab.type("Taper", "2")
  tab.finger_down(slider, thumb_of(tab, slider), 8.0)
  tab.finger_move(slider, 250.0, 8.0)
  expect tab.value("Girth at chest height") != "160"
  tab.cancel_touch()
  expect (tab.value("Girth at chest height"), tab.value("Taper")) == ("160", "2")
}

test "after a swipe, the keys and the mouse still move the slider" {
  tab = open_touch_screen()
  slider = "Girth at chest height slider"
  expect swipe(tab, slider, on_track(tab, slider, 270.0), down: swipe_up) > 100.0
  tab.press_in(slider, "right")
  expect tab.value("Girth at chest height") == "161"
  tab.point_at(slider, 2.0, 8.0)
  tab.pointer_down()
  expect tab.value("Girth at chest height") == "30"
  tab.point_at(slider, tab.bounding_box(slider).width, 100.0)
  expect tab.value("Girth at chest height") == "400"
}
