import random
import test_tabs { BrowserTab, css, open_tab }
import ../helpers { press, sight, type_somewhere }

with test_tabs

test "a slider's value is kept when the next edit is typed" {
  tab = open_tab("/")
  tab.type("Angle to the top slider", "409")
  tab.type("Distance", "12")
  expect tab.value("Angle to the top") == "40.9"
}

test "a refused number leaves the survey as it was before the typing began" {
  tab = open_tab("/")
  tab.type("Distance", "25")
  tab.type("Distance", "250")
  expect tab.texts(css("#hint-distance, #height"))
    == ["Enter 1 to 200, in steps of 0.01.", "27.52 m"]
  tab.focus("Taper")
  expect tab.value("Distance") == "24"
  expect tab.is_visible("Distance wasn't changed. Enter 1 to 200, in steps of 0.01.")
}

test "Escape drops what was typed" {
  tab = open_tab("/")
  tab.type("Distance", "30")
  tab.press("escape")
  expect tab.value("Distance") == "24" and tab.texts(css("#height")) == ["27.52 m"]
}

// The slider ends at 60 m. Its thumb is let go where it began, so the browser reports no change.
fn slide_from_80_to_60(tab: BrowserTab) {
  sight(tab, "80", "0", "19")
  track = tab.bounding_box("Distance slider")
  tab.point_at("Distance slider", track.width - 8.0, track.height / 2.0)
  tab.pointer_down()
  tab.point_at("Distance slider", track.width / 2.0, track.height / 2.0)
  tab.point_at("Distance slider", track.width + 30.0, track.height / 2.0)
  tab.pointer_up()
  expect tab.value("Distance") == "60"
}

test "a slider that's let go where it began keeps its value when another is typed" {
  tab = open_tab("/")
  slide_from_80_to_60(tab)
  tab.type("Girth at chest height", "200")
  expect (tab.value("Distance"), tab.texts(css("#height"))) == ("60", ["20.66 m"])
}

test "a slider that's let go where it began is still one step to undo" {
  tab = open_tab("/")
  slide_from_80_to_60(tab)
  tab.type("Angle to the top slider", "300")
  press(tab, "Undo")
  expect (tab.value("Distance"), tab.value("Angle to the top")) == ("60", "19")
  tab.click("Undo")
  expect tab.value("Distance") == "80"
}

test "a number that's called off or refused isn't left in what's saved" {
  tab = open_tab("/")
  tab.type("Distance", "30")
  tab.press("escape")
  tab.type("Girth at chest height", "2000")
  tab.reload()
  expect (tab.value("Distance"), tab.value("Girth at chest height")) == ("24", "160")
}

test "calling off a number never takes back another tab's work" {
  (tab, other) = (open_tab("/"), open_tab("/"))
  tab.type("Distance", "30")
  other.click("Stout")
  tab.press("escape")
  expect (other.value("Distance"), other.value("Taper")) == ("30", "1.7")
}

// Each step leaves its edit unfinished, for the next one to interrupt.
fn take_steps(tab: BrowserTab, edit dice: random.Rng) {
  for _ in 0..=dice.below(4) {
    match dice.below(10) {
      0..=2 => type_somewhere(tab, Entry.all[dice.below(Entry.all.size)], edit dice)
      3 => tab.type("Angle to the top slider", "{200 + dice.below(100)}")
      4 => {
        // That's past the slider's end, so even a wiggle of its thumb is an edit.
        tab.type("Distance", "80")
        tab.fire_event("Distance slider", "input")
      }
      5 => tab.press("enter")
      6 => tab.press("escape")
      7 => press(tab, "Base above eye")
      8 => if tab.is_enabled("Undo") { press(tab, "Undo") }
      else => if tab.is_enabled("Redo") { press(tab, "Redo") }
    }
  }
}

fn answers(tab: BrowserTab) -> List<Text> { tab.texts(css(".answer, #working, #account")) }

test "whatever she was in the middle of, a reload shows the same answers" {
  set_time_limit(480s)
  tab = open_tab("/")
  var dice = random.new(1)
  for _ in 0..40 {
    take_steps(tab, edit dice)
    shown = answers(tab)
    tab.reload()
    expect answers(tab) == shown
  }
}

test "whatever she was in the middle of, typing in one field changes no other" {
  set_time_limit(480s)
  tab = open_tab("/")
  var dice = random.new(2)
  for _ in 0..40 {
    take_steps(tab, edit dice)
    entry = Entry.all[dice.below(Entry.all.size)]
    others = Entry.all.filter(other => other != entry and tab.value(other.label) != "1x")
    shown = others.map(other => tab.value(other.label))
    type_somewhere(tab, entry, edit dice)
    expect others.map(other => tab.value(other.label)) == shown
  }
}
