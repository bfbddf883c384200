import test_tabs { BrowserTab, css, open_tab }
import ./helpers { sight }

with test_tabs

test "a number outlasts a reload, even if its field was never left" {
  tab = open_tab("/")
  tab.type("Girth at chest height", "200")
  expect tab.texts(css("#volume")) == ["4.624 m³"]
  tab.reload()
  expect (tab.value("Girth at chest height"), tab.texts(css("#volume"))) == ("200", ["4.624 m³"])
}

// The slider ends at 60 m. Its thumb is let go where it began, so the browser reports no change.
fn slide_from_80_to_60(tab: BrowserTab) {
  sight(tab, "80", "0", "19")
  track = tab.bounding_box("Distance slider")
  tab.point_at("Distance slider", track.width - 8.0, track.height / 2.0)
  tab.pointer_down()
  tab.point_at("Distance slider", track.width / 2.0, track.height / 2.0)
  tab.point_at("Distance slider", track.width + 30.0, track.height / 2.0)
  tab.pointer_up()
  expect tab.value("Distance") == "60"
}

test "a slider that's let go where it began keeps its value when another is typed" {
  tab = open_tab("/")
  slide_from_80_to_60(tab)
  tab.type("Girth at chest height", "200")
  expect (tab.value("Distance"), tab.texts(css("#height"))) == ("60", ["20.66 m"])
}

type Nudge = Int where 1 <= it <= 9

// A step leaves its edit unfinished, for the next one to interrupt.
type Step =
  | type_number(Entry, Nudge)
  | type_nonsense(Entry)
  | slide_top(Nudge)
  | wiggle_distance
  | enter
  | escape
  | example
  | undo
  | redo

type Steps = List<Step> where it.size <= 8

fn take_step(tab: BrowserTab, step: Step) {
  match step {
    :type_number(entry, nudge) => {
      tab.type(entry.label, entry.quantity.write(entry.get(examples.first_survey) + nudge))
    }
    :type_nonsense(entry) => tab.type(entry.label, "12x")
    :slide_top(nudge) => tab.type("Angle to the top slider", "{450 + nudge}")
    :wiggle_distance => tab.fire_event("Distance slider", "input")
    :enter => tab.press("enter")
    :escape => tab.press("escape")
    :example => tab.click("Base above eye")
    :undo => if tab.is_enabled("Undo") { tab.click("Undo") }
    :redo => if tab.is_enabled("Redo") { tab.click("Redo") }
  }
}

// She begins past the end of the distance's slider, so that even a wiggle of it is an edit.
fn open_after(steps: [Step]) -> BrowserTab {
  tab = open_tab("/")
  sight(tab, "80", "0", "19")
  for step in steps { take_step(tab, step) }
  tab
}

fn answers(tab: BrowserTab) -> List<Text> { tab.texts(css(".answer, #working, #account")) }

test "whatever she was in the middle of, a reload shows the same answers" (steps: Steps) {
  set_time_limit(120s)
  tab = open_after(steps)
  shown = answers(tab)
  tab.reload()
  expect answers(tab) == shown
}

test "whatever she was in the middle of, typing in one field changes no other" (
  steps: Steps,
  entry: Entry,
  is_number: Bool,
) {
  set_time_limit(120s)
  tab = open_after(steps)
  others = Entry.all.filter(other => other != entry and tab.value(other.label) != "12x")
  shown = others.map(other => tab.value(other.label))
  take_step(tab, if is_number { :type_number(entry, 5) } else { :type_nonsense(entry) })
  expect others.map(other => tab.value(other.label)) == shown
}
