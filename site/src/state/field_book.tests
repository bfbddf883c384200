import json
import random
import test_tabs { BrowserTab, css, open_tab, role, wait }
import ../helpers { corners_of, main_figures, open_on, press, sight }

with test_tabs

test "a number outlasts a reload, even if its field was never left" {
  tab = open_tab("/")
  tab.type("Girth at chest height", "200")
  expect tab.texts(css("#volume")) == ["4.624 m³"]
  tab.reload()
  expect (tab.value("Girth at chest height"), tab.texts(css("#volume"))) == ("200", ["4.624 m³"])
}

// The slider ends at 60 m. Its thumb is let go where it began, so the browser reports no change.
fn slide_from_80_to_60(tab: BrowserTab) {
  sight(tab, "80", "0", "19")
  track = tab.bounding_box("Distance slider")
  tab.point_at("Distance slider", track.width - 8.0, track.height / 2.0)
  tab.pointer_down()
  tab.point_at("Distance slider", track.width / 2.0, track.height / 2.0)
  tab.point_at("Distance slider", track.width + 30.0, track.height / 2.0)
  tab.pointer_up()
  expect tab.value("Distance") == "60"
}

test "a slider that's let go where it began keeps its value when another is typed" {
  tab = open_tab("/")
  slide_from_80_to_60(tab)
  tab.type("Girth at chest height", "200")
  expect (tab.value("Distance"), tab.texts(css("#height"))) == ("60", ["20.66 m"])
}

test "a slider that's let go where it began is still one step to undo" {
  tab = open_tab("/")
  slide_from_80_to_60(tab)
  tab.type("Angle to the top slider", "300")
  press(tab, "Undo")
  expect (tab.value("Distance"), tab.value("Angle to the top")) == ("60", "19")
  tab.click("Undo")
  expect tab.value("Distance") == "80"
}

test "a number that's called off or refused isn't left in what's saved" {
  tab = open_tab("/")
  tab.type("Distance", "30")
  tab.press("escape")
  tab.type("Girth at chest height", "2000")
  tab.reload()
  expect (tab.value("Distance"), tab.value("Girth at chest height")) == ("24", "160")
}

test "calling off a number never takes back another tab's work" {
  (tab, other) = (open_tab("/"), open_tab("/"))
  tab.type("Distance", "30")
  other.click("Stout")
  tab.press("escape")
  expect (other.value("Distance"), other.value("Taper")) == ("30", "1.7")
}

test "edits build on each other, and can be undone, even if nothing can be saved" {
  tab = open_tab("/")
  tab.set_storage_full(true)
  sight(tab, "20", "0", "45")
  expect tab.texts(css("#height")) == ["20.00 m"]
  tab.click("Undo")
  expect (tab.value("Distance"), tab.value("Angle to the top")) == ("20", "41.9")
}

fn type_somewhere(tab: BrowserTab, entry: Entry, edit dice: random.Rng) {
  number = entry.get(examples.first_survey) + 1 + dice.below(9)
  tab.type(entry.label, if dice.below(3) == 0 { "1x" } else { entry.quantity.write(number) })
}

// Each step leaves its edit unfinished, for the next one to interrupt.
fn take_steps(tab: BrowserTab, edit dice: random.Rng) {
  for _ in 0..=dice.below(4) {
    match dice.below(10) {
      0..=2 => type_somewhere(tab, Entry.all[dice.below(Entry.all.size)], edit dice)
      3 => tab.type("Angle to the top slider", "{200 + dice.below(100)}")
      4 => {
        // That's past the slider's end, so even a wiggle of its thumb is an edit.
        tab.type("Distance", "80")
        tab.fire_event("Distance slider", "input")
      }
      5 => tab.press("enter")
      6 => tab.press("escape")
      7 => press(tab, "Base above eye")
      8 => if tab.is_enabled("Undo") { press(tab, "Undo") }
      else => if tab.is_enabled("Redo") { press(tab, "Redo") }
    }
  }
}

fn answers(tab: BrowserTab) -> List<Text> { tab.texts(css(".answer, #working, #account")) }

test "whatever she was in the middle of, a reload shows the same answers" {
  set_time_limit(480s)
  tab = open_tab("/")
  var dice = random.new(1)
  for _ in 0..40 {
    take_steps(tab, edit dice)
    shown = answers(tab)
    tab.reload()
    expect answers(tab) == shown
  }
}

test "whatever she was in the middle of, typing in one field changes no other" {
  set_time_limit(480s)
  tab = open_tab("/")
  var dice = random.new(2)
  for _ in 0..40 {
    take_steps(tab, edit dice)
    entry = Entry.all[dice.below(Entry.all.size)]
    others = Entry.all.filter(other => other != entry and tab.value(other.label) != "1x")
    shown = others.map(other => tab.value(other.label))
    type_somewhere(tab, entry, edit dice)
    expect others.map(other => tab.value(other.label)) == shown
  }
}

const notice = "Your saved survey couldn't be read, so this is an example."

fn has_notice(tab: BrowserTab) -> Bool { tab.has_text(css("main"), notice) }

test "a saved survey that can't be read gets a notice, until her first edit" {
  too_stout = json.encode(examples.first_survey).replace("1600", "99999")
  text = each("garbage", "", "null", too_stout)
  tab = open_on(survey: text)
  expect has_notice(tab) and main_figures(tab)[0] == "27.52 m"
  wait(1h)
  expect has_notice(tab)
  tab.reload()
  expect has_notice(tab) and tab.stored(:local, "survey") == text

  tab.type("Distance", "20")
  expect not has_notice(tab) and main_figures(tab) == ["22.93 m", "2.434 m³", "4"]
  tab.reload()
  expect not has_notice(tab) and main_figures(tab) == ["22.93 m", "2.434 m³", "4"]
}

test "a first visit has no notice, and nor does an example that she saved herself" {
  tab = open_tab("/")
  expect not has_notice(tab)
  tab.click("Too close")
  tab.click("Start over")
  tab.reload()
  expect not has_notice(tab)
}

test "a refused number that passed through a good one is still explained, beside the notice" {
  tab = open_on(survey: "garbage")
  tab.set_storage_full(each(false, true))
  tab.type("Distance", "250")
  expect has_notice(tab) and tab.value("Distance") == "250"
  tab.press("tab")
  expect has_notice(tab) and tab.is_disabled("Undo")
  expect tab.is_visible("Distance wasn't changed. Enter 1 to 200, in steps of 0.01.")
}

test "an edit takes the example's place even if it can't be saved, and a reload says so again" {
  tab = open_on(survey: "garbage")
  tab.set_storage_full(true)
  tab.type("Distance", "20")
  expect not has_notice(tab) and main_figures(tab)[0] == "22.93 m"
  tab.reload()
  expect has_notice(tab) and main_figures(tab)[0] == "27.52 m"
}

test "her own tree isn't called an example if the text is damaged while it's shown" {
  tab = open_tab("/")
  tab.click("Too close")
  tab.store(:local, "survey", "garbage")
  expect not has_notice(tab) and main_figures(tab)[0] == "27.51 m"
  tab.reload()
  expect has_notice(tab)
}

test "the notice is above the answer, and doesn't move the drawing during a drag" {
  tab = open_on(survey: "garbage")
  expect tab.bounding_box(role(:alert)).y < tab.bounding_box(css(".answer")).y
  scene = tab.bounding_box(css("#scene"))
  top = corners_of(tab, "#scene .top .triangle")[2]
  tab.point_at(css("#scene"), top.x, top.y)
  tab.pointer_down()
  tab.point_at(css("#scene"), top.x, top.y + 50.0)
  expect tab.value("Angle to the top") != "41.9" and tab.bounding_box(css("#scene")) == scene
  tab.pointer_up()
  expect not has_notice(tab)
}

// None of these leaves her with a survey of her own, though most pass through one.
fn come_to_nothing(tab: BrowserTab, edit dice: random.Rng) {
  entry = Entry.all[dice.below(Entry.all.size)]
  match dice.below(5) {
    0 => {
      type_somewhere(tab, entry, edit dice)
      tab.press("escape")
    }
    1 => tab.type(entry.label, "25x")
    2 => tab.type(entry.label, entry.quantity.write(entry.get(examples.first_survey)))
    3 => press(tab, "Base below eye")
    else => tab.reload()
  }
}

test "whatever the damage, no example stands in unannounced until she has made an edit" {
  set_time_limit(240s)
  hers = json.encode(examples.first_survey.sighted(examples.Example.close.sighting))
  var dice = random.new(4)
  for _ in 0..12 {
    at = dice.below(hers.size)
    text = hers.first_bytes(at) + if dice.below(2) == 0 { "" } else { "#{hers[at + 1..]}" }
    (tab, other) = (open_on(survey: text), open_tab("/"))
    for _ in 0..4 {
      come_to_nothing(tab, edit dice)
      expect has_notice(tab) and has_notice(other) and tab.stored(:local, "survey") == text
      expect [tab, other].all(either => main_figures(either) == ["27.52 m", "2.695 m³", "5"])
    }

    tab.click("Stout")
    expect not has_notice(tab) and not has_notice(other)
    tab.close()
    other.close()
  }
}
