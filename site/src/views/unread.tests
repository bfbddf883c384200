import json
import random
import test_tabs { BrowserTab, css, open_blank_tab, open_tab, role, wait }
import ../helpers {
  corners_of, main_figures, open_on, open_with_trees, press, saved_trees, three_trees,
  type_somewhere,
}
import ../rules/entries { Entry }
import ../rules/examples

with test_tabs

const survey_notice = "Your saved survey couldn't be read"
const stand_in_notice = "Your saved survey couldn't be read, so this is an example."
const tally_notice = "Your saved tally couldn't be read"

fn has_notice(tab: BrowserTab, notice: Str) -> Bool { tab.has_text(css("main"), notice) }

fn offered_text(tab: BrowserTab, part: Str) -> Text? {
  press(tab, "Download the {part}'s text")
  tab.downloads().last()?.text()
}

// ## A damaged survey

test "a saved survey that can't be read gets a notice, until her first edit" {
  too_stout = json.encode(examples.first_survey).replace("1600", "99999")
  text = each("garbage", "", "null", too_stout)
  tab = open_on(survey: text)
  expect has_notice(tab, stand_in_notice) and main_figures(tab)[0] == "27.52 m"
  wait(1h)
  expect has_notice(tab, stand_in_notice)
  tab.reload()
  expect has_notice(tab, stand_in_notice) and tab.stored(:local, "survey") == text

  tab.type("Distance", "20")
  expect not has_notice(tab, stand_in_notice) and main_figures(tab) == ["22.93 m", "2.434 m³", "4"]
  tab.reload()
  expect not has_notice(tab, stand_in_notice) and main_figures(tab) == ["22.93 m", "2.434 m³", "4"]
}

test "a first visit has no notice, and nor does an example that she saved herself" {
  tab = open_tab("/")
  expect not has_notice(tab, stand_in_notice)
  tab.click("Too close")
  tab.click("Start over")
  tab.reload()
  expect not has_notice(tab, stand_in_notice)
}

test "a refused number that passed through a good one is still explained, beside the notice" {
  tab = open_on(survey: "garbage")
  tab.set_storage_full(each(false, true))
  tab.type("Distance", "250")
  expect has_notice(tab, stand_in_notice) and tab.value("Distance") == "250"
  tab.press("tab")
  expect has_notice(tab, stand_in_notice) and tab.is_disabled("Undo")
  expect tab.is_visible("Distance wasn't changed. Enter 1 to 200, in steps of 0.01.")
}

test "an edit takes the example's place even if it can't be saved, and a reload says so again" {
  tab = open_on(survey: "garbage")
  tab.set_storage_full(true)
  tab.type("Distance", "20")
  expect not has_notice(tab, stand_in_notice) and main_figures(tab)[0] == "22.93 m"
  tab.reload()
  expect has_notice(tab, stand_in_notice) and main_figures(tab)[0] == "27.52 m"
}

test "her own tree isn't called an example if the text is damaged while it's shown" {
  tab = open_tab("/")
  tab.click("Too close")
  tab.store(:local, "survey", "garbage")
  expect not has_notice(tab, stand_in_notice) and main_figures(tab)[0] == "27.51 m"
  tab.reload()
  expect has_notice(tab, stand_in_notice)
}

test "the notice is above the answer, and doesn't move the drawing during a drag" {
  tab = open_on(survey: "garbage")
  expect tab.bounding_box(role(:alert)).y < tab.bounding_box(css(".answer")).y
  scene = tab.bounding_box(css("#scene"))
  top = corners_of(tab, "#scene .top .triangle")[2]
  tab.point_at(css("#scene"), top.x, top.y)
  tab.pointer_down()
  tab.point_at(css("#scene"), top.x, top.y + 50.0)
  expect tab.value("Angle to the top") != "41.9" and tab.bounding_box(css("#scene")) == scene
  tab.pointer_up()
  expect not has_notice(tab, stand_in_notice)
}

// None of these leaves her with a survey of her own, though most pass through one.
fn come_to_nothing(tab: BrowserTab, edit dice: random.Rng) {
  entry = Entry.all[dice.below(Entry.all.size)]
  match dice.below(5) {
    0 => {
      type_somewhere(tab, entry, edit dice)
      tab.press("escape")
    }
    1 => tab.type(entry.label, "25x")
    2 => tab.type(entry.label, entry.quantity.write(entry.get(examples.first_survey)))
    3 => press(tab, "Base below eye")
    else => tab.reload()
  }
}

test "whatever the damage, no example stands in unannounced until she has made an edit" {
  set_time_limit(240s)
  hers = json.encode(examples.first_survey.sighted(examples.Example.close.sighting))
  var dice = random.new(4)
  for _ in 0..12 {
    at = dice.below(hers.size)
    text = hers.first_bytes(at) + if dice.below(2) == 0 { "" } else { "#{hers[at + 1..]}" }
    (tab, other) = (open_on(survey: text), open_tab("/"))
    for _ in 0..4 {
      come_to_nothing(tab, edit dice)
      expect has_notice(tab, stand_in_notice)
        and has_notice(other, stand_in_notice)
        and tab.stored(:local, "survey") == text
      expect [tab, other].all(either => main_figures(either) == ["27.52 m", "2.695 m³", "5"])
    }

    tab.click("Stout")
    expect not has_notice(tab, stand_in_notice) and not has_notice(other, stand_in_notice)
    tab.close()
    other.close()
  }
}

test "a damaged survey's text is on offer too, and the tally is kept" {
  tab = open_with_trees(three_trees())
  tab.store(:local, "survey", "garbage")
  tab.reload()
  expect tab.has_text(role(:alert), "The tally is cut for its mill and error.")
  expect tab.texts(css("#total-volume")) == ["3.843 m³"]
  tab.click("Remove tree 7")
  tab.click("Undo")
  expect offered_text(tab, "survey") == "garbage"
}

test "text that's damaged while the page is open gets a notice, and what's shown is kept" {
  tab = open_with_trees(three_trees())
  tab.click("Too close")
  for part in ["survey", "tally"] { tab.store(:local, part, "no {part}") }
  for part in ["survey", "tally"] { expect offered_text(tab, part) == "no {part}" }
  tab.click("Add to tally")
  expect tab.value("Distance") == "7" and saved_trees(tab).size == 4
}

// ## A damaged tally

const saved_before_tallies = `{"sighting":{"distance":2000,"tape":"level","base":-140,"top":419},`
  + `"trunk":{"girth":1600,"taper":110,"crown":35},`
  + `"mill":{"lengths":[410,470,530],"minimum":140,"trim":10,"stump":30},"error":10}`

test "an older survey opens with an empty tally, and a damaged tally gets a notice" {
  tab = open_on(survey: saved_before_tallies)
  expect tab.texts(css("#height, #volume")) == ["22.93 m", "2.434 m³"]
  expect tab.is_visible("The tally is empty.") and tab.count(role(:alert)) == 0

  tab.click("Add to tally")
  tab.store(:local, "tally", "garbage")
  tab.reload()
  expect has_notice(tab, tally_notice) and offered_text(tab, "tally") == "garbage"
  expect not has_notice(tab, survey_notice) and tab.value("Distance") == "20"
}

test "a damaged tally's text is on offer until it's discarded, even once she begins another" {
  text = each("garbage", "")
  tab = open_on(tally: text)
  added = each(0, 2)
  for _ in 0..added { press(tab, "Add to tally") }
  expect offered_text(tab, "tally") == text
  tab.click("Discard it")
  tab.click("Keep")
  tab.reload()
  expect offered_text(tab, "tally") == text

  tab.click("Discard it")
  tab.click("Discard")
  expect not has_notice(tab, tally_notice)
  tab.reload()
  expect not has_notice(tab, tally_notice) and saved_trees(tab).size == added
}

test "a tree that was open when the tally was damaged can be saved into a new one" {
  tab = open_with_trees(three_trees())
  tab.click("Open tree 2")
  tab.store(:local, "tally", "garbage")
  tab.reload()
  tab.click("Save tree")
  expect saved_trees(tab) == [three_trees()[1]] and tab.value("Distance") == "24"
}

fn discard(tab: BrowserTab) {
  press(tab, "Discard it")
  press(tab, "Discard")
}

test "a second damaged tally's text is on offer until it's discarded, and then the first's is" {
  tab = open_tab("/")
  tab.store(:local, "tally", "FIRST")
  tab.reload()
  for _ in 0..2 { press(tab, "Add to tally") }
  whole = tab.stored(:local, "tally") else panic("nothing was saved")
  cut = whole.first_bytes(whole.size - 9)
  tab.store(:local, "tally", cut)
  tab.reload()
  press(tab, "Add to tally")
  expect offered_text(tab, "tally") == cut
  tab.reload()
  expect offered_text(tab, "tally") == cut
  expect tab.has_text(role(:alert), "This is the newest of 2 such texts.")

  discard(tab)
  expect has_notice(tab, tally_notice) and offered_text(tab, "tally") == "FIRST"
  discard(tab)
  tab.reload()
  expect not has_notice(tab, tally_notice)
  expect tab.texts(css("#total-trees, #total-volume")) == ["1", "2.695 m³"]
}

test "whatever befalls the tally, each tab offers the newest text that she hasn't discarded" {
  set_time_limit(480s)
  tabs = [open_tab("/"), open_tab("/")]
  var dice = random.new(12), kept = List<Text>()
  for _ in 0..50 {
    tab = tabs[dice.below(2)]
    match dice.below(7) {
      0..=2 => {
        // The same text may come again.
        text = "damage {dice.below(8)}"
        tab.store(:local, "tally", text)
        kept.retain(other => other != text)
        kept.push(text)
      }
      3 | 4 => press(tab, "Add to tally")
      5 => tab.reload()
      else => if kept.pop() is not none { discard(tab) }
    }

    for either in tabs {
      expect has_notice(either, tally_notice) == not kept.is_empty()
      if kept.last() is some(newest) { expect offered_text(either, "tally") == newest }
    }
  }

  while kept.pop() is some(newest) {
    expect offered_text(tabs[0], "tally") == newest
    discard(tabs[0])
  }

  expect not has_notice(tabs[0], tally_notice)
}

test "text that's damaged while she's asked about discarding another isn't discarded" {
  tab = open_tab("/")
  tab.store(:local, "tally", "first")
  press(tab, "Discard it")
  tab.store(:local, "tally", "second", is_heard: each(true, false))
  press(tab, "Discard")
  press(tab, "Add to tally")
  expect offered_text(tab, "tally") == "second"
  discard(tab)
  expect not has_notice(tab, tally_notice)
}

test "texts that were set aside and never offered are offered now, newest first" {
  tab = open_blank_tab()
  for number in [2, 9, 10] { tab.store(:local, "tally.unread.{number}", "text {number}") }
  tab.visit("/")
  for number in [10, 9, 2] {
    expect offered_text(tab, "tally") == "text {number}"
    discard(tab)
  }

  expect not has_notice(tab, tally_notice)
}

test "a damaged tally's text isn't saved over if there's no room to keep it" {
  tab = open_blank_tab()
  tab.store(:local, "tally", "garbage")
  tab.set_storage_full(true)
  tab.visit("/")
  press(tab, "Add to tally")
  tab.reload()
  expect offered_text(tab, "tally") == "garbage"
}
