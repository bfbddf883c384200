import random
import test_tabs { BrowserTab, css, open_blank_tab, open_tab, role }
import ../helpers { open_on, open_with_trees, press, saved_trees, three_trees }

with test_tabs

fn has_notice(tab: BrowserTab, part: Str) -> Bool {
  tab.has_text(css("main"), "Your saved {part} couldn't be read")
}

fn offered_text(tab: BrowserTab, part: Str) -> Text? {
  press(tab, "Download the {part}'s text")
  tab.downloads().last()?.text()
}

const saved_before_tallies = `{"sighting":{"distance":2000,"tape":"level","base":-140,"top":419},`
  + `"trunk":{"girth":1600,"taper":110,"crown":35},`
  + `"mill":{"lengths":[410,470,530],"minimum":140,"trim":10,"stump":30},"error":10}`

test "an older survey opens with an empty tally, and a damaged tally gets a notice" {
  tab = open_on(survey: saved_before_tallies)
  expect tab.texts(css("#height, #volume")) == ["22.93 m", "2.434 m³"]
  expect tab.is_visible("The tally is empty.") and tab.count(role(:alert)) == 0

  tab.click("Add to tally")
  tab.store(:local, "tally", "garbage")
  tab.reload()
  expect has_notice(tab, "tally") and offered_text(tab, "tally") == "garbage"
  expect not has_notice(tab, "survey") and tab.value("Distance") == "20"
}

test "a damaged tally's text is on offer until it's discarded, even once she begins another" {
  text = each("garbage", "")
  tab = open_on(tally: text)
  added = each(0, 2)
  for _ in 0..added { press(tab, "Add to tally") }
  expect offered_text(tab, "tally") == text
  tab.click("Discard it")
  tab.click("Keep")
  tab.reload()
  expect offered_text(tab, "tally") == text

  tab.click("Discard it")
  tab.click("Discard")
  expect not has_notice(tab, "tally")
  tab.reload()
  expect not has_notice(tab, "tally") and saved_trees(tab).size == added
}

test "a damaged survey's text is on offer too, and the tally is kept" {
  tab = open_with_trees(three_trees())
  tab.store(:local, "survey", "garbage")
  tab.reload()
  expect tab.has_text(role(:alert), "The tally is cut for its mill and error.")
  expect tab.texts(css("#total-volume")) == ["3.843 m³"]
  tab.click("Remove tree 7")
  tab.click("Undo")
  expect offered_text(tab, "survey") == "garbage"
}

test "text that's damaged while the page is open gets a notice, and what's shown is kept" {
  tab = open_with_trees(three_trees())
  tab.click("Too close")
  for part in ["survey", "tally"] { tab.store(:local, part, "no {part}") }
  for part in ["survey", "tally"] { expect offered_text(tab, part) == "no {part}" }
  tab.click("Add to tally")
  expect tab.value("Distance") == "7" and saved_trees(tab).size == 4
}

test "a tree that was open when the tally was damaged can be saved into a new one" {
  tab = open_with_trees(three_trees())
  tab.click("Open tree 2")
  tab.store(:local, "tally", "garbage")
  tab.reload()
  tab.click("Save tree")
  expect saved_trees(tab) == [three_trees()[1]] and tab.value("Distance") == "24"
}

fn discard(tab: BrowserTab) {
  press(tab, "Discard it")
  press(tab, "Discard")
}

test "a second damaged tally's text is on offer until it's discarded, and then the first's is" {
  tab = open_tab("/")
  tab.store(:local, "tally", "FIRST")
  tab.reload()
  for _ in 0..2 { press(tab, "Add to tally") }
  whole = tab.stored(:local, "tally") else panic("nothing was saved")
  cut = whole.first_bytes(whole.size - 9)
  tab.store(:local, "tally", cut)
  tab.reload()
  press(tab, "Add to tally")
  expect offered_text(tab, "tally") == cut
  tab.reload()
  expect offered_text(tab, "tally") == cut
  expect tab.has_text(role(:alert), "This is the newest of 2 such texts.")

  discard(tab)
  expect has_notice(tab, "tally") and offered_text(tab, "tally") == "FIRST"
  discard(tab)
  tab.reload()
  expect not has_notice(tab, "tally")
  expect tab.texts(css("#total-trees, #total-volume")) == ["1", "2.695 m³"]
}

test "whatever befalls the tally, each tab offers the newest text that she hasn't discarded" {
  set_time_limit(480s)
  tabs = [open_tab("/"), open_tab("/")]
  var dice = random.new(12), kept = List<Text>()
  for _ in 0..50 {
    tab = tabs[dice.below(2)]
    match dice.below(7) {
      0..=2 => {
        // The same text may come again.
        text = "damage {dice.below(8)}"
        tab.store(:local, "tally", text)
        kept.retain(other => other != text)
        kept.push(text)
      }
      3 | 4 => press(tab, "Add to tally")
      5 => tab.reload()
      else => if kept.pop() is not none { discard(tab) }
    }

    for either in tabs {
      expect has_notice(either, "tally") == not kept.is_empty()
      if kept.last() is some(newest) { expect offered_text(either, "tally") == newest }
    }
  }

  while kept.pop() is some(newest) {
    expect offered_text(tabs[0], "tally") == newest
    discard(tabs[0])
  }

  expect not has_notice(tabs[0], "tally")
}

test "text that's damaged while she's asked about discarding another isn't discarded" {
  tab = open_tab("/")
  tab.store(:local, "tally", "first")
  press(tab, "Discard it")
  tab.store(:local, "tally", "second", is_heard: each(true, false))
  press(tab, "Discard")
  press(tab, "Add to tally")
  expect offered_text(tab, "tally") == "second"
  discard(tab)
  expect not has_notice(tab, "tally")
}

test "texts that were set aside and never offered are offered now, newest first" {
  tab = open_blank_tab()
  for number in [2, 9, 10] { tab.store(:local, "tally.unread.{number}", "text {number}") }
  tab.visit("/")
  for number in [10, 9, 2] {
    expect offered_text(tab, "tally") == "text {number}"
    discard(tab)
  }

  expect not has_notice(tab, "tally")
}

test "a damaged tally's text isn't saved over if there's no room to keep it" {
  tab = open_blank_tab()
  tab.store(:local, "tally", "garbage")
  tab.set_storage_full(true)
  tab.visit("/")
  press(tab, "Add to tally")
  tab.reload()
  expect offered_text(tab, "tally") == "garbage"
}
