import random
import test_tabs { BrowserTab, css, open_tab, wait }
import ../helpers {
  enter, is_correcting, message, open_with_trees, press, rot, running_total, saved_numbers,
  saved_texts, saved_trees, three_trees,
}
import ../rules/examples

with test_tabs

test "a refused rot stops “Add to tally” and “Save tree”, and the message says what it still is" {
  tab = open_tab("/")
  tab.type("Rot at the foot", "250")
  press(tab, "Add to tally")
  expect running_total(tab) == "The tally is empty."
  expect message(tab)
    == "Not added. Rot at the foot was refused, and is still 0 m. "
      + "Press again to add the tree as shown."
  tab.type("Rot at the foot", "2.5")
  press(tab, "Add to tally")
  expect running_total(tab) == "Tally: 1 tree, 4 logs, 2.260 m³"

  press(tab, "Open tree 1")
  tab.type("Rot at the foot", "250")
  press(tab, "Save tree")
  expect is_correcting(tab, 1) and rot(tab) == "2.5"
  expect message(tab)
    == "Not saved. Rot at the foot was refused, and is still 2.5 m. "
      + "Press again to save the tree as shown."
}

test "a refused girth stops one press, even a double one after she has gone on to another field" {
  tab = open_tab("/")
  tab.type("Girth at chest height", "1600")
  tab.type("Rot at the foot", "1")
  tab.double_click("Add to tally")
  expect running_total(tab) == "The tally is empty."
  expect message(tab).contains("Girth at chest height was refused, and is still 160 cm.")
  wait(1s)
  press(tab, "Add to tally")
  expect tab.texts(css("#trees td"))[..5] == ["1", "160 cm", "27.52 m", "5", "2.550 m³"]
}

test "typing that's called off by Escape stops nothing" {
  tab = open_tab("/")
  tab.type("Girth at chest height", "1600")
  tab.press("escape")
  press(tab, "Add to tally")
  expect running_total(tab) == "Tally: 1 tree, 5 logs, 2.695 m³"
}

const tree_entries: List<Entry> = [:distance, :top, :base, :girth, :taper, :crown, :rot]

fn leave_field(tab: BrowserTab, edit dice: random.Rng) {
  tab.press(if dice.below(2) == 0 { "enter" } else { "tab" })
}

// Takes one step, and keeps count of the entries that she has had refused and not mended.
fn fumble(tab: BrowserTab, edit refused: Set<Entry>, edit dice: random.Rng) {
  entry = if dice.below(2) == 0 { tree_entries[dice.below(7)] } else { Entry.all[dice.below(11)] }
  good = entry.quantity.write(entry.get(examples.first_survey) + dice.below(2))
  match dice.below(14) {
    0..=5 => {
      tab.type(entry.label, ["9999", "x", "1.234"][dice.below(3)])
      leave_field(tab, edit dice)
      if tree_entries.has(entry) { refused.add(entry) }
    }
    6..=8 => {
      mended = refused.keys().first() else entry
      tab.type(mended.label, tab.value(mended.label))
      leave_field(tab, edit dice)
      _ = refused.swap_remove(mended)
    }
    9 | 10 => {
      tab.type(entry.label, if dice.below(2) == 0 { good } else { "x" })
      tab.press("escape")
    }
    11 => {
      press(tab, "Open tree 1")
      refused = Set()
    }
    12 => if tab.is_visible("Cancel") {
      press(tab, "Cancel")
      refused = Set()
    }
    else => {
      tab.reload()
      refused = Set()
    }
  }
}

test "a press records nothing just when one of the tree's entries is refused and not mended" {
  set_time_limit(480s)
  tab = open_with_trees(three_trees()[..1].list())
  var dice = random.new(11)
  for _ in 0..30 {
    var refused = Set<Entry>()
    for _ in 0..=dice.below(4) { fumble(tab, edit refused, edit dice) }
    button = if tab.is_visible("Cancel") { "Save tree" } else { "Add to tally" }
    saved = saved_texts(tab)
    if not refused.is_empty() {
      press(tab, button)
      expect saved_texts(tab) == saved
      for entry in Entry.all {
        named = "{entry.label} was refused, and is still {tab.value(entry.label)}"
        expect message(tab).contains(named) == refused.has(entry)
      }
    }

    press(tab, button)
    expect saved_texts(tab) != saved
    if button == "Add to tally" { press(tab, "Remove tree 2") }
  }
}

test "a slider, a usual taper and an example each mend just the entries that they set" {
  tab = open_tab("/")
  for entry in [Entry.top, :girth, :taper] { tab.type(entry.label, "x") }
  mended = each(Entry.top, Entry.girth, Entry.taper)
  match mended {
    :top => press(tab, "Base below eye")
    :taper => press(tab, "Average")
    else => tab.type("Girth at chest height slider", "2000")
  }

  press(tab, "Add to tally")
  for entry in [Entry.top, :girth, :taper] {
    expect message(tab).contains(entry.label) == (entry != mended)
  }
}

test "an example or “Remove” forgets a refused rot just if it ends a correction" {
  tab = open_with_trees(three_trees())
  (is_open, button, is_forgotten) = each(
    (true, "Too close", true),
    (true, "Remove tree 2", true),
    (true, "Remove tree 1", false),
    (false, "Too close", false),
  )
  if is_open { press(tab, "Open tree 2") }
  enter(tab, "Rot at the foot", "250")
  press(tab, button)
  tab.press_in("Tree number", "enter")
  expect message(tab).contains(if is_forgotten { "Added tree 8" } else { "foot was refused" })
}

test "“Start over” forgets a refusal, even if there's nothing else to take back" {
  tab = open_tab("/")
  tab.type("Rot at the foot", "250")
  if each(false, true) { tab.press("enter") }
  expect tab.is_enabled("Start over")
  press(tab, "Start over")
  expect tab.is_disabled("Start over")
  press(tab, "Add to tally")
  expect running_total(tab) == "Tally: 1 tree, 5 logs, 2.695 m³"
}

test "neither Undo nor another tab's edit mends a refused entry" {
  (tab, other) = (open_tab("/"), open_tab("/"))
  enter(tab, "Rot at the foot", "1")
  tab.type("Rot at the foot", "250")
  if each(false, true) { press(tab, "Undo") } else { press(other, "Stout") }
  press(tab, "Add to tally")
  expect saved_trees(tab) == [] and message(tab).contains("Rot at the foot was refused")
}

test "a refusal stops a press only in the tab where it was typed" {
  (tab, other) = (open_tab("/"), open_tab("/"))
  enter(tab, "Rot at the foot", "250")
  press(other, "Add to tally")
  expect message(other) == "Added tree 1 to the tally."

  press(tab, "Add to tally")
  expect saved_numbers(tab) == [1]
  expect message(tab)
    == "Not added. Rot at the foot was refused, and is still 0 m. "
      + "Press again to add the tree as shown."
  press(tab, "Add to tally")
  expect saved_numbers(tab) == [1, 2] and running_total(tab) == "Tally: 2 trees, 10 logs, 5.390 m³"
}
