// Opening a tallied tree, and saving or canceling its correction.
import test_tabs { BrowserTab, css, wait }
import ./helpers {
  first_tree_times, girth, is_correcting, message, open_with_trees, press, saved_numbers,
  saved_trees, three_trees,
}

with test_tabs

// Her own girth is 99, and the open tree's has been changed to 130.
fn correcting_tree_two() -> BrowserTab {
  tab = open_with_trees(three_trees())
  tab.type("Girth at chest height", "99")
  tab.click("Open tree 2")
  tab.type("Girth at chest height", "130")
  tab
}

test "an open tree changes the tally only when it's saved, which is one step of Undo" {
  tab = correcting_tree_two()
  if each(false, true) { tab.reload() }
  expect is_correcting(tab, 2) and tab.value("Tree number") == "2"
  expect tab.texts(css("#volume, #total-volume")) == ["1.393 m³", "3.843 m³"]

  tab.click("Save tree")
  expect helpers.totals(tab) == "3 | 9 | 4.088 m³ | 3.982 to 4.196"
  expect (girth(tab), tab.value("Distance"), message(tab)) == ("99", "24", "Saved tree 2.")
  tab.click("Undo")
  expect tab.texts(css("#total-volume")) == ["3.843 m³"]
  expect is_correcting(tab, 2) and girth(tab) == "130"
}

test "canceling brings back her entries and her number, and keeps a change to the mill" {
  tab = open_with_trees(three_trees())
  tab.type("Girth at chest height", "99")
  tab.type("Tree number", "40")
  tab.click("Open tree 2")
  tab.type("Tree number", "3")
  tab.type("Minimum narrow end", "25")
  tab.click("Cancel")
  expect (girth(tab), tab.value("Tree number"), tab.value("Minimum narrow end"))
    == ("99", "40", "25")
  tab.click("Open tree 2")
  expect tab.value("Tree number") == "2"
}

test "Cancel, an example and starting over each end a correction, and leave the tally" {
  tab = correcting_tree_two()
  (button, entries) =
    each(("Cancel", ["24", "99"]), ("Too close", ["7", "99"]), ("Start over", ["24", "160"]))
  tab.click(button)
  expect tab.value("Distance") == entries[0] and girth(tab) == entries[1]
  expect tab.is_visible("Add to tally") and saved_trees(tab) == three_trees()
  expect tab.texts(css("#total-volume")) == ["3.843 m³"]
}

test "opening another tree drops the correction, and opening the same one doesn't" {
  tab = correcting_tree_two()
  tab.click("Open tree 2")
  expect girth(tab) == "130"
  tab.type("Tree number", "3")
  tab.click("Open tree 7")
  expect is_correcting(tab, 7) and (girth(tab), tab.value("Tree number")) == ("45", "7")
  tab.click("Save tree")
  expect girth(tab) == "99" and saved_trees(tab) == three_trees()
}

test "a correction ends when its tree goes, but not when another does" {
  tab = correcting_tree_two()
  press(tab, "Remove tree 1")
  expect is_correcting(tab, 2) and girth(tab) == "130"
  if each(false, true) {
    tab.click("Remove tree 2")
  } else {
    tab.click("Clear the tally")
    tab.click("Clear")
  }

  expect tab.is_visible("Add to tally") and girth(tab) == "99"
  for _ in 0..2 { press(tab, "Undo") }
  expect saved_trees(tab) == three_trees()
}

test "a tree can be renumbered, but not saved with a used or bad number, or as no tree" {
  tab = correcting_tree_two()
  tab.type("Tree number", "1")
  press(tab, "Save tree")
  expect message(tab) == "Not saved. Tree 1 is already in the tally."
  tab.type("Tree number", "")
  tab.click("Save tree")
  expect message(tab) == "Not saved. Enter a tree number from 1 to 9999."
  tab.type("Tree number", "9999")
  tab.type("Distance", "1")
  press(tab, "Save tree")
  expect message(tab).starts_with("Not saved. That makes the tree 1.04 m tall")
  expect is_correcting(tab, 2) and saved_trees(tab) == three_trees()

  tab.type("Distance", "20")
  tab.click("Save tree")
  expect saved_numbers(tab) == [1, 7, 9999] and tab.value("Tree number") == "2"
}

test "one of 500 trees can be corrected, and the rest aren't cut again" {
  set_time_limit(120s)
  tab = open_with_trees(first_tree_times(500))
  wait(1s)
  tab.click("Open tree 3")
  tab.type("Girth at chest height", "200")
  tab.click("Save tree")
  expect tab.texts(css("#total-trees, #total-volume")) == ["500", "1,349.429 m³"]
}

test "opening a tree scrolls to its drawing, and to the words that name it" {
  set_time_limit(120s)
  tab = open_with_trees(three_trees())
  tab.resize(each(360, 1280), 740)
  tab.click("Open tree 7")
  wait(1s)
  for shown in [css("#correcting"), css("#scene")] {
    expect 0.0 <= tab.bounding_box(shown).y < 400.0
  }
}
