import json
import test_tabs { BrowserTab, css, open_tab, wait }
import ../helpers {
  add_tree, download_lines, enter, first_tree_times, open_on, open_touch_screen,
  open_with_the_three, open_with_trees, pile_rows, press, steep_tree, tally_text, tree_rows,
}
import ../rules/examples

with test_tabs

test "an empty tally says how to begin" {
  tab = open_tab("/")
  expect tab.texts(css("#running-total, #tally"))
    == ["The tally is empty.", "No trees yet. Enter a tree in part 1, and press “Add to tally”."]
}

test "the three are listed by number under their totals, also after a reload" {
  tab = open_with_the_three()
  if each(false, true) { tab.reload() }
  expect tree_rows(tab) == [
    "1 | 160 cm | 27.52 m | 5 | 2.695 m³ | 2.634 to 2.761",
    "2 | 120 cm | 20.82 m | 3 | 1.148 m³ | 1.105 to 1.170",
    "7 | 45 cm | 9.97 m | 0 | 0.000 m³ | No change",
  ]
  expect helpers.totals(tab) == "3 | 8 | 3.843 m³ | 3.739 to 3.931"
  expect pile_rows(tab)
    == ["4.10 m | 3 | 0.999 m³", "4.70 m | 1 | 0.899 m³", "5.30 m | 4 | 1.945 m³"]
  expect tab.texts(css("#running-total")) == ["Tally: 3 trees, 8 logs, 3.843 m³"]
}

test "a new minimum cuts every tree again, and outlasts an example and starting over" {
  tab = open_with_the_three()
  tab.type("Minimum narrow end", "25")
  expect tree_rows(tab)[0].contains("| 4 | 2.605 m³ |")
    and tree_rows(tab)[1].contains("| 3 | 1.022 m³ |")
  expect helpers.totals(tab) == "3 | 7 | 3.627 m³ | 3.543 to 3.676"
  expect pile_rows(tab)
    == ["4.10 m | 4 | 1.336 m³", "4.70 m | 1 | 0.518 m³", "5.30 m | 2 | 1.773 m³"]

  tab.type("Error in each angle", "2")
  tab.click("Too close")
  tab.click("Start over")
  expect (tab.value("Distance"), tab.value("Girth at chest height")) == ("24", "160")
  expect (tab.value("Minimum narrow end"), tab.value("Error in each angle")) == ("25", "2")
  expect tab.texts(css("#total-volume")) == ["3.627 m³"] and tab.is_disabled("Start over")
}

test "the total's range is unsure if any tree's is, and names those trees" {
  tab = open_tab("/")
  tab.click("Add to tally")
  add_tree(tab, steep_tree(2))
  expect helpers.totals(tab) == "2 | 9 | 5.163 m³ | 4.826 to 5.536"
  tab.type("Error in each angle", "5")
  expect helpers.totals(tab) == "2 | 9 | 5.163 m³ | Unsure"
  expect tab.texts(css("#trees td:nth-child(6)")) == ["2.363 to 2.962", "Unsure"]
  expect tab.is_visible("Unsure with 5.0° of error, since tree 2 has no range")
  expect download_lines(tab)[2].ends_with(",2.468,,")
  add_tree(tab, steep_tree(1234))
  expect tab.is_visible("Unsure with 5.0° of error, since trees 2, 1234 have no range")
}

fn is_lagging(tab: BrowserTab) -> Bool { tab.is_visible("Cutting the tally again…") }

test "500 trees are cut in the background, and no old figure shows meanwhile" {
  set_time_limit(120s)
  tab = open_with_trees(first_tree_times(500))
  wait(1s)
  expect helpers.totals(tab) == "500 | 2,500 | 1,347.500 m³ | 1,317.000 to 1,380.500"
  expect tab.texts(css("#running-total")) == ["Tally: 500 trees, 2,500 logs, 1,347.500 m³"]
  tab.type("Distance", "20")
  expect not is_lagging(tab)

  for length in ["2.5", "3", "3.7", "4", "6"] { enter(tab, "Log lengths", length) }
  expect tab.is_disabled("Download CSV")
  expect is_lagging(tab) and helpers.totals(tab) == "500 | … | …"
  expect tab.texts(css("#running-total")) == ["Tally: 500 trees, being cut again…"]
  expect tree_rows(tab)[0] == "1 | 160 cm | … | … | … | …"
    and not tab.has_text(css("#tally"), " m³")

  wait(1s)
  expect not is_lagging(tab)
  expect helpers.totals(tab) == "500 | 2,000 | 1,354.500 m³ | 1,324.000 to 1,383.000"
  expect pile_rows(tab)
    == ["2.50", "3.00", "3.70", "4.00", "4.10", "4.70"].map(it => "{it} m | 0 | 0.000 m³")
      + ["5.30 m | 1,000 | 382.500 m³", "6.00 m | 1,000 | 972.000 m³"]
  expect download_lines(tab)[500].ends_with(",0,0,0,0,0,0,2,2,2.709,2.648,2.766")
  tab.click("Next page")
  expect tree_rows(tab)[0] == "26 | 160 cm | 27.52 m | 4 | 2.709 m³ | 2.648 to 2.766"
}

test "removing a tree and clearing the tally are each one step of Undo" {
  tab = open_with_the_three()
  tab.click("Remove tree 1")
  expect tab.texts(css("#trees td:first-child")) == ["2", "7"]
  expect helpers.totals(tab) == "2 | 3 | 1.148 m³ | 1.105 to 1.170"

  tab.click("Clear the tally")
  tab.click("Keep")
  expect tree_rows(tab).size == 2
  tab.click("Clear the tally")
  expect tab.is_visible("That removes 2 trees.")
  tab.click("Clear")
  expect tab.is_visible("The tally is empty.") and tree_rows(tab) == []

  for _ in 0..2 { press(tab, "Undo") }
  expect helpers.totals(tab) == "3 | 8 | 3.843 m³ | 3.739 to 3.931"
}

test "clearing asks again if another tab has added a tree meanwhile" {
  (tab, other) = (open_with_the_three(), open_tab("/"))
  tab.click("Clear the tally")
  other.click("Add to tally")
  press(tab, "Clear")
  expect tab.is_visible("That removes 4 trees.") and helpers.saved_trees(other).size == 4
  tab.click("Clear")
  expect helpers.saved_trees(other) == []
}

test "the download has a header and a row for each tree, and no totals" {
  expect download_lines(open_with_the_three()) == [
    "Tree,Distance (m),Distance taken,Angle to the top (deg),Angle to the base (deg),"
      + "Girth (cm),Taper (cm/m),Crown (%),Rot (m),"
      + "Minimum narrow end (cm),Trim on each log (cm),Error in each angle (deg),"
      + "Height (cm),Stump (cm),Logs (cm),Trim (cm),Leftover top (cm),"
      + "Logs of 4.10 m (count),Logs of 4.70 m (count),Logs of 5.30 m (count),"
      + "Volume (m3),Volume low (m3),Volume high (m3)",
    "1,24,on the level,41.9,-14,160,1.1,35,0,14,10,1,2752,30,2230,50,442,3,1,1,2.695,2.634,2.761",
    "2,20,along the slope,50,8,120,1.1,35,0,14,10,1,2082,30,1590,30,432,0,0,3,1.148,1.105,1.170",
    "7,15,on the level,30,-5,45,1.1,35,0,14,10,1,997,30,0,0,967,0,0,0,0.000,0.000,0.000",
  ]
}

test "a mill with no lengths gets no logs from the tally, and the download has no columns for them" {
  tab = open_tab("/")
  press(tab, "Add to tally")
  for length in ["4.10", "4.70", "5.30"] { press(tab, "Remove: {length} m") }
  expect helpers.totals(tab) == "1 | 0 | 0.000 m³ | No change"
  expect tab.has_text(css(".totals"), "The mill has no lengths.")
  lines = download_lines(tab)
  expect lines[0].contains(",Leftover top (cm),Volume (m3),")
  expect lines[1..]
    == ["1,24,on the level,41.9,-14,160,1.1,35,0,14,10,1,2752,30,0,0,2722,0.000,0.000,0.000"]

  for _ in 0..3 { press(tab, "Undo") }
  expect tab.texts(css("#total-logs, #total-volume")) == ["5", "2.695 m³"]
}

test "a length that a saved mill repeats is shown, totaled and downloaded once" {
  var survey = examples.first_survey
  survey.mill.lengths = [530, 410, 530]
  tab = open_on(survey: json.encode(survey))

  // The field keeps the saved order, but the tally goes from the shortest.
  expect tab.texts(css(".chip")) == ["5.30 m ×", "4.10 m ×"]
  press(tab, "Add to tally")
  expect pile_rows(tab) == ["4.10 m | 4 | 1.680 m³", "5.30 m | 1 | 1.000 m³"]
  lines = download_lines(tab)
  expect lines[0].contains("top (cm),Logs of 4.10 m (count),Logs of 5.30 m (count),Volume (m3),")
  expect lines[1].ends_with(",2752,30,2170,50,502,4,1,2.680,2.634,2.750")
}

test "a full tally fits a touch screen of any usual width, with a tree open" {
  set_time_limit(240s)
  tab = open_touch_screen()
  tab.store(:local, "tally", tally_text(first_tree_times(500)))
  tab.store(:local, "tally.unread", "garbage")
  tab.reload()
  expect test_tabs.becomes_true(60s, () => not is_lagging(tab))
  tab.click("Open tree 2")
  for width in [320, 390, 650, 768] {
    tab.resize(width, 740)
    for part in ["html", "section.full", "#tally dl", "#piles", "#trees"] {
      expect not tab.overflows_horizontally(css(part))
    }
  }
}
