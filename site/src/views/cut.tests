import test_tabs { css, open_tab }
import ../helpers { corners_of, enter, main_figures, press, sight }

with test_tabs

test "each log is listed with its place, its ends and its volume" {
  tab = open_tab("/")
  expect tab.texts(css("td")).chunks(6).list().map(row => row.join(" | ")) == [
    "1 | 4.70 m | 0.40 to 5.10 m | 51.9 cm | 46.7 cm | 0.899 m³",
    "2 | 5.30 m | 5.20 to 10.50 m | 46.6 cm | 40.8 cm | 0.797 m³",
    "3 | 4.10 m | 10.60 to 14.70 m | 40.6 cm | 36.1 cm | 0.476 m³",
    "4 | 4.10 m | 14.80 to 18.90 m | 36.0 cm | 29.2 cm | 0.363 m³",
    "5 | 4.10 m | 19.00 to 23.10 m | 28.9 cm | 14.9 cm | 0.160 m³",
  ]
  expect tab.has_text(css("#total"), "2.695 m³ in all, of the 2.854 m³ in the stem.")
}

test "the stump, logs, trim and top are shown adding up to the height" {
  tab = open_tab("/")
  expect tab.texts(css("#account dt")) == ["Stump", "Logs", "Trim", "Leftover top", "Height"]
  expect tab.texts(css("#account dd")) == ["30 cm", "2,230 cm", "50 cm", "442 cm", "2,752 cm"]
}

test "the felled stem is drawn to scale, with each narrow end marked" {
  tab = open_tab("/")
  expect tab.texts(css("#felled .end")) == ["46.7 cm", "40.8 cm", "36.1 cm", "29.2 cm", "14.9 cm"]
  expect tab.texts(css("#felled .tick")) == ["0", "5 m", "10 m", "15 m", "20 m", "25 m"]

  // The top begins 23.10 m along, where the stem is 15.00 cm across. At the ground it's 52.36 cm.
  top = corners_of(tab, "#felled .piece.top")[0]
  expect top.x.is_near(16.0 + 800.0 * 23.1 / 27.52, 0.1)
  expect top.y.is_near(84.0 - 50.0 * 15.00 / 52.36, 0.1)

  // The minimum of 14 cm is 13.37 units from the middle.
  expect tab.attribute(css("#felled path.minimum"), "d")?.starts_with("M16.0,70.6 ") == true
}

test "a log goes as soon as the minimum passes its narrow end" {
  tab = open_tab("/")
  tab.type("Minimum narrow end", "47.4")
  expect tab.texts(css("#felled .end")) == ["47.4 cm"]
  tab.type("Minimum narrow end", "47.5")
  expect tab.texts(css("#no-logs"))
    == ["The stem is too thin. Even a log of 4.10 m would be only 47.4 cm at its narrow end."]
  expect tab.texts(css("#account dd")) == ["30 cm", "0 cm", "0 cm", "2,722 cm", "2,752 cm"]
}

test "the page says why else there may be no logs" {
  tab = open_tab("/")
  sight(tab, "4", "0", "45")
  expect tab.is_visible(
    "The tree is too short. The stump, the trim and a log of 4.10 m need 4.50 m."
  )
  for length in ["4.10", "4.70", "5.30"] { press(tab, "Remove: {length} m") }
  expect tab.is_visible("Add a length that the mill will take.")
  sight(tab, "4", "0", "0")
  expect tab.is_visible("There's nothing to cut until the sighting makes a tree.")
}

test "a long list of logs is in pages, and comes back when it gets short" {
  tab = open_tab("/")
  sight(tab, "40", "0", "45")
  enter(tab, "Log lengths", "1")
  for length in ["4.10", "4.70", "5.30"] { press(tab, "Remove: {length} m") }
  expect tab.texts(css("#log-count")) == ["28"]
  tab.click("Next page")
  expect tab.texts(css("td:first-child")) == ["26", "27", "28"]
  tab.type("Minimum narrow end", "49")
  expect tab.texts(css("td:first-child")) == ["1", "2"]
}

test "a broken top has no crown, so the logs run almost to its end" {
  tab = open_tab("/")
  tab.type("Crown", "0")
  expect tab.texts(css(".logs td:nth-child(2)")) == List.filled(5, "5.30 m")
  expect tab.texts(css("#account dd")) == ["30 cm", "2,650 cm", "50 cm", "22 cm", "2,752 cm"]
  expect main_figures(tab) == ["27.52 m", "3.018 m³", "5"]
  expect tab.texts(css("dd.doubt b"))[1..] == ["2.968 to 3.055", "5 to 6"]
}
