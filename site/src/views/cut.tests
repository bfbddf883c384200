import test_tabs { BrowserTab, css, open_tab }
import ../helpers { corners_of, enter, main_figures, press, rot, sight }

with test_tabs

test "each log is listed with its place, its ends and its volume" {
  tab = open_tab("/")
  expect tab.texts(css("td")).chunks(6).list().map(row => row.join(" | ")) == [
    "1 | 4.70 m | 0.40 to 5.10 m | 51.9 cm | 46.7 cm | 0.899 m³",
    "2 | 5.30 m | 5.20 to 10.50 m | 46.6 cm | 40.8 cm | 0.797 m³",
    "3 | 4.10 m | 10.60 to 14.70 m | 40.6 cm | 36.1 cm | 0.476 m³",
    "4 | 4.10 m | 14.80 to 18.90 m | 36.0 cm | 29.2 cm | 0.363 m³",
    "5 | 4.10 m | 19.00 to 23.10 m | 28.9 cm | 14.9 cm | 0.160 m³",
  ]
  expect tab.has_text(css("#total"), "2.695 m³ in all, of the 2.854 m³ in the stem.")
}

test "the stump, logs, trim and top are shown adding up to the height" {
  tab = open_tab("/")
  expect tab.texts(css("#account dt")) == ["Stump", "Logs", "Trim", "Leftover top", "Height"]
  expect tab.texts(css("#account dd")) == ["30 cm", "2,230 cm", "50 cm", "442 cm", "2,752 cm"]
}

test "the felled stem is drawn to scale, with each narrow end marked" {
  tab = open_tab("/")
  expect tab.texts(css("#felled .end")) == ["46.7 cm", "40.8 cm", "36.1 cm", "29.2 cm", "14.9 cm"]
  expect tab.texts(css("#felled .tick")) == ["0", "5 m", "10 m", "15 m", "20 m", "25 m"]

  // The top begins 23.10 m along, where the stem is 15.00 cm across. At the ground it's 52.36 cm.
  top = corners_of(tab, "#felled .piece.top")[0]
  expect top.x.is_near(16.0 + 800.0 * 23.1 / 27.52, 0.1)
  expect top.y.is_near(84.0 - 50.0 * 15.00 / 52.36, 0.1)

  // The minimum of 14 cm is 13.37 units from the middle.
  expect tab.attribute(css("#felled path.minimum"), "d")?.starts_with("M16.0,70.6 ") == true
}

test "a log goes as soon as the minimum passes its narrow end" {
  tab = open_tab("/")
  tab.type("Minimum narrow end", "47.4")
  expect tab.texts(css("#felled .end")) == ["47.4 cm"]
  tab.type("Minimum narrow end", "47.5")
  expect tab.texts(css("#no-logs"))
    == ["The stem is too thin. Even a log of 4.10 m would be only 47.4 cm at its narrow end."]
  expect tab.texts(css("#account dd")) == ["30 cm", "0 cm", "0 cm", "2,722 cm", "2,752 cm"]
}

test "the page says why else there may be no logs" {
  tab = open_tab("/")
  sight(tab, "4", "0", "45")
  expect tab.is_visible(
    "The tree is too short. The stump, the trim and a log of 4.10 m need 4.50 m."
  )
  for length in ["4.10", "4.70", "5.30"] { press(tab, "Remove: {length} m") }
  expect tab.is_visible("Add a length that the mill will take.")
  sight(tab, "4", "0", "0")
  expect tab.is_visible("There's nothing to cut until the sighting makes a tree.")
}

test "a long list of logs is in pages, and comes back when it gets short" {
  tab = open_tab("/")
  sight(tab, "40", "0", "45")
  enter(tab, "Log lengths", "1")
  for length in ["4.10", "4.70", "5.30"] { press(tab, "Remove: {length} m") }
  expect tab.texts(css("#log-count")) == ["28"]
  tab.click("Next page")
  expect tab.texts(css("td:first-child")) == ["26", "27", "28"]
  tab.type("Minimum narrow end", "49")
  expect tab.texts(css("td:first-child")) == ["1", "2"]
}

fn account(tab: BrowserTab) -> Text { tab.texts(css("#account dd")).join(" | ") }

fn lengths(tab: BrowserTab) -> List<Text> { tab.texts(css(".logs td:nth-child(2)")) }

fn volume(tab: BrowserTab) -> List<Text> { tab.texts(css("#volume, #volume + .doubt b")) }

test "a broken top has no crown, so the logs run almost to its end" {
  tab = open_tab("/")
  tab.type("Crown", "0")
  expect lengths(tab) == List.filled(5, "5.30 m")
  expect volume(tab) == ["3.018 m³", "2.968 to 3.055"]
  expect tab.texts(css("#log-count, #log-count + .doubt b")) == ["5", "5 to 6"]
  expect account(tab) == "30 cm | 2,650 cm | 50 cm | 22 cm | 2,752 cm"
}

test "rot is counted as stump, and the best cut is found above it, also after a reload" {
  tab = open_tab("/")
  expect rot(tab) == "0"
  enter(tab, "Rot at the foot", "2.5")
  if each(false, true) { tab.reload() }
  expect tab.texts(css("#height")) == ["27.52 m"]
  expect lengths(tab) == ["5.30 m", "5.30 m", "5.30 m", "4.10 m"]
  expect tab.texts(css(".logs td:nth-child(3)"))[0] == "2.60 to 7.90 m"
  expect volume(tab) == ["2.260 m³", "2.202 to 2.324"]
  expect account(tab) == "250 cm | 2,000 cm | 40 cm | 462 cm | 2,752 cm"
  expect (rot(tab), tab.value("Stump height")) == ("2.5", "30")
  expect tab.texts(css("#cases li:nth-child(2) :is(h3, .volume b)"))
    == ["Top +1.0° Base as read", "2.299 m³"]
}

test "each drawing shows the rot as stump" {
  tab = open_tab("/")
  enter(tab, "Rot at the foot", "2.5")
  share = 2.5 / 27.52
  expect corners_of(tab, "#felled .piece.stump")[1].x.is_near(16.0 + 800.0 * share, 0.1)

  standing = corners_of(tab, "#scene .piece.stump")
  tip = corners_of(tab, "#scene .top .triangle")[2]
  expect (standing[0].y - standing[1].y).is_near((standing[0].y - tip.y) * share, 0.2)

  // The nine cases are drawn to the scale of the tallest, which is 28.73 m.
  for i in 1..=9 {
    small = corners_of(tab, "#cases li:nth-child({i}) .piece.stump")
    expect small[1].x.is_near(240.0 * 2.5 / 28.73, 0.1)
  }
}

test "the stump is the rot or the mill's, whichever is higher" {
  tab = open_tab("/")
  shown = css("#volume, #log-count, #account .stump dd")
  enter(tab, "Rot at the foot", "0.3")
  expect tab.texts(shown) == ["2.695 m³", "5", "30 cm"]
  enter(tab, "Rot at the foot", "1")
  expect tab.texts(shown) == ["2.550 m³", "5", "100 cm"]
  tab.type("Stump height", "120")
  expect tab.texts(shown) == ["2.512 m³", "4", "120 cm"]
}

test "rot is refused past its limits, outlasts an example, and goes on starting over" {
  tab = open_tab("/")
  enter(tab, "Rot at the foot", "10")
  expect lengths(tab) == ["4.70 m", "4.10 m", "4.10 m"]
  expect volume(tab) == ["1.066 m³", "0.975 to 1.121"]
  enter(tab, "Rot at the foot", each("10.01", "-1", "2.505"))
  expect tab.is_visible("Rot at the foot wasn't changed. Enter 0 to 10, in steps of 0.01.")
  expect rot(tab) == "10" and volume(tab)[0] == "1.066 m³"

  tab.click("Too close")
  expect rot(tab) == "10"
  tab.click("Start over")
  expect rot(tab) == "0"
  for _ in 0..2 { press(tab, "Undo") }
  expect rot(tab) == "10"
  tab.click("Undo")
  expect rot(tab) == "0" and tab.is_disabled("Undo")
}

test "if the rot leaves no room for a log, the reason says so" {
  tab = open_tab("/")
  sight(tab, "15", "-5", "30")
  expect main_figures(tab) == ["9.97 m", "1.288 m³", "2"]
  enter(tab, "Rot at the foot", "6")
  expect tab.texts(css("#no-logs"))
    == ["The tree is too short above the rot. The rot, the trim and a log of 4.10 m need 10.20 m."]
  expect account(tab) == "600 cm | 0 cm | 0 cm | 397 cm | 997 cm"

  // A log would end 9.70 m up, where the crown has narrowed 45.2 cm to 27/348 of that.
  enter(tab, "Rot at the foot", "5.5")
  expect tab.texts(css("#no-logs")) == [
    "The stem is too thin above the rot. Even a log of 4.10 m would be only 3.5 cm at its narrow end.",
  ]

  enter(tab, "Rot at the foot", "10")
  expect tab.has_text(css("#no-logs"), "The rot, the trim and a log of 4.10 m need 14.20 m.")
  expect account(tab) == "997 cm | 0 cm | 0 cm | 0 cm | 997 cm"
}

test "rot that's within the mill's stump isn't blamed" {
  tab = open_tab("/")
  sight(tab, "4", "0", "45")
  enter(tab, "Rot at the foot", "0.3")
  expect tab.texts(css("#no-logs"))
    == ["The tree is too short. The stump, the trim and a log of 4.10 m need 4.50 m."]
}
