// Rot at the foot, from its field through the cut to the tally and the download.
import test_tabs { BrowserTab, css, open_tab, role }
import ./helpers {
  add_tree, corners_of, download_lines, enter, girth, is_correcting, main_figures, open_on,
  open_with_trees, pile_rows, press, rot, saved_trees, sight, three_trees, tree_rows,
}

with test_tabs

// ## In one tree

fn account(tab: BrowserTab) -> Text { tab.texts(css("#account dd")).join(" | ") }

fn lengths(tab: BrowserTab) -> List<Text> { tab.texts(css(".logs td:nth-child(2)")) }

fn volume(tab: BrowserTab) -> List<Text> { tab.texts(css("#volume, #volume + .doubt b")) }

test "rot is counted as stump, and the best cut is found above it, also after a reload" {
  tab = open_tab("/")
  expect rot(tab) == "0"
  enter(tab, "Rot at the foot", "2.5")
  if each(false, true) { tab.reload() }
  expect tab.texts(css("#height")) == ["27.52 m"]
  expect lengths(tab) == ["5.30 m", "5.30 m", "5.30 m", "4.10 m"]
  expect tab.texts(css(".logs td:nth-child(3)"))[0] == "2.60 to 7.90 m"
  expect volume(tab) == ["2.260 m³", "2.202 to 2.324"]
  expect account(tab) == "250 cm | 2,000 cm | 40 cm | 462 cm | 2,752 cm"
  expect (rot(tab), tab.value("Stump height")) == ("2.5", "30")
  expect tab.texts(css("#cases li:nth-child(2) :is(h3, .volume b)"))
    == ["Top +1.0° Base as read", "2.299 m³"]
}

test "each drawing shows the rot as stump" {
  tab = open_tab("/")
  enter(tab, "Rot at the foot", "2.5")
  share = 2.5 / 27.52
  expect corners_of(tab, "#felled .piece.stump")[1].x.is_near(16.0 + 800.0 * share, 0.1)

  standing = corners_of(tab, "#scene .piece.stump")
  tip = corners_of(tab, "#scene .top .triangle")[2]
  expect (standing[0].y - standing[1].y).is_near((standing[0].y - tip.y) * share, 0.2)

  // The nine cases are drawn to the scale of the tallest, which is 28.73 m.
  for i in 1..=9 {
    small = corners_of(tab, "#cases li:nth-child({i}) .piece.stump")
    expect small[1].x.is_near(240.0 * 2.5 / 28.73, 0.1)
  }
}

test "the stump is the rot or the mill's, whichever is higher" {
  tab = open_tab("/")
  shown = css("#volume, #log-count, #account .stump dd")
  enter(tab, "Rot at the foot", "0.3")
  expect tab.texts(shown) == ["2.695 m³", "5", "30 cm"]
  enter(tab, "Rot at the foot", "1")
  expect tab.texts(shown) == ["2.550 m³", "5", "100 cm"]
  tab.type("Stump height", "120")
  expect tab.texts(shown) == ["2.512 m³", "4", "120 cm"]
}

test "rot is refused past its limits, outlasts an example, and goes on starting over" {
  tab = open_tab("/")
  enter(tab, "Rot at the foot", "10")
  expect lengths(tab) == ["4.70 m", "4.10 m", "4.10 m"]
  expect volume(tab) == ["1.066 m³", "0.975 to 1.121"]
  enter(tab, "Rot at the foot", each("10.01", "-1", "2.505"))
  expect tab.is_visible("Rot at the foot wasn't changed. Enter 0 to 10, in steps of 0.01.")
  expect rot(tab) == "10" and volume(tab)[0] == "1.066 m³"

  tab.click("Too close")
  expect rot(tab) == "10"
  tab.click("Start over")
  expect rot(tab) == "0"
  for _ in 0..2 { press(tab, "Undo") }
  expect rot(tab) == "10"
  tab.click("Undo")
  expect rot(tab) == "0" and tab.is_disabled("Undo")
}

test "if the rot leaves no room for a log, the reason says so" {
  tab = open_tab("/")
  sight(tab, "15", "-5", "30")
  expect main_figures(tab) == ["9.97 m", "1.288 m³", "2"]
  enter(tab, "Rot at the foot", "6")
  expect tab.texts(css("#no-logs"))
    == ["The tree is too short above the rot. The rot, the trim and a log of 4.10 m need 10.20 m."]
  expect account(tab) == "600 cm | 0 cm | 0 cm | 397 cm | 997 cm"

  // A log would end 9.70 m up, where the crown has narrowed 45.2 cm to 27/348 of that.
  enter(tab, "Rot at the foot", "5.5")
  expect tab.texts(css("#no-logs")) == [
    "The stem is too thin above the rot. Even a log of 4.10 m would be only 3.5 cm at its narrow end.",
  ]

  enter(tab, "Rot at the foot", "10")
  expect tab.has_text(css("#no-logs"), "The rot, the trim and a log of 4.10 m need 14.20 m.")
  expect account(tab) == "997 cm | 0 cm | 0 cm | 0 cm | 997 cm"
}

test "rot that's within the mill's stump isn't blamed" {
  tab = open_tab("/")
  sight(tab, "4", "0", "45")
  enter(tab, "Rot at the foot", "0.3")
  expect tab.texts(css("#no-logs"))
    == ["The tree is too short. The stump, the trim and a log of 4.10 m need 4.50 m."]
}

// ## In the tally

test "rot is tallied with its tree, downloaded with it, and corrected by opening it" {
  tab = open_tab("/")
  tab.type("Rot at the foot", "2.5")
  tab.click("Add to tally")
  expect rot(tab) == "0" and tab.texts(css("#total-volume")) == ["2.260 m³"]
  tab.click("Undo")
  expect rot(tab) == "2.5" and tab.is_visible("The tally is empty.")
  tab.click("Redo")
  expect rot(tab) == "0" and tab.texts(css("#total-volume")) == ["2.260 m³"]

  add_tree(tab, three_trees()[1])
  if each(false, true) { tab.reload() }
  expect helpers.totals(tab) == "2 | 7 | 3.408 m³ | 3.307 to 3.494"
  expect download_lines(tab)[1..] == [
    "1,24,on the level,41.9,-14,160,1.1,35,2.5,14,10,1,2752,250,2000,40,462,1,0,3,2.260,2.202,2.324",
    "2,20,along the slope,50,8,120,1.1,35,0,14,10,1,2082,30,1590,30,432,0,0,3,1.148,1.105,1.170",
  ]

  tab.click("Open tree 2")
  enter(tab, "Rot at the foot", "1.5")
  tab.click("Save tree")
  expect tab.texts(css("#trees td:is(:nth-child(4), :nth-child(5))"))
    == ["4", "2.260 m³", "3", "1.009 m³"]
  expect rot(tab) == "0" and helpers.totals(tab) == "2 | 7 | 3.269 m³ | 3.168 to 3.363"
  expect pile_rows(tab)
    == ["4.10 m | 2 | 0.319 m³", "4.70 m | 0 | 0.000 m³", "5.30 m | 5 | 2.950 m³"]
  tab.click("Open tree 1")
  expect rot(tab) == "2.5"
}

test "rot is tallied with the tape along the slope too" {
  tab = open_tab("/")
  press(tab, "Along the slope")
  sight(tab, "20", "8", "50")
  tab.type("Girth at chest height", "120")
  tab.type("Rot at the foot", "1.5")
  press(tab, "Add to tally")
  expect tree_rows(tab) == ["1 | 120 cm | 20.82 m | 3 | 1.009 m³ | 0.966 to 1.039"]
  expect download_lines(tab)[1..] == [
    "1,20,along the slope,50,8,120,1.1,35,1.5,14,10,1,2082,150,1470,30,432,1,0,2,1.009,0.966,1.039",
  ]
}

test "a tree that's rotten past its top is tallied as all stump" {
  tab = open_tab("/")
  tab.type("Distance", "5")
  tab.type("Rot at the foot", "8")
  press(tab, "Add to tally")
  expect tree_rows(tab) == ["1 | 160 cm | 5.73 m | 0 | 0.000 m³ | No change"]
  expect download_lines(tab)[1..]
    == ["1,5,on the level,41.9,-14,160,1.1,35,8,14,10,1,573,573,0,0,0,0,0,0,0.000,0.000,0.000"]
}

fn saved_rots(tab: BrowserTab) -> List<Int> { saved_trees(tab).map(tree => Int(tree.trunk.rot)) }

test "a tree that's refused keeps its rot in the field" {
  tab = open_with_trees(three_trees())
  enter(tab, "Rot at the foot", "2.5")
  tab.type("Tree number", "7")
  tab.click("Add to tally")
  expect rot(tab) == "2.5" and saved_trees(tab) == three_trees()
}

test "her own rot is set aside during a correction, and comes back after it" {
  tab = open_with_trees(three_trees())
  enter(tab, "Rot at the foot", "4")
  tab.click("Open tree 2")
  expect rot(tab) == "0"
  enter(tab, "Rot at the foot", "1.5")
  tab.reload()
  (button, kept) = each(("Save tree", 150), ("Cancel", 0), ("Too close", 0))
  tab.click(button)
  expect rot(tab) == "4" and saved_rots(tab) == [0, kept, 0]
}

test "rot that's tallied in one tab isn't left for the next tree in another" {
  (tab, other) = (open_tab("/"), open_tab("/"))
  enter(tab, "Rot at the foot", "2.5")
  other.click("Add to tally")
  tab.click("Add to tally")
  expect saved_rots(tab) == [250, 0]
}

test "a tally and a correction that were saved before there was rot open with none" {
  first = `"sighting":{"distance":2400,"tape":"level","base":-140,"top":419},`
    + `"trunk":{"girth":1600,"taper":110,"crown":35}`
  second = `"sighting":{"distance":2000,"tape":"slope","base":80,"top":500},`
    + `"trunk":{"girth":1200,"taper":110,"crown":35}`
  rest = `"mill":{"lengths":[410,470,530],"minimum":140,"trim":10,"stump":30},"error":10`
  tab = open_on(
    survey: "\{{second},{rest}," + `"correction":{"number":2,` + first + "}}",
    tally: `{"trees":[{"number":1,` + first + `},{"number":2,` + second + "}]}",
  )
  expect tab.count(role(:alert)) == 0 and is_correcting(tab, 2) and rot(tab) == "0"
  expect tab.texts(css("#total-logs, #total-volume")) == ["8", "3.843 m³"]
  tab.click("Cancel")
  expect (girth(tab), rot(tab)) == ("160", "0")
}
