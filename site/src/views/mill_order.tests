import random
import test_tabs { BrowserTab, css, open_tab, role }
import ../helpers { enter }
import ../rules/figures { cubic_meters }

with test_tabs

fn listed(tab: BrowserTab) -> List<Text> {
  tab.texts(css(".chip")).map(chip => chip.replace(" ×", ""))
}

fn yield(tab: BrowserTab) -> List<Text> { tab.texts(css("#volume, #log-count")) }

test "lengths can be typed, picked and removed, and the yield follows" {
  tab = open_tab("/")
  enter(tab, "Log lengths", "2,15")
  tab.press("down")
  tab.click(role(:option, "6.00 m"))
  expect tab.is_visible("Pick one, or type meters and press Enter or move on")
  tab.press("escape")
  tab.click("Remove: 4.70 m")
  expect listed(tab) == ["2.15 m", "4.10 m", "5.30 m", "6.00 m"]
  expect yield(tab) == ["2.709 m³", "4"]
}

test "a length that's out of range or already listed isn't added" {
  tab = open_tab("/")
  enter(tab, "Log lengths", "410")
  expect tab.is_visible("Enter 1 to 20, in steps of 0.01.")
  enter(tab, "Log lengths", "4.1")
  expect tab.is_visible("That's already listed.")
  expect listed(tab) == ["4.10 m", "4.70 m", "5.30 m"]
}

test "a ninth length is refused" {
  tab = open_tab("/")
  for length in ["1", "2", "3", "4", "5", "6"] { enter(tab, "Log lengths", length) }
  expect tab.is_visible("Remove a length first. There can be 8.")
  expect listed(tab).size == 8
}

test "the minimum, the trim and the stump each change the yield" {
  tab = open_tab("/")
  tab.type("Minimum narrow end", "35")
  expect yield(tab) == ["2.233 m³", "3"]
  tab.type("Trim on each log", "0")
  expect yield(tab) == ["2.313 m³", "3"]
  tab.type("Stump height", "100")
  expect yield(tab) == ["2.176 m³", "3"]
}

const first_lengths: List<Text> = ["4.10 m", "4.70 m", "5.30 m"]

fn logs(tab: BrowserTab) -> List<Text> { tab.texts(css("td:nth-child(2)")) }

fn tab_away_from(tab: BrowserTab, typed: Str) {
  tab.type("Log lengths", typed)
  tab.press("tab")
  expect tab.value("Log lengths") == "" and tab.is_focused("Minimum narrow end")
}

test "Tab adds the typed length, as one step to undo" {
  tab = open_tab("/")
  tab_away_from(tab, "6")
  expect listed(tab) == ["4.10 m", "4.70 m", "5.30 m", "6.00 m"]
  expect logs(tab) == ["6.00 m", "6.00 m", "5.30 m", "5.30 m"] and yield(tab) == ["2.709 m³", "4"]
  tab.click("Undo")
  expect listed(tab) == first_lengths and yield(tab) == ["2.695 m³", "5"]
  expect tab.is_disabled("Undo")
  tab.click("Redo")
  tab.reload()
  expect yield(tab) == ["2.709 m³", "4"]
}

test "a click or a tap on another field adds the typed length" {
  tab = open_tab("/")
  tab.type("Log lengths", "4,5")
  if each(true, false) { tab.click("Trim on each log") } else { tab.tap("Trim on each log") }
  expect listed(tab) == ["4.10 m", "4.50 m", "4.70 m", "5.30 m"]
  expect logs(tab) == ["5.30 m", "4.50 m", "4.50 m", "4.10 m", "4.10 m"]
  expect yield(tab) == ["2.698 m³", "5"] and tab.is_focused("Trim on each log")
}

test "a length that's refused, already listed or called off is cleared" {
  tab = open_tab("/")
  tab_away_from(tab, "4.7")
  expect tab.count(css(".toast")) == 0
  tab_away_from(tab, "0.5")
  expect tab.is_visible("Log lengths weren't changed. Enter 1 to 20, in steps of 0.01.")
  expect tab.count(css(".toast")) == 1

  tab.type("Log lengths", "6")
  tab.press("escape")
  expect tab.value("Log lengths") == "" and tab.is_focused("Log lengths")
  tab.press("tab")
  expect listed(tab) == first_lengths and yield(tab) == ["2.695 m³", "5"]
  expect tab.is_disabled("Undo")
}

test "a ninth length is cleared with a message, and one of the eight without" {
  tab = open_tab("/")
  for length in ["2.5", "3", "3.7", "4", "6"] { enter(tab, "Log lengths", length) }
  tab_away_from(tab, "4.7")
  expect tab.count(css(".toast")) == 0
  tab_away_from(tab, "5")
  expect tab.is_visible("Log lengths weren't changed. Remove a length first. There can be 8.")
  expect listed(tab).size == 8 and yield(tab)[0] == "2.709 m³"
}

test "with eight lengths, she can remove one without losing what she has typed" {
  tab = open_tab("/")
  for length in ["2.5", "3", "3.7", "4", "6"] { enter(tab, "Log lengths", length) }
  tab.type("Log lengths", "2")
  tab.click("Remove: 3.00 m")
  tab.press("tab")
  expect listed(tab)[..3] == ["2.00 m", "2.50 m", "3.70 m"] and tab.count(css(".toast")) == 0
}

test "half a length isn't added while she looks at another window" {
  tab = open_tab("/")
  tab.type("Log lengths", "1")

  // A window that loses the focus sends this, and the field stays its active element.
  tab.fire_event(css(".field.wide"), "focusout")
  tab.press("2")
  tab.press("tab")
  expect listed(tab) == ["4.10 m", "4.70 m", "5.30 m", "12.00 m"]
}

// What she may type, and the centimeters that it stands for. "12" passes through "1".
const typings: List<(Text, Int?)> = [
  ("12", 1200), ("6", 600), ("4,5", 450), (" 2.15 ", 215), ("4.7", 470), ("4.10", 410),
  ("20", 2000), ("3", 300), ("7.5", 750), ("0.5", none), ("25", none), ("4.555", none),
  ("6x", none), (" ", none),
]

fn add_to(edit lengths: List<Int>, typed: Int?) {
  if typed is some(length) and not lengths.has(length) and lengths.size < 8 {
    lengths.push(length)
    lengths.sort()
  }
}

fn leave_somehow(tab: BrowserTab, edit dice: random.Rng) {
  match dice.below(5) {
    0 => tab.press("tab")
    1 => tab.press("shift+tab")
    2 => tab.click("Stump height")
    3 => tab.tap("Trim on each log")
    else => tab.click(css("#cut"))
  }
}

fn expect_cut_for(tab: BrowserTab, lengths: [Int]) {
  var survey = examples.first_survey
  survey.mill.lengths = Lengths.of(lengths.filter_map(length => Length.of(length)))
    else panic("there are too many lengths")
  plan = survey.appraise().appraisal()?.plan else panic("that's no tree")
  expect (listed(tab), tab.value("Log lengths")) == (lengths.map(meters), "")
  expect yield(tab)[0] == cubic_meters(plan.volume())
}

test "however she leaves the field, it shows just the lengths that are cut and saved" {
  set_time_limit(240s)
  tab = open_tab("/")
  var dice = random.new(3), lengths: List<Int> = [410, 470, 530]
  for round in 0..48 {
    (text, length) = typings[dice.below(typings.size)]
    tab.type("Log lengths", text)
    expect listed(tab) == lengths.map(meters)

    // She may do one more thing before she leaves. Only Escape takes back what she typed.
    var typed = length
    match dice.below(7) {
      0 => tab.press("enter")
      1 => {
        tab.press("escape")
        typed = none
      }
      2 => if tab.count(role(:option)) == 1 { tab.click(role(:option)) }
      3 => if lengths.size > 0 {
        at = dice.below(lengths.size)
        tab.click("Remove: {meters(lengths[at])}")
        lengths.remove(at)
      }
      else => {}
    }

    leave_somehow(tab, edit dice)
    add_to(edit lengths, typed)
    expect_cut_for(tab, lengths)
    if round % 4 == 3 {
      tab.reload()
      expect_cut_for(tab, lengths)
    }
  }
}
