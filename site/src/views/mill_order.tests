import test_tabs { BrowserTab, css, open_tab, role }

with test_tabs

fn add_length(tab: BrowserTab, typed: Str) {
  tab.type("Log lengths", typed)
  tab.press("enter")
}

fn listed(tab: BrowserTab) -> List<Text> {
  tab.texts(css(".chip")).map(chip => chip.replace(" ×", ""))
}

fn yield(tab: BrowserTab) -> List<Text> { tab.texts(css("#volume, #log-count")) }

test "lengths can be typed, picked and removed, and the yield follows" {
  tab = open_tab("/")
  add_length(tab, "2,15")
  tab.press("down")
  tab.click(role(:option, "6.00 m"))
  expect tab.is_visible("Pick one, or type it in meters and press Enter")
  tab.press("escape")
  tab.click("Remove: 4.70 m")
  expect listed(tab) == ["2.15 m", "4.10 m", "5.30 m", "6.00 m"]
  expect yield(tab) == ["2.709 m³", "4"]
}

test "a length that's out of range or already listed isn't added" {
  tab = open_tab("/")
  add_length(tab, "410")
  expect tab.is_visible("Enter 1 to 20, in steps of 0.01.")
  add_length(tab, "4.1")
  expect tab.is_visible("That's already listed.")
  expect listed(tab) == ["4.10 m", "4.70 m", "5.30 m"]
}

test "a ninth length is refused" {
  tab = open_tab("/")
  for length in ["1", "2", "3", "4", "5", "6"] { add_length(tab, length) }
  expect tab.is_visible("Remove a length first. There can be 8.")
  expect listed(tab).size == 8
}

test "the minimum, the trim and the stump each change the yield" {
  tab = open_tab("/")
  tab.type("Minimum narrow end", "35")
  expect yield(tab) == ["2.233 m³", "3"]
  tab.type("Trim on each log", "0")
  expect yield(tab) == ["2.313 m³", "3"]
  tab.type("Stump height", "100")
  expect yield(tab) == ["2.176 m³", "3"]
}
