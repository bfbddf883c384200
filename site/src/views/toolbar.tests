import test_tabs { BrowserTab, css, open_tab }
import ../helpers { press }

with test_tabs

fn height(tab: BrowserTab) -> Text { tab.texts(css("#height")).join("") }

test "an example changes the sighting, and leaves the girth and the mill alone" {
  tab = open_tab("/")
  tab.type("Girth at chest height", "200")
  tab.click("Base above eye")
  expect (tab.value("Angle to the base"), height(tab)) == ("9", "27.48 m")
  tab.click("Too close")
  expect tab.texts(css("dd.doubt b"))[0] == "25.71 to 29.54"
  expect tab.value("Girth at chest height") == "200"
}

test "a number is undone as a whole, however many keys it took" {
  tab = open_tab("/")
  expect tab.is_disabled("Undo") and tab.is_disabled("Redo")
  tab.type("Distance", "1")
  tab.type("Distance", "12")
  tab.click("Undo")
  expect (tab.value("Distance"), height(tab)) == ("24", "27.52 m")
  expect tab.is_disabled("Undo")
  tab.click("Redo")
  expect height(tab) == "13.76 m"
}

test "choosing the same thing twice is one step, and starting over can be undone" {
  tab = open_tab("/")
  for _ in 0..2 { press(tab, "Too close") }
  tab.click("Start over")
  expect tab.value("Distance") == "24"
  press(tab, "Undo")
  expect tab.value("Distance") == "7"
  tab.click("Undo")
  expect tab.is_disabled("Undo")
}

test "Undo never takes back another tab's work" {
  (tab, other) = (open_tab("/"), open_tab("/"))
  tab.click("Too close")
  other.click("Stout")
  expect (tab.value("Distance"), tab.value("Taper")) == ("7", "1.7")
  expect tab.is_disabled("Undo")
}

// Without that word, "Base above eye" reads as a setting for her own tree.
test "on a phone too, the examples are called examples" {
  tab = open_tab("/")
  tab.resize(360, 740)
  expect tab.is_visible("Examples")
}
