import test_tabs { open_tab }
import ../helpers { main_figures, press }

with test_tabs

test "a number is undone as a whole, however many keys it took" {
  tab = open_tab("/")
  expect tab.is_disabled("Undo") and tab.is_disabled("Redo")
  tab.type("Distance", "1")
  tab.type("Distance", "12")
  tab.click("Undo")
  expect (tab.value("Distance"), main_figures(tab)[0]) == ("24", "27.52 m")
  expect tab.is_disabled("Undo")
  tab.click("Redo")
  expect main_figures(tab)[0] == "13.76 m"
}

test "choosing the same thing twice is one step, and starting over can be undone" {
  tab = open_tab("/")
  for _ in 0..2 { press(tab, "Too close") }
  tab.click("Start over")
  expect tab.value("Distance") == "24"
  press(tab, "Undo")
  expect tab.value("Distance") == "7"
  tab.click("Undo")
  expect tab.is_disabled("Undo")
}

test "Undo never takes back another tab's work" {
  (tab, other) = (open_tab("/"), open_tab("/"))
  tab.click("Too close")
  other.click("Stout")
  expect (tab.value("Distance"), tab.value("Taper")) == ("7", "1.7")
  expect tab.is_disabled("Undo")
}
