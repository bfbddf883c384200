import test_tabs { css, open_tab }
import ../helpers { main_figures }

with test_tabs

test "an example changes the sighting, and leaves the girth and the mill alone" {
  tab = open_tab("/")
  tab.type("Girth at chest height", "200")
  tab.click("Base above eye")
  expect (tab.value("Angle to the base"), main_figures(tab)[0]) == ("9", "27.48 m")
  tab.click("Too close")
  expect tab.texts(css("dd.doubt b"))[0] == "25.71 to 29.54"
  expect tab.value("Girth at chest height") == "200"
}

// Without that word, "Base above eye" reads as a setting for her own tree.
test "on a phone too, the examples are called examples" {
  tab = open_tab("/")
  tab.resize(360, 740)
  expect tab.is_visible("Examples")
}
