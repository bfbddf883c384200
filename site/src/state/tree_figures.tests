import test_tabs { css, open_tab, wait }
import ../helpers { enter, sight }

with test_tabs

// The shortest tree has room for 18.61 m of logs and trim, and the tallest for 27.70 m.
test "a range of logs that may be too wide says so, until the true one is found" {
  tab = open_tab("/")
  for length in ["2.5", "3", "3.7", "6"] { enter(tab, "Log lengths", length) }
  tab.type("Error in each angle", "5")
  expect tab.texts(css("dd.doubt")) == [
    "21.82 to 33.91 with 5.0° of error",
    "2.370 to 2.972 with 5.0° of error",
    "3 to 10 at worst, with 5.0° of error",
  ]

  // A separate search finds three, four or five logs at every height in the range.
  wait(1s)
  expect tab.texts(css("dd.doubt"))[2] == "3 to 5 with 5.0° of error"

  // That was true of the last survey, and isn't shown for the next.
  tab.type("Girth at chest height", "240")
  expect tab.has_text(css("#log-count + .doubt"), "at worst")
  wait(1s)
  expect not tab.has_text(css("#log-count + .doubt"), "at worst")
}

// A separate search finds five logs at every height in the range, which is 26.59 to 29.00 m.
test "an ordinary tree for a mill with eight lengths gets its true range of logs" {
  tab = open_tab("/")
  tab.click("Along the slope")
  sight(tab, "26.95", "-10.1", "41")
  for length in ["2.5", "3", "3.7", "4", "6"] { enter(tab, "Log lengths", length) }
  for (label, number) in [
    ("Girth at chest height", "241.8"), ("Taper", "1.23"), ("Crown", "4"),
    ("Minimum narrow end", "16.6"), ("Trim on each log", "15"), ("Stump height", "9"),
  ] {
    tab.type(label, number)
  }

  wait(1s)
  expect tab.texts(css("#log-count, #log-count + .doubt")) == ["5", "No change with 1.0° of error"]
}
