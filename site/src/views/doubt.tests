import test_tabs { css, open_tab }
import ../helpers { corners_of, enter, press, sight }

with test_tabs

test "each of the nine cases shows its answer, and how that differs" {
  tab = open_tab("/")
  expect tab.texts(css("#cases h3")) == [
    "Top +1.0° Base −1.0°", "Top +1.0° Base as read", "Top +1.0° Base +1.0°",
    "Top as read Base −1.0°", "Top as read Base as read", "Top as read Base +1.0°",
    "Top −1.0° Base −1.0°", "Top −1.0° Base as read", "Top −1.0° Base +1.0°",
  ]
  expect tab.texts(css("#cases .height")) == [
    "28.73 m +1.21", "28.29 m +0.77", "27.84 m +0.32",
    "27.96 m +0.44", "27.52 m", "27.07 m −0.45",
    "27.22 m −0.30", "26.77 m −0.75", "26.33 m −1.19",
  ]
  expect tab.texts(css("#cases .volume")) == [
    "2.761 m³ +0.066", "2.735 m³ +0.040", "2.706 m³ +0.011",
    "2.723 m³ +0.028", "2.695 m³", "2.664 m³ −0.031",
    "2.683 m³ −0.012", "2.653 m³ −0.042", "2.634 m³ −0.061",
  ]
  expect tab.texts(css("#cases .logs"))[6..] == ["5 logs", "5 logs", "4 logs −1"]
  expect tab.count(css("#cases li:last-child .piece.log")) == 4
}

test "the range is given beside the answer, and in a sentence" {
  tab = open_tab("/")
  expect tab.texts(css("dd.doubt")) == [
    "26.33 to 28.73 with 1.0° of error",
    "2.634 to 2.761 with 1.0° of error",
    "4 to 5 with 1.0° of error",
  ]
  expect tab.texts(css("#verdict b"))
    == ["1.19 m shorter", "1.21 m taller", "0.061 m³ less", "0.066 m³ more"]
}

// 24 m × (tan 42.0° + tan 14.1°) is 27.64 m, and 24 m × (tan 41.8° + tan 13.9°) is 27.40 m.
test "a smaller error narrows the range" {
  tab = open_tab("/")
  tab.type("Error in each angle", "0.1")
  ranges = tab.texts(css("dd.doubt"))
  expect ranges[0] == "27.40 to 27.64 with 0.1° of error"
  expect ranges[2] == "No change with 0.1° of error"
}

test "the range of logs takes in an error that falls between the nine cases" {
  tab = open_tab("/")
  sight(tab, "22", "-9", "41")
  tab.type("Girth at chest height", "140")
  tab.type("Taper", "0.7")
  for length in ["4.10", "4.70", "5.30"] { press(tab, "Remove: {length} m") }
  for length in ["3.7", "5"] { enter(tab, "Log lengths", length) }
  expect tab.texts(css("#cases .logs")) == List.filled(9, "4 logs")
  expect tab.texts(css("#log-count, #log-count + .doubt")) == ["4", "4 to 5 with 1.0° of error"]
  tab.type("Angle to the top", "40.8")
  expect tab.texts(css("#log-count")) == ["5"]
}

test "no range is given if the error could leave no tree" {
  tab = open_tab("/")
  sight(tab, "100", "0", "1.5")
  expect tab.texts(css("dd.doubt b")) == ["Unsure", "Unsure", "Unsure"]
  expect tab.has_text(css("#verdict"), "might make no tree at all")
  expect tab.count(css("#cases p", text: "These angles make no tree.")) == 3
}

test "the nine stems are drawn to one scale" {
  tab = open_tab("/")
  tips = ["first", "last"].map(end => {
    corners_of(tab, "#cases li:{end}-child .piece.top").map(point => point.x).max() else 0.0
  })

  expect tips[0] == 240.0 and tips[1].is_near(240.0 * 26.33 / 28.73, 0.1)
}
