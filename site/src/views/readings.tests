import test_tabs { css, open_tab }
import ../helpers { main_figures, sight }

with test_tabs

test "the base counts the right way on each side of eye level" {
  tab = open_tab("/")
  tab.type("Distance", "20")
  tab.type("Angle to the top", "45")
  tab.type("Angle to the base", "-10")
  expect tab.texts(css("#height, #hint-base")) == ["Below eye level", "23.53 m"]
  tab.type("Angle to the base", "10")
  expect tab.texts(css("#height, #hint-base")) == ["Above eye level (minus is below)", "16.47 m"]
}

// 24 m × cos 14° is 23.29 m on the level.
test "the distance can be taken along the slope" {
  tab = open_tab("/")
  tab.click("Along the slope")
  expect tab.texts(css("#height")) == ["26.70 m"]
}

// 25 m along a slope of 36.9° is 15.01 m up or down, and a top at 60° is 34.63 m above the eye.
test "along the slope too, the base counts the right way on each side of eye level" {
  tab = open_tab("/")
  tab.click("Along the slope")
  sight(tab, "25", "36.9", "60")
  expect tab.texts(css("#working b"))
    == ["34.63 m up to the top", "15.01 m up to the base", "19.62 m"]
  sight(tab, "25", "-36.9", "60")
  expect tab.texts(css("#working b"))
    == ["34.63 m up to the top", "15.01 m down to the base", "49.64 m"]
}

test "a usual taper can be picked, and then edited" {
  tab = open_tab("/")
  tab.click("Stout")
  expect tab.value("Taper") == "1.7" and tab.texts(css("#volume")) == ["2.107 m³"]
  tab.type("Taper", "1,25")
  expect tab.texts(css("#volume")) == ["2.527 m³"]
  expect tab.attribute("Stout", "aria-pressed") == "false"
}

// 50.93 cm at 3 cm to the meter lasts for 16.97 m above chest height.
test "a taper that leaves no wood below the top is pointed out" {
  tab = open_tab("/")
  expect not tab.has_text(css("main"), "narrows to nothing")
  tab.type("Taper", "3")
  expect tab.has_text(css("main"), "narrows to nothing 18.27 m up")
}

test "a slider moves its field and the answer" {
  tab = open_tab("/")
  tab.type("Angle to the top slider", "409")
  expect tab.value("Angle to the top") == "40.9"
  expect main_figures(tab) == ["26.77 m", "2.653 m³", "5"]
}
