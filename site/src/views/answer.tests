import test_tabs { css, open_tab }

with test_tabs

test "angles that are the wrong way round are explained, and can be swapped" {
  tab = open_tab("/")
  tab.type("Angle to the top", "-14")
  tab.type("Angle to the base", "41.9")
  expect tab.count(css("#height, #volume, #log-count")) == 0
  expect tab.has_text(css(".answer"), "has to be higher than the angle to the base")
  tab.click("Swap the angles")
  expect tab.texts(css("#height")) == ["27.52 m"]
}

test "a height that can't be a tree's is refused" {
  tab = open_tab("/")
  tab.type("Distance", "1")
  expect tab.has_text(css(".answer"), "1.15 m tall, which doesn't pass chest height")
  tab.type("Distance", "200")
  expect tab.has_text(css(".answer"), "over 150 m tall")
}
