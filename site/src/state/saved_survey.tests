import test_tabs { css, open_tab }
import ../helpers { enter, sight }

with test_tabs

test "a number outlasts a reload, even if its field was never left" {
  tab = open_tab("/")
  tab.type("Girth at chest height", "200")
  expect tab.texts(css("#volume")) == ["4.624 m³"]
  tab.reload()
  expect (tab.value("Girth at chest height"), tab.texts(css("#volume"))) == ("200", ["4.624 m³"])
}

test "the survey outlasts a reload, and reaches another tab" {
  (tab, other) = (open_tab("/"), open_tab("/"))
  other.type("Girth at chest height", "9")
  enter(tab, "Distance", "12")
  tab.reload()
  expect tab.texts(css("#height")) == ["13.76 m"]
  expect other.texts(css("#height")) == ["13.76 m"]
}

test "the calculator still works if nothing can be saved" {
  tab = open_tab("/")
  tab.set_storage_full(true)
  enter(tab, "Distance", "12")
  expect tab.texts(css("#height")) == ["13.76 m"]
}

test "saved text that breaks a limit is never used" {
  tab = open_tab("/")
  enter(tab, "Distance", "12")
  tab.store(:local, "survey", (tab.stored(:local, "survey") else "").replace("1200", "0"))
  expect tab.texts(css("#height")) == ["13.76 m"]
  tab.reload()
  expect tab.texts(css("#height")) == ["27.52 m"]
}

test "edits build on each other, and can be undone, even if nothing can be saved" {
  tab = open_tab("/")
  tab.set_storage_full(true)
  sight(tab, "20", "0", "45")
  expect tab.texts(css("#height")) == ["20.00 m"]
  tab.click("Undo")
  expect (tab.value("Distance"), tab.value("Angle to the top")) == ("20", "41.9")
}
