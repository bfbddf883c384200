import test_tabs { open_tab }
import ../helpers {
  open_with_the_three, press, saved_numbers, saved_trees, tally_text, three_trees,
}

with test_tabs

test "trees that are added out of order outlast a reload, and 8 is offered next" {
  tab = open_with_the_three()
  expect tab.value("Tree number") == "8"
  tab.reload()
  expect saved_trees(tab) == three_trees() and tab.value("Tree number") == "8"
}

test "trees that are added by turns in two tabs are all kept" {
  (tab, other) = (open_tab("/"), open_tab("/"))
  for either in [tab, other, tab, other] { press(either, "Add to tally") }
  expect saved_numbers(tab) == [1, 2, 3, 4] and tab.is_disabled("Undo")
}

test "a tab that hasn't heard of another's trees doesn't save over them" {
  tab = open_tab("/")
  press(tab, "Add to tally")
  tab.store(:local, "tally", tally_text(three_trees()), is_heard: false)
  (button, count) = each(("Add to tally", 4), ("Undo", 3))
  tab.click(button)
  expect saved_numbers(tab) == [1, 2, 7, 8][..count]
}

test "trees are added to each other, and can be undone, even if nothing can be saved" {
  tab = open_tab("/")
  press(tab, "Add to tally")
  tab.set_storage_full(true)
  for _ in 0..3 { press(tab, "Add to tally") }
  expect tab.value("Tree number") == "5"
  tab.click("Undo")
  expect tab.value("Tree number") == "4"
}
