import json
import test_tabs { BrowserTab, css, open_tab }
import ../helpers {
  first_tree_times, message, open_with_the_three, open_with_trees, saved_trees, sight, three_trees,
}

with test_tabs

fn saved_numbers(tab: BrowserTab) -> List<Int> { saved_trees(tab).map(tree => Int(tree.number)) }

test "a tree is added under the offered number, and the entries stay" {
  tab = open_tab("/")
  expect tab.value("Tree number") == "1"
  tab.type("Girth at chest height", "200")
  tab.click("Add to tally")
  expect message(tab) == "Added tree 1 to the tally."
  expect saved_trees(tab).map(tree => Int(tree.trunk.girth)) == [2000]
  expect (tab.value("Tree number"), tab.value("Girth at chest height")) == ("2", "200")

  tab.click("Undo")
  expect saved_trees(tab) == [] and message(tab) == ""
  expect (tab.value("Tree number"), tab.value("Girth at chest height")) == ("1", "200")
  tab.click("Redo")
  expect saved_numbers(tab) == [1]
}

test "trees that are added out of order outlast a reload, and 8 is offered next" {
  tab = open_with_the_three()
  expect tab.value("Tree number") == "8"
  tab.reload()
  expect saved_trees(tab) == three_trees() and tab.value("Tree number") == "8"
}

test "a used number, a bad one and angles that make no tree are each refused with the reason" {
  tab = open_with_the_three()
  tab.type("Tree number", "7")
  tab.click("Add to tally")
  expect message(tab) == "Not added. Tree 7 is already in the tally."
  tab.type("Tree number", "0")
  tab.press("enter")
  expect message(tab) == "Not added. Enter a tree number from 1 to 9999."
  tab.press("escape")
  expect tab.value("Tree number") == "8"
  sight(tab, "24", "-14", "-20")
  tab.click("Add to tally")
  expect message(tab).starts_with("Not added. The angle to the top has to be higher")
  expect saved_trees(tab) == three_trees()
}

test "the 500th tree is added, and the 501st is refused" {
  set_time_limit(120s)
  tab = open_with_trees(first_tree_times(499))
  tab.click("Add to tally")
  tab.click("Add to tally")
  expect message(tab) == "Not added. The tally is full, with 500 trees."
  expect saved_trees(tab) == first_tree_times(500)
}

test "trees that are added by turns in two tabs are all kept" {
  (tab, other) = (open_tab("/"), open_tab("/"))
  for either in [tab, other, tab, other] { either.click("Add to tally") }
  expect saved_numbers(tab) == [1, 2, 3, 4] and tab.is_disabled("Undo")
}

test "a tab that hasn't heard of another's trees doesn't save over them" {
  tab = open_tab("/")
  tab.click("Add to tally")
  tab.store(:local, "tally", json.fill(`{"trees":?}`, three_trees()), is_heard: false)
  (button, count) = each(("Add to tally", 4), ("Undo", 3))
  tab.click(button)
  expect saved_numbers(tab) == [1, 2, 7, 8][..count]
}

test "trees are added to each other, and can be undone, even if nothing can be saved" {
  tab = open_tab("/")
  tab.click("Add to tally")
  tab.set_storage_full(true)
  for _ in 0..3 { tab.click("Add to tally") }
  expect tab.value("Tree number") == "5"
  tab.click("Undo")
  expect tab.value("Tree number") == "4"
}
