import test_tabs { open_tab }
import ../helpers {
  enter, first_tree_times, message, open_with_the_three, open_with_trees, press, saved_numbers,
  saved_trees, sight, three_trees,
}

with test_tabs

test "a tree is added under the offered number, and the entries stay" {
  tab = open_tab("/")
  expect tab.value("Tree number") == "1"
  tab.type("Girth at chest height", "200")
  tab.click("Add to tally")
  expect message(tab) == "Added tree 1 to the tally."
  expect saved_trees(tab).map(tree => Int(tree.trunk.girth)) == [2000]
  expect (tab.value("Tree number"), tab.value("Girth at chest height")) == ("2", "200")

  tab.click("Undo")
  expect saved_trees(tab) == [] and message(tab) == ""
  expect (tab.value("Tree number"), tab.value("Girth at chest height")) == ("1", "200")
  tab.click("Redo")
  expect saved_numbers(tab) == [1]
}

test "a used number, a bad one and angles that make no tree are each refused with the reason" {
  tab = open_with_the_three()
  tab.type("Tree number", "7")
  tab.click("Add to tally")
  expect message(tab) == "Not added. Tree 7 is already in the tally."
  enter(tab, "Tree number", "0")
  expect message(tab) == "Not added. Enter a tree number from 1 to 9999."
  tab.press("escape")
  expect tab.value("Tree number") == "8"
  sight(tab, "24", "-14", "-20")
  tab.click("Add to tally")
  expect message(tab).starts_with("Not added. The angle to the top has to be higher")
  expect saved_trees(tab) == three_trees()
}

test "the 500th tree is added, and the 501st is refused" {
  set_time_limit(120s)
  tab = open_with_trees(first_tree_times(499))
  press(tab, "Add to tally")
  tab.click("Add to tally")
  expect message(tab) == "Not added. The tally is full, with 500 trees."
  expect saved_trees(tab) == first_tree_times(500)
}
