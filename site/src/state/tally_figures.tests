import csv
import random
import test_tabs { BrowserTab, css, wait }
import ../helpers {
  enter, numbers, open_with_trees, press, read_figure, saved_trees, steep_tree, three_trees,
  tree_rows,
}
import ../rules/figures

with test_tabs

fn expect_sums_agree(tab: BrowserTab) {
  (logs, volumes) =
    (numbers(tab, "#trees td:nth-child(4)", 0), numbers(tab, "#trees td:nth-child(5)", 3))
  piles = numbers(tab, "#piles td:nth-child(2)", 0)
  expect numbers(tab, "#total-logs", 0) == [logs.sum()] and piles.sum() == logs.sum()
  expect numbers(tab, "#total-volume", 3) == [volumes.sum()]
  expect numbers(tab, "#piles td:nth-child(3)", 3).sum() == volumes.sum()

  tab.click("Download CSV")
  file = csv.rows(tab.downloads().last()?.text() else "", ',')
  (rows, first_count) = (file[1..], 17)
  expect rows.map(row => read_figure(row[first_count + piles.size], 3)) == volumes
  for i, pile in piles {
    expect rows.sum(row => read_figure(row[first_count + i], 0)) == pile
  }
}

fn expect_as_if_alone(tab: BrowserTab, index: Int) {
  row = tab.texts(css("#trees td:nth-child(-n + 6)")).chunks(6).list()[index].map(cell => "{cell}")
  if tab.is_visible("Cancel") { press(tab, "Cancel") }
  press(tab, "Open tree {row[0]}")
  expect tab.texts(css("#height, #volume, #volume + .doubt b, #log-count"))
    == [row[2], row[4], row[5], row[3]]
}

// None of these may change a tallied tree.
fn meddle(tab: BrowserTab, edit dice: random.Rng) {
  match dice.below(10) {
    0 => tab.type("Minimum narrow end", "{5 + dice.below(30)}")
    1 => tab.type("Error in each angle", "{1 + dice.below(5)}")
    2 => tab.type("Trim on each log", "{dice.below(30)}")
    3 => tab.type("Stump height", "{dice.below(100)}")
    4 => {
      tab.type("Log lengths", figures.decimal(200 + dice.below(500), 2))
      tab.focus("Crown")
    }
    5 => tab.type("Girth at chest height", "{50 + dice.below(200)}")
    6 => press(tab, "Too close")
    7 => if tab.is_enabled("Start over") { press(tab, "Start over") }
    8 => press(tab, "Open tree 2")
    else => tab.reload()
  }
}

test "whatever else she does, the trees stay, each is as if alone, and the sums agree" {
  set_time_limit(480s)

  // Three trees are cut at once, and five in the background.
  trees = three_trees() + [steep_tree(8), steep_tree(9)][..each(0, 2)]
  tab = open_with_trees(trees)
  var dice = random.new(6)
  for _ in 0..15 {
    for _ in 0..3 { meddle(tab, edit dice) }
    wait(2s)
    expect saved_trees(tab) == trees
    expect_sums_agree(tab)
    expect_as_if_alone(tab, dice.below(trees.size))
  }
}

test "one tree's rot changes no other tree's figures, whether it's typed or saved" {
  set_time_limit(480s)

  // Trees 8 and 9 are alike but for their rot, so neither may be given the other's figures.
  trees = three_trees() + [steep_tree(8), steep_tree(9)]
  tab = open_with_trees(trees)
  var dice = random.new(7)
  for _ in 0..12 {
    wait(2s)
    before = tree_rows(tab)
    index = dice.below(trees.size)
    enter(tab, "Rot at the foot", figures.decimal(dice.below(1001), 2))
    tab.click("Open tree {trees[index].number}")
    enter(tab, "Rot at the foot", figures.decimal(dice.below(1001), 2))
    expect tree_rows(tab) == before

    tab.click("Save tree")
    if dice.below(3) == 0 { tab.reload() }
    wait(2s)
    for i, row in tree_rows(tab) { expect i == index or row == before[i] }
    expect_sums_agree(tab)
    expect_as_if_alone(tab, index)
    tab.click("Cancel")
  }
}

test "a page with a tally survives random use" {
  set_time_limit(240s)
  open_with_trees(three_trees() + [steep_tree(9999)]).run_random_steps(150)
}
