import ../helpers { steep_tree, three_trees }
import ./examples { first_survey }
import ./stand { Stand }

fn the_three() -> Stand {
  Stand { trees: three_trees(), mill: first_survey.mill, error: 10 }
}

fn piles_of(stand: Stand) -> List<(Int, Int, Int)> {
  totals_of(stand.cut()).piles.map((length, pile) => (Int(length), pile.logs, pile.volume))
}

test "three trees are totaled by tree and by length" {
  found = totals_of(the_three().cut())
  expect (found.trees, found.logs, found.volume) == (3, 8, 3843)
  expect found.range == Range { low: 3739, high: 3931 }
  expect piles_of(the_three()) == [(410, 3, 999), (470, 1, 899), (530, 4, 1945)]
}

test "each length has one pile, in order, even if it's empty or listed twice" {
  var stand = the_three()
  stand.trees = [three_trees()[1]]
  stand.mill.lengths = [530, 410, 530, 470]
  expect piles_of(stand) == [(410, 0, 0), (470, 0, 0), (530, 3, 1148)]
}

test "one unsure tree leaves the total without a range" {
  trees = three_trees() + [steep_tree(8), steep_tree(12)]
  found = totals_of(Stand { ..the_three(), trees, error: 50 }.cut())
  expect found.range is none and found.unsure == [8, 12]
}

test "earlier figures are used again only for the same tree, mill and error" {
  earlier = the_three().cut()
  var corrected = the_three(), stricter = the_three()
  corrected.trees[1] = steep_tree(2)
  stricter.mill.minimum = 250
  (stand, uncut) =
    each((the_three(), 0), (corrected, 1), (stricter, 3), (Stand { ..the_three(), error: 20 }, 3))
  expect stand.count_uncut(earlier) == uncut and stand.cut(earlier) == stand.cut()
}
