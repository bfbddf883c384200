fn count_between(trunk: Trunk, order: Mill, low: Height, high: Height, may_cut: Bool) -> LogCount {
  short = best_plan(Stem { height: low, trunk }, order)
  tall = best_plan(Stem { height: high, trunk }, order)
  between(trunk, order, short, tall, may_cut)
}

// This post is thick enough all the way up, so only its height limits the logs.
const post = Trunk { girth: 1420, taper: 0, crown: 0 }
const short_and_long = Mill { lengths: [300, 700], minimum: 100, trim: 0, stump: 0 }

// The best cuts are 3 + 3 m from 6 m up, then one of 7 m, then 3 + 3 + 3 m, and from 10 m, 7 + 3 m.
test "the count between two heights may be lower and higher than at either" {
  expect count_between(post, short_and_long, 600, 1000, may_cut: true)
    == LogCount { fewest: 1, most: 3, is_exact: true }
}

// Both 10 and 11.99 m hold three short logs, but more wood comes of two.
test "without cutting, the range is wider and says so" {
  expect count_between(post, short_and_long, 1000, 1199, may_cut: true)
    == LogCount { fewest: 2, most: 2, is_exact: true }
  expect count_between(post, short_and_long, 1000, 1199, may_cut: false)
    == LogCount { fewest: 2, most: 3, is_exact: false }
}

test "one length, or none, needs no cutting to be exact" {
  expect count_between(post, Mill { ..short_and_long, lengths: [300] }, 299, 900, may_cut: false)
    == LogCount { fewest: 0, most: 3, is_exact: true }
  expect count_between(post, Mill { ..short_and_long, lengths: [] }, 299, 900, may_cut: false)
    == LogCount { fewest: 0, most: 0, is_exact: true }
}

test "the rot may be above the top of the shortest tree, and below that of the tallest" {
  rotten = Trunk { ..post, rot: 1000 }
  expect count_between(rotten, short_and_long, 900, 1300, may_cut: each(false, true))
    == LogCount { fewest: 0, most: 1, is_exact: true }
}

type SawLog = Int where 250 <= it <= 600
type Ordinary = Int where 800 <= it <= 2600
type Extra = Int where 0 <= it <= 150

test "the range agrees with cutting the stem at every height" (
  low: Ordinary,
  extra: Extra,
  girth: Ordinary,
  taper: u8,
  crown: stem.Crown,
  a: SawLog,
  b: SawLog,
  trim: mill.Trim,
  rot: stem.Rot?,
) {
  trunk = Trunk { girth, taper, crown, rot: rot else 0 }
  order = Mill { lengths: [a, b], minimum: 140, trim, stump: 30 }
  counts =
    List.filled_by(extra + 1, i => Int(best_plan(Stem { height: low + i, trunk }, order).logs.size))
  exact = count_between(trunk, order, low, low + extra, may_cut: true)
  expect counts.min() == exact.fewest and counts.max() == exact.most
  loose = count_between(trunk, order, low, low + extra, may_cut: false)
  expect loose.fewest <= exact.fewest and exact.most <= loose.most
}
