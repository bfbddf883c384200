import ./examples { first_survey }

fn numbered(numbers: [Int]) -> Tally {
  var tally = Tally()
  for number in numbers { tally = tally.adding(tree_of(first_survey, "{number}")) }
  tally
}

fn numbers_in(tally: Tally) -> List<Int> { tally.trees.map(tree => Int(tree.number)) }

expect numbers_in(numbered([1, 7, 2])) == [1, 2, 7]
expect numbers_in(numbered([1, 7, 2]).without(1)) == [2, 7]
expect numbers_in(numbered([1, 7, 2]).without(3)) == [1, 2, 7]

test "the next number is one more than the highest, and the lowest free one after 9999" {
  expect Tally().next_number() == 1
  expect numbered([1, 7, 2]).next_number() == 8
  expect numbered([9998]).next_number() == 9999
  expect numbered([9999]).next_number() == 1
  expect numbered([1, 2, 4, 9999]).next_number() == 3
}

test "a bad number is refused" {
  typed = each("", " ", "0", "-1", "10000", "1.5", "1,000", "7a", "99999999999999999999")
  expect tree_of(first_survey, typed) fails Refusal.bad_number
}

expect tree_of(first_survey, " 007 ").number == 7
expect numbered([1, 7, 7]) fails Refusal.used(7)

test "angles that make no tree are refused" {
  upside_down = first_survey.sighted(Sighting { ..first_survey.sighting, top: -200 })
  expect tree_of(upside_down, "1") fails Refusal.no_tree(:top_not_above_base)
}

test "a 501st tree is refused" {
  full = numbered(List.filled_by(500, i => i + 1))
  expect full.adding(tree_of(first_survey, "501")) fails Refusal.full
}

test "saved text that breaks a rule of the tally can't be read" {
  text = json.encode(numbered([1, 2]))
  expect json.try_decode<Tally>(text) == numbered([1, 2])
  (good, bad) = each((`"number":2`, `"number":1`), (`"number":1`, `"number":0`), ("419", "-200"))
  expect json.try_decode<Tally>(text.replace(good, bad)) is none
}
