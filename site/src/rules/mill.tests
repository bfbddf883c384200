test "a length that's repeated is listed once, as it was saved or from the shortest" {
  mill = Mill { lengths: [530, 410, 530, 470], minimum: 140, trim: 10, stump: 30 }
  expect mill.distinct_lengths() == [530, 410, 470]
  expect mill.sorted_lengths() == [410, 470, 530]
}
