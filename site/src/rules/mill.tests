fn mill(lengths: Lengths) -> Mill { Mill { lengths, minimum: 150, trim: 10, stump: 30 } }

test "lengths are kept in order, and each is listed once" {
  var order = mill([300, 500])
  order.add_length(400)
  expect order.add_length(400) fails Refusal.already_listed
  order.remove_length(300)
  expect order.lengths == [400, 500]
}

test "a ninth length is refused" {
  var order = mill([100, 200, 300, 400, 500, 600, 700])
  order.add_length(800)
  expect order.add_length(900) fails Refusal.list_full
}
