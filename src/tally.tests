test "routers that cut a flow differently, or lose part of it, agree on one total" {
  var tally = Tally.new()
  for (router, bytes) in [(1, 600), (2, 300), (3, 300), (2, 300), (1, 400), (2, 400)] {
    tally.add(Vantage(u64(router)), bytes)
  }

  expect tally.total() == 1000
}

test "a total can pass the largest count that a record holds" {
  var tally = Tally.new()
  for _ in 0..4 { tally.add(Vantage(1), u64.max_value()) }
  expect tally.total() == 4 * i128(u64.max_value())
}
