import ../shorthand { methods_of }

fn wins(winner: [Int], loser: [Int], methods: [Method]) -> Bool {
  require (winner + loser).all(at => 0 <= at < methods.size)

  prices = prices_of(methods)
  total_price(winner, prices).compare(total_price(loser, prices)) < 0
}

test "the cheaper plan wins, however slightly and however many methods it has" {
  expect wins([1, 2, 3], [0], methods_of("a 1.000000000000000000000000000001; b 1/3; c 1/3; d 1/3"))
  expect wins([1, 2, 3], [0], methods_of("a 1; b 0; c 0; d 0"))
}

test "of equally cheap plans, the one with the fewest methods wins" {
  expect wins([2], [0, 1], methods_of("a 0.1; b 0.2; c 0.3"))
  expect wins([], [0], methods_of("a 0"))
}

test "of two that still tie, the winner has the earliest method that only one has" {
  expect wins([0, 1, 5], [0, 2, 3], methods_of("a 1; b 1; c 1; d 1; e 1; f 1"))
}
