test "a method that meets several needs is paid for once" {
  (shared, floor, surcharge) = each((9, 5, 4), (4, 4, 0))
  found = estimate([[0, 2], [1, 2]], [2, 3, shared].map(price => Integer.from_int(price)))
    else panic("both can be met")
  expect found.floor.to_int() == floor and found.surcharges[2].to_int() == surcharge
}

test "there's no estimate if a need has no methods" {
  expect estimate([[0], []], [Integer.from_int(1)]) is none
}
