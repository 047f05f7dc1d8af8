test "a method that meets several needs is paid for once" {
  (shared, floor, surcharge) = each((9, 5, 4), (4, 4, 0))
  found = estimate([[0, 2], [1, 2]], [2, 3, shared].map(price => Integer.from_int(price)))
  expect found.floor.to_int() == floor and found.surcharges[2].to_int() == surcharge
}
