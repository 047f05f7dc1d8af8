test "an open need has none of the picks, and loses its banned methods" {
  expect open_needs([[0, 1], [1, 2, 3], [3]], [0], [3]) == [[1, 2], []]
}
