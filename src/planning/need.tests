import ../shorthand { needs_of }

test "an open need has no method that's taken, and loses its banned methods" {
  expect open_needs(needs_of([[0, 1], [1, 2, 3], [3]]), [0], [3]) == needs_of([[1, 2], []])
}
