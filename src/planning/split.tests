import ../shorthand { needs_of }

test "needs that share a method stay together, even by way of another need" {
  expect split(needs_of([[0, 1], [2, 3], [1, 2]]), 5) is none
  expect split(needs_of([[0, 1], [2, 3], [1, 2], [4]]), 5)
    == Split { smaller: [4], larger: [0, 1, 2, 3] }
}

test "many separate needs are split in half" {
  expect split(needs_of([[0], [1], [2], [3]]), 4) == Split { smaller: [0, 1], larger: [2, 3] }
}
