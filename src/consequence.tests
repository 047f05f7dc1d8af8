import ./shorthand { limit_of }

fn combined(limits: [Str], multipliers: [Int]) -> Text {
  "{consequence_of(limits.map(text => limit_of(text)), multipliers.map(Number.from_int))}"
}

expect combined([], []) == "0 <= 0"
expect combined(["x + y <= 1", "y <= 2"], [2, 3]) == "2 * x + 5 * y <= 8"
expect combined(["x + y <= 1", "x + -1 y >= 2"], [1, 1]) == "0 * x + 2 * y <= -1"

test "a consequence is strict only if it uses a strict limit" {
  expect combined(["x <= 1", "y > 2"], [1, 1]) == "x - y < -1"
  expect combined(["x <= 1", "y > 2"], [1, 0]) == "x <= 1"
}
