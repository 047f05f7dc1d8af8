import ./shorthand { grades_of, measured }

// A dash stands for missing every grade.
fn outcomes_of(grades: [Str], readings: Str) -> Text {
  outcomes = possible_outcomes(grades_of(grades), measured(readings))
  outcomes.grades.join("") + if outcomes.may_miss_all { "-" } else { "" }
}

expect outcomes_of(["x < 9.9", "x < 10", "x < 10.1", ""], "x 9.93 10.03") == "BC"
expect outcomes_of(["x < 10"], "x 9.93 10.03") == "A-"
expect outcomes_of([], "x 0 1") == "-"

test "a grade is no outcome if better ones cover it between them" {
  expect outcomes_of(["x <= 10", "x > 10", ""], "x 9 11") == "AB"
  expect outcomes_of(["x < 10", "x > 10", ""], "x 9 11") == "ABC"
  expect outcomes_of(["x >= 0.5", "y >= 0.5", "x + y >= 1"], "x 0 1, y 0 1") == "AB-"
}
