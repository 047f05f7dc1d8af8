import ./shorthand { grades_of, measured }

expect Scale(grades_of(["x < 1", "x < 2"]) + grades_of([""])) fails DuplicateGrade { name: "A" }

test "a missing reading is refused, even if the verdict wouldn't depend on it" {
  scale = Scale(grades_of(["x < 5", "x > 5, y < 1"]))
  expect scale.assess(measured("x 0 1")) fails Unmeasured { quantity: "y" }
  expect scale.outcomes(measured("x 0 1")) fails Unmeasured { quantity: "y" }
}

test "a reading that no limit names does no harm" {
  expect Scale(grades_of(["x < 5"])).assess(measured("x 0 1, y 0 1")).verdict() == "A"
}

test "a refusal names the grade or the quantity" {
  var messages = List<Text>()
  _ = Scale(grades_of([""]) + grades_of([""])) catch problem { messages.push("{problem}") }
  scale = Scale(grades_of(["x + 0 y < 5"]))
  _ = scale.assess(measured("x 0 1")) catch problem { messages.push("{problem}") }
  expect messages == ["two grades are named A", "there's no reading of y"]
}
