import ./shorthand { grades_of, limits_of, measured }

fn example_in_square(limits: Str, avoided: [Str]) -> Text? {
  values = try find_example(limits_of(limits), grades_of(avoided), measured("x 0 1, y 0 1"))
  "{values["x"]} {values["y"]}"
}

test "limits that are each possible may be impossible together" {
  limits = limits_of("x + y >= 1.5, x + -1 y >= 0.6")
  expect find_meeting([limits[each(0, 1)]], measured("x 0 1, y 0 1")) is not none
  expect find_meeting(limits, measured("x 0 1, y 0 1")) is none
}

test "a single value that slips between two grades is found" {
  expect example_in_square("y >= 1", ["3 x < 1", "3 x > 1"]) == "1/3 1"
  expect example_in_square("y >= 1", ["3 x < 1", "3 x >= 1"]) is none
}

test "a grade can be missed by any of its limits" {
  expect example_in_square("x <= 0", ["x < 2, x < 0.5, y < 1"]) == "0 1"
}

test "a grade with no way around it is seen without trying every way around the others" {
  var readings = measured("x 0 1"), avoided = grades_of(["x < 0.9"])
  for n in 0..40 {
    for side in ["a", "b"] { readings.add("{side}{n}", readings.intervals["x"]) }
    avoided.push(Grade { name: "{n}", limits: limits_of("a{n} < 0.9, b{n} < 0.9") })
  }

  expect find_example(limits_of("x < 0.5"), avoided, readings) is none
}

fn follows(limit: Str, kept: Str) -> Bool {
  plainly_follows(limits_of(limit)[0], limits_of(kept), measured("x 0 1, y 0 1"))
}

test "a limit plainly follows from one that's as tight, on the same sum" {
  expect follows(each("x + y <= 1", "y + x <= 1", "x + y < 1.1"), "x > 0.5, x + y <= 1")
  expect not follows(each("x + y < 1", "x + y >= 1", "x + y <= 0.9"), "x > 0.5, x + y <= 1")
}
