import ./shorthand { limit_of, measured }

fn needed_for(limit: Str, readings: Str) -> Text {
  "{describe("A", limit_of(limit), measured(readings)).needed}"
}

expect needed_for("x < 10", "x 9.93 10.03") == "under 0.02"
expect needed_for("x <= 10", "x 9.93 10.03") == "at most 0.02"
expect needed_for("x >= 10", "x 9.93 10.03") == "under 0.02"
expect needed_for("x > 10", "x 9.93 10.03") == "at most 0.02"

test "a sum of several quantities has its own range, margin and precision" {
  readings = "bore 10.09 10.11, shaft 9.93 10.03"
  borderline = describe("A", limit_of("bore + -1 shaft < 0.15"), measured(readings))
  expect "{borderline.range} {borderline.margin}" == "[0.06, 0.18] 0.03"
  expect needed_for("bore + -1 shaft {each("<", ">=")} 0.15", readings) == "under 0.03"
  expect needed_for("bore + -1 shaft {each("<=", ">")} 0.15", readings) == "at most 0.03"
}

test "a reading that's centered on the bound has to be exact" {
  expect needed_for("x {each("<", "<=", ">=", ">")} 10", "x 9 11") == "at most 0"
}

test "a quantity is suggested only if it could settle the limit alone" {
  readings = measured("x 0.9 1.1, y 3 5, z 0 9")
  borderline = describe("A", limit_of("x + 2 y + 0 z <= 10"), readings)
  expect borderline.needed == :at_most(Number("1"))
  expect borderline.needed_alone.keys() == ["y"]
  expect borderline.needed_alone["y"] == :at_most(Number("0.45"))
}
