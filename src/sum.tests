import ./shorthand { between, measured }

expect "{Sum()}" == "0"
expect "{Sum.of("length").plus("width", Number("2"))}" == "length + 2 * width"
expect "{Sum.of("x", Number("-1")).plus("y", Number("-1/3"))}" == "-x - 1/3 * y"

test "errors add up, even in a difference" {
  clearance = Sum.of("hole").plus("shaft", Number("-1"))
  expect clearance.range(measured("hole 10 10.1, shaft 9.9 10.05")) == between("-0.05", "0.2")
}

test "a quantity that's named twice has one value" {
  sum = Sum.of("x").plus("y").plus("x", Number("-1"))
  expect sum.range(measured("x 0 100, y 1 2")) == between("1", "2")
}

test "a quantity with no reading is named" {
  expect Sum.of("x").plus("y").range(measured("x 0 1")) fails Unmeasured { quantity: "y" }
}

test "the range runs from the lowest corner to the highest" (
  a: i8,
  b: i8,
  xs: [i8; 2],
  ys: [i8; 2],
) {
  var corners = List<Int>()
  for x in xs {
    for y in ys { corners.push(Int(a) * x + Int(b) * y) }
  }

  corners.sort()
  (x, y) = (xs.sorted(), ys.sorted())
  sum = Sum.of("x", Number.from_int(a)).plus("y", Number.from_int(b))
  range = sum.range(measured("x {x[0]} {x[1]}, y {y[0]} {y[1]}"))
  expect range == between("{corners[0]}", "{corners[3]}")
}
