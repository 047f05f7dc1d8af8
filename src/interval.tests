import ./shorthand { between }

expect Interval.around(Number("9.98"), Number("0.05")) == between("9.93", "10.03")
expect Interval.around(Number("1"), Number("0")) == Interval.exactly(Number("1"))
expect Interval.around(Number("1"), Number("-0.1")) fails EmptyInterval { .. }
expect between("2", "1") fails EmptyInterval { .. }

expect between("9.93", "10.03").center() == Number("9.98")
expect between("9.93", "10.03").uncertainty() == Number("0.05")

test "an interval has both of its ends, and nothing beyond them" {
  expect between("1", "2").has(Number(each("1", "1.5", "2")))
  expect not between("1", "2")
    .has(Number(each("0.999999999999999999999", "2.000000000000000000001")))
}

test "a backward interval is reported with its ends" {
  var message = ""
  _ = between("2", "1.5") catch problem { message = "{problem}" }
  expect message == "an interval can't run from 2 down to 1.5"
}
