import big { Integer }

type Divisor = Int where 1 <= it <= 1000

fn ratio(numerator: Int, denominator: Int) -> Number {
  Number.from_ratio(Integer.from_int(numerator), Integer.from_int(denominator))
    else panic("the denominator isn't 0")
}

expect ratio(1, 10).add(ratio(2, 10)) == ratio(3, 10)
expect ratio(3, -6) == ratio(-1, 2)
expect ratio(1, 2).div(ratio(0, 5)) is none

test "equal values are equal numbers" (a: i16, b: Divisor, factor: Divisor) {
  expect ratio(a * factor, b * factor) == ratio(a, b)
}

test "arithmetic agrees with the rules for fractions" (a: i16, b: Divisor, c: i16, d: Divisor) {
  (x, y) = (ratio(a, b), ratio(c, d))
  expect x.add(y) == ratio(a * d + c * b, b * d)
  expect x.sub(y) == ratio(a * d - c * b, b * d)
  expect x.mul(y) == ratio(Int(a) * c, b * d)
  expect c == 0 or x.div(y) == ratio(a * d, b * c)
  expect x.abs() == ratio(Int(a).abs(), b)
  expect x.compare(y) == (a * d - c * b).sign()
  expect (x.min(y), x.max(y)) == if a * d < c * b { (x, y) } else { (y, x) }
}

test "numbers outgrow an Int" {
  largest = Number.from_int(Int.max_value())
  expect largest.mul(largest).add(largest).div(largest) == largest.add(Number.from_int(1))
}
