import big { Integer }

type Divisor = Int where 1 <= it <= 1000

fn ratio(numerator: Int, denominator: Int) -> Number {
  Number.from_ratio(Integer.from_int(numerator), Integer.from_int(denominator))
    else panic("the denominator isn't 0")
}

expect ratio(1, 10).add(ratio(2, 10)) == ratio(3, 10)
expect ratio(3, -6) == ratio(-1, 2)
expect ratio(1, 2).div(ratio(0, 5)) is none

test "equal values are equal numbers" (a: i16, b: Divisor, factor: Divisor) {
  expect ratio(a * factor, b * factor) == ratio(a, b)
}

test "arithmetic agrees with the rules for fractions" (a: i16, b: Divisor, c: i16, d: Divisor) {
  (x, y) = (ratio(a, b), ratio(c, d))
  expect x.add(y) == ratio(a * d + c * b, b * d)
  expect x.sub(y) == ratio(a * d - c * b, b * d)
  expect x.mul(y) == ratio(Int(a) * c, b * d)
  expect c == 0 or x.div(y) == ratio(a * d, b * c)
  expect x.abs() == ratio(Int(a).abs(), b)
  expect x.compare(y) == (a * d - c * b).sign()
  expect (x.min(y), x.max(y)) == if a * d < c * b { (x, y) } else { (y, x) }
}

test "numbers outgrow an Int" {
  largest = Number.from_int(Int.max_value())
  expect largest.mul(largest).add(largest).div(largest) == largest.add(Number.from_int(1))
}

expect Number("9.98") == ratio(499, 50)
expect Number(" -5e-3 ") == ratio(-1, 200)
expect Number("1.2E3") == ratio(1200, 1)
expect Number("1 / 25.4") == ratio(5, 127)
expect Number("-0.0") == ratio(0, 1)
expect Number("1/4").to_float() == 0.25

test "a number that's too large for a float has none, and one that's too small is 0" {
  expect Number(each("1e400", "-1e400")).to_float() is none
  expect Number("1e-400").to_float() == 0.0
}

test "what isn't a number is refused" {
  text = each("", " ", "ten", "1,5", "1/0", "1/", "/2", "1/2/3", "inf", "NaN", "1e")
  expect Number(text) fails :malformed(_)
}

test "a refusal gives the text, or the limit that it broke" {
  messages =
    ["ten", "1e9"].map(text => { "{Number(text, max_digits: 5)}" } catch problem { "{problem}" })
  expect messages == [
    `"ten" isn't a number such as 9.98, 5e-3 or 1/3`,
    "a number's digits or exponent exceed max_digits (5)",
  ]
}

test "a number is the same however it's written" (thousandths: i32, divisor: Divisor) {
  (sign, size) = (if thousandths < 0 { "-" } else { "" }, Int(thousandths).abs())
  decimal_text = "{sign}{size / 1000}.{(size % 1000).zero_pad(3)}"
  expect Number(decimal_text) == ratio(thousandths, 1000)
  expect Number("{thousandths}e-3") == ratio(thousandths, 1000)
  expect Number("{decimal_text}e5") == ratio(Int(thousandths) * 100, 1)
  expect Number("{decimal_text}/-{divisor}") == ratio(thousandths, -1000 * divisor)
}

test "a huge number is refused, unless the caller allows it" {
  expect Number(each("1e99999999999", "1e-99999999999999999999999", "1/1e5001")) fails :too_long(
    5000
  )
  expect Number("1".repeat(5001)) fails :too_long(5000)
  expect Number("1e6000", max_digits: 6000) == Number("1e3000").mul(Number("1e3000"))
}

test "the limit on an exponent counts from the last significant digit" {
  expect Number(each("1e5000", "1.5e5001", "1e-5000", "10e-5001")) succeeds
  expect Number(each("10e5000", "1.5e-5000")) fails :too_long(5000)
}

test "numbers print as people write them" {
  text = each("0", "1", "10", "-1200", "9.98", "-0.05", "0.0009765625", "1/3", "-7/30")
  expect "{Number(text)}" == text
}

test "what's printed reads back the same" (numerator: Int, denominator: Divisor) {
  number = ratio(numerator, denominator)
  expect Number("{number}") == number
}
