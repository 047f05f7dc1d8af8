// Reads and prints Numbers, without rounding.

part of number

pub type BadNumber = malformed(Text) | too_long(Size)

BadNumber is Shown {
  fn text(self) -> Text {
    match self {
      :malformed(text) => "\"{text}\" isn't a number such as 9.98, 5e-3 or 1/3"
      :too_long(max_digits) => "a number's digits or exponent exceed max_digits ({max_digits})"
    }
  }
}

// Reads a decimal such as "9.98" or "-5e-3", or a quotient of two, such as "1/3". Without a limit
// on the digits and the exponent, a short text such as "1e99999999999" could fill the memory.
pub fn Number.new(text: Str, max_digits: Size = big.max_decimal_digits) -> Number fails BadNumber {
  (above, below) = text.cut('/')
  dividend = decimal.split(above.trim()) else fail :malformed(text)
  divisor = decimal.split((below else "1").trim()) else fail :malformed(text)
  from_written(dividend, max_digits).div(from_written(divisor, max_digits))
    else fail :malformed(text)
}

fn from_written(written: decimal.Written, max_digits: Size) -> Number fails BadNumber {
  (digits, exponent) = written.significant()
  if digits.is_empty() { return Number.from_int(0) }
  if digits.size > max_digits or exponent.abs() > max_digits { fail :too_long(max_digits) }

  magnitude = big.Nat.parse_decimal(digits, max_digits) else panic("these are all digits")
  significand = Integer.from_sign_and_magnitude(written.is_negative, magnitude)
  reduced(significand.mul(power_of_ten(max(exponent, 0))), power_of_ten(max(-exponent, 0)))
}

// A number prints as a decimal if that's exact, and otherwise as a quotient.
pub Number is Shown {
  fn text(self) -> Text {
    // If the denominator has only 2s and 5s as factors, it has fewer of each than it has bits.
    places = @denominator.magnitude.bit_length()
    scaled = @numerator.abs().mul(power_of_ten(places)).div_rem_truncated(@denominator)
      else panic("a denominator isn't 0")
    if not scaled.remainder.is_zero() { return "{@numerator}/{@denominator}" }

    sign = if @numerator.negative { "-" } else { "" }
    "{sign}{without_trailing_zeros(with_point(scaled.quotient.magnitude.decimal(), places))}"
  }
}

// Puts a point before the last few digits, with zeros in front if there are too few.
fn with_point(digits: Str, places: Size) -> Text {
  proved require is_all_digits(digits)
  claim digits_value(result) == digits_value(digits)
  claim places_shown(result) == places and not has_minus(result)

  if places == 0 { return digits }
  padded = digits.pad_start(places + 1, '0')
  proof padding_digits(digits, places + 1)
  point = padded.size - places
  proof adding_a_point(padded, point)
  "{padded[..point]}.{padded[point..]}"
}

// The figure has to have a point, which goes too if only zeros follow it.
fn without_trailing_zeros(figure: Str) -> Str {
  last = figure.bytes.find_last_where(byte => byte != '0') else panic("the figure has a point")
  figure[..last + 1].trim_suffix(".")
}

// Returns the nearest float, for display, or none if the number is too large for one.
pub fn Number.to_float(self) -> F64? { @numerator.divide_to_float(@denominator) }

fn power_of_ten(exponent: Size) -> Integer {
  claim result.value() > 0
  claim result.value() == Int(10).power(exponent)

  proof the_powers_agree(exponent)
  Integer.from_int(10).pow(exponent)
}

// `big` and std each have their own word for a power.
proof fn the_powers_agree(exponent: Int) {
  claim big.power(10, exponent) == Int(10).power(exponent)
}
