// Exact rational numbers of any size. A value that lies on a limit has to be seen to lie on it, so
// their arithmetic never rounds or overflows.

part number_text, number_rounding

import big { Integer }
import decimal
import ./figure {
  adding_a_minus, adding_a_point, are_just_enough, digits_value, has_minus, is_all_digits, is_close,
  is_faithful, missing_by_under_a_unit, padding_digits, places_shown, reading_a_decimal,
  units_shown, vanishes,
}
import ./fraction {
  Fraction, adding_ratios, canceling, comparing_ratios, multiplying_ratios, quotient, ratio_fits,
  whole,
}

// Always in lowest terms, so that `==` compares values.
pub type Number { pub readonly numerator: Integer, pub readonly denominator: Integer }
  claim @denominator.value() > 0

Number is Equal

pub spec fn Number.value(self) -> Fraction { quotient(@numerator.value(), @denominator.value()) }

pub fn Number.from_int(n: Int) -> Number {
  claim result.value() == whole(n)

  Number { numerator: Integer.from_int(n), denominator: Integer.from_int(1) }
}

// Returns none if the denominator is 0.
pub fn Number.from_ratio(numerator: Integer, denominator: Integer) -> Number? {
  claim (result is none) == (denominator.value() == 0)
  claim if result is some(number) {
    number.numerator.value() * denominator.value() == numerator.value() * number.denominator.value()
  }

  match denominator.compare(Integer.from_int(0)) {
    0 => none
    1 => reduced(numerator, denominator)
    else => reduced(numerator.neg(), denominator.neg())
  }
}

pub fn Number.add(self, other: Number) -> Number {
  claim result.value() == @value().plus(other.value())

  proof on_ratios(self, other)
  numerator = @numerator.mul(other.denominator).add(other.numerator.mul(@denominator))
  reduced(numerator, @denominator.mul(other.denominator))
}

pub fn Number.sub(self, other: Number) -> Number {
  claim result.value() == @value().minus(other.value())

  @add(other.neg())
}

pub fn Number.mul(self, other: Number) -> Number {
  claim result.value() == @value().times(other.value())

  proof on_ratios(self, other)
  reduced(@numerator.mul(other.numerator), @denominator.mul(other.denominator))
}

// Returns none if the divisor is 0.
pub fn Number.div(self, divisor: Number) -> Number? {
  claim (result is none) == (divisor.value() == whole(0))
  claim if result is some(number) { number.value().times(divisor.value()) == @value() }

  proof comparing_ratios(0, 1, divisor.numerator.value(), divisor.denominator.value())
  number =
    try Number.from_ratio(@numerator.mul(divisor.denominator), @denominator.mul(divisor.numerator))
  proof multiplying_back(number, divisor, self)
  number
}

pub fn Number.neg(self) -> Number {
  claim result.value() == @value().negated()

  Number { numerator: @numerator.neg(), denominator: copy @denominator }
}

pub fn Number.abs(self) -> Number {
  claim result.value() == @value().abs()

  proof comparing_ratios(0, 1, @numerator.value(), @denominator.value())
  Number { numerator: @numerator.abs(), denominator: @denominator }
}

// Returns -1, 0 or 1, as this number is less than, equal to or greater than the other.
pub fn Number.compare(self, other: Number) -> Int {
  claim (result <= 0) == @value().at_most(other.value())
  claim (result >= 0) == other.value().at_most(@value())

  proof on_ratios(self, other)
  @numerator.mul(other.denominator).compare(other.numerator.mul(@denominator))
}

// Returns -1, 0 or 1, as this number is negative, zero or positive.
pub fn Number.sign(self) -> Int {
  claim (result <= 0) == @value().at_most(whole(0))
  claim (result >= 0) == whole(0).at_most(@value())

  proof comparing_ratios(0, 1, @numerator.value(), @denominator.value())
  @numerator.compare(Integer.from_int(0))
}

pub fn Number.min(self, other: Number) -> Number {
  if @compare(other) <= 0 { self } else { other }
}

pub fn Number.max(self, other: Number) -> Number {
  if @compare(other) >= 0 { self } else { other }
}

fn reduced(numerator: Integer, denominator: Integer) -> Number {
  proved require denominator.value() > 0
  claim result.value() == quotient(numerator.value(), denominator.value())
  claim result.numerator.value() * denominator.value()
    == numerator.value() * result.denominator.value()

  common = numerator.magnitude.gcd(denominator.magnitude).to_integer()
  (top, bottom) = (exact_quotient(numerator, common), exact_quotient(denominator, common))
  proof canceling(top.value(), bottom.value(), common.value())
  Number { numerator: top, denominator: bottom }
}

// Returns the least common multiple of the numbers' denominators.
pub fn common_denominator(numbers: [Number]) -> Integer {
  claim result.value() > 0

  var common = Integer.from_int(1)
  for number in numbers {
    // Only the factors that it doesn't have already are multiplied in.
    overlap = common.magnitude.gcd(number.denominator.magnitude).to_integer()
    common = common.mul(exact_quotient(number.denominator, overlap))
  }

  common
}

// Returns the numerator that this number has over a multiple of its denominator.
internal fn Number.numerator_over(self, common: Integer) -> Integer {
  claim result.value() * @denominator.value() == @numerator.value() * common.value()
  claim if common.value() > 0 { quotient(result.value(), common.value()) == @value() } by {
    comparing_ratios(result.value(), common.value(), @numerator.value(), @denominator.value())
  }

  @numerator.mul(exact_quotient(common, @denominator))
}

// Divides a number by one of its factors.
pub fn exact_quotient(multiple: Integer, factor: Integer) -> Integer {
  claim factor.value() != 0 and result.value() * factor.value() == multiple.value()

  division = multiple.div_rem_truncated(factor) else panic("a factor isn't 0")
  if not division.remainder.is_zero() { panic("a factor leaves no remainder") }
  division.quotient
}

proof fn on_ratios(x: Number, y: Number) {
  spec (a, b) = (x.numerator.value(), x.denominator.value())
  spec (c, d) = (y.numerator.value(), y.denominator.value())
  claim x.value().plus(y.value()) == quotient(a * d + c * b, b * d)
  claim x.value().times(y.value()) == quotient(a * c, b * d)
  claim x.value().at_most(y.value()) == (a * d <= c * b)
  claim y.value().at_most(x.value()) == (c * b <= a * d)

  adding_ratios(a, b, c, d)
  multiplying_ratios(a, b, c, d)
  comparing_ratios(a, b, c, d)
}

proof fn multiplying_back(share: Number, divisor: Number, dividend: Number) {
  spec top = share.numerator.value() * divisor.numerator.value()
  spec bottom = share.denominator.value() * divisor.denominator.value()

  require top * dividend.denominator.value() == dividend.numerator.value() * bottom

  claim share.value().times(divisor.value()) == dividend.value()

  on_ratios(share, divisor)
  comparing_ratios(top, bottom, dividend.numerator.value(), dividend.denominator.value())
}
