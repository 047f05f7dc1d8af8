// Why a figure reads as the count of units that it was printed from, and why that's close enough.

part of figure

pub proof fn reading_a_decimal(n: Int) {
  require n >= 0
  decreases n
  claim is_all_digits(decimal(n)) and digits_value(decimal(n)) == n

  if n >= 10 { reading_a_decimal(n / 10) }
}

pub proof fn padding_digits(digits: [u8], width: Int) {
  require is_all_digits(digits)
  claim is_all_digits(digits.pad_start(width, '0'))
  claim digits_value(digits.pad_start(width, '0')) == digits_value(digits)
}

pub proof fn adding_a_point(digits: [u8], point: Int) {
  require is_all_digits(digits) and 0 <= point <= digits.size

  spec figure = digits[..point] + ['.'] + digits[point..]
  claim digits_value(figure) == digits_value(digits)
  claim places_shown(figure) == digits.size - point and not has_minus(figure)
}

pub proof fn adding_a_minus(figure: [u8]) {
  claim units_shown(['-'] + figure) == -digits_value(figure)
  claim places_shown(['-'] + figure) == places_shown(figure)
}

pub proof fn missing_by_under_a_unit(units: Int, scale: Int, top: Int, bottom: Int) {
  require scale > 0 and -bottom < units * bottom - top * scale < bottom
  claim is_close(quotient(units, scale), quotient(top, bottom), scale)

  adding_ratios(top, bottom, 1, scale)
  comparing_ratios(units, scale, top * scale + bottom, bottom * scale)
  comparing_ratios(top, bottom, units + 1, scale)

  // A value that fits is a whole count of units too, and two counts under a unit apart are equal.
  comparing_ratios(top, bottom, quotient(top, bottom).top_over(scale), scale)
}
