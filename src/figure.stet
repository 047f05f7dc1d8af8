// What a printed figure such as "-0.020" means to its reader. None of this is compiled.

part figure_lemmas

import ./fraction { Fraction, adding_ratios, comparing_ratios, quotient, whole }

// The figure has these places, and is less than a unit of the last from the exact value. If the
// value fits in them, it's shown exactly.
pub spec fn is_faithful(figure: [u8], exact: Fraction, places: Int) -> Bool {
  places_shown(figure) == places and is_close(value_shown(figure), exact, Int(10).power(places))
}

// The same for a value that's shown in units of 1 / scale.
pub spec fn is_close(shown: Fraction, exact: Fraction, scale: Int) -> Bool {
  opaque

  require scale > 0

  unit = quotient(1, scale)
  shown.below(exact.plus(unit))
    and exact.below(shown.plus(unit))
    and if exact.fits(scale) { shown == exact }
}

// The places are those asked for, or the fewest beyond them at which the value doesn't vanish.
pub spec fn are_just_enough(places: Int, asked: Int, exact: Fraction) -> Bool {
  not vanishes(exact, places)
    and (places == asked or (places > asked and vanishes(exact, places - 1)))
}

// Whether a value that isn't zero would round down to zero.
pub spec fn vanishes(exact: Fraction, places: Int) -> Bool {
  whole(0).below(exact) and exact.below(quotient(1, Int(10).power(places)))
}

pub spec fn value_shown(figure: [u8]) -> Fraction {
  quotient(units_shown(figure), Int(10).power(places_shown(figure)))
}

// The figure's value in units of its last place.
pub spec fn units_shown(figure: [u8]) -> Int {
  if has_minus(figure) { -digits_value(figure) } else { digits_value(figure) }
}

pub spec fn has_minus(figure: [u8]) -> Bool { figure.size > 0 and figure[0] == '-' }

pub spec fn places_shown(figure: [u8]) -> Int {
  point = figure.find_where(byte => byte == '.') else return 0
  figure.size - point - 1
}

// The whole number that's left when all but the digits are struck out.
pub spec fn digits_value(text: [u8]) -> Int {
  last = text.last() else return 0
  rest = digits_value(text[..text.size - 1])
  if '0' <= last <= '9' { 10 * rest + digit_of(last) } else { rest }
}

pub spec fn is_all_digits(text: [u8]) -> Bool {
  every byte in text { '0' <= byte <= '9' }
}
