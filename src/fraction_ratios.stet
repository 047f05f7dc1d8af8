// Reducing a ratio to lowest terms doesn't change how it compares, adds or multiplies.

part of fraction

proof fn gcd_of_multiples(a: Int, b: Int, factor: Int) {
  require b >= 0 and factor > 0
  decreases b
  claim gcd(a * factor, b * factor) == gcd(a, b) * factor

  if b > 0 {
    prove a * factor == a.floor_div(b) * (b * factor) + a.floor_mod(b) * factor
    gcd_of_multiples(b, a.floor_mod(b), factor)
  }
}

// What's left of each number once their greatest common divisor is taken out.
spec fn cofactors(a: Int, b: Int) -> (Int, Int) {
  opaque

  require b > 0 or (b == 0 and a > 0)
  decreases b
  claim gcd(a, b) > 0 and a == result.0 * gcd(a, b) and b == result.1 * gcd(a, b)

  if b == 0 { return (1, 0) }
  (of_b, of_rest) = cofactors(b, a.floor_mod(b))
  (a.floor_div(b) * of_b + of_rest, of_b)
}

proof fn lowest_terms(top: Int, bottom: Int) {
  require bottom > 0

  spec common = gcd(top, bottom)
  claim common > 0 and top / common * common == top and bottom / common * common == bottom
  claim bottom / common > 0 and gcd(top / common, bottom / common) == 1

  (of_top, of_bottom) = cofactors(top, bottom)
  prove top / common == of_top and bottom / common == of_bottom
  gcd_of_multiples(of_top, of_bottom, common)
}

proof fn ratio_keeps_value(top: Int, bottom: Int) {
  require bottom > 0

  spec common = gcd(top, bottom)
  claim common > 0
  claim quotient(top, bottom).top * common == top
    and quotient(top, bottom).bottom * common == bottom

  lowest_terms(top, bottom)
}

pub proof fn order_is_total(a: Fraction, b: Fraction) {
  about a.at_most(b)
  claim a.at_most(b) or b.at_most(a)
  claim (a.at_most(b) and b.at_most(a)) == (a == b)

  gcd_of_multiples(a.top, a.bottom, b.bottom)
  gcd_of_multiples(b.top, b.bottom, a.bottom)
}

pub proof fn order_is_transitive(a: Fraction, b: Fraction, c: Fraction) {
  about a.at_most(b), b.at_most(c)
  claim if a.at_most(b) and b.at_most(c) { a.at_most(c) }
}

pub proof fn comparing_ratios(a: Int, b: Int, c: Int, d: Int) {
  require b > 0 and d > 0
  claim quotient(a, b).at_most(quotient(c, d)) == (a * d <= c * b)
  claim quotient(c, d).at_most(quotient(a, b)) == (c * b <= a * d)

  ratio_keeps_value(a, b)
  ratio_keeps_value(c, d)
}

pub proof fn canceling(top: Int, bottom: Int, factor: Int) {
  require bottom > 0 and factor > 0
  claim quotient(top * factor, bottom * factor) == quotient(top, bottom)

  comparing_ratios(top * factor, bottom * factor, top, bottom)
}

pub proof fn adding_ratios(a: Int, b: Int, c: Int, d: Int) {
  require b > 0 and d > 0
  claim quotient(a, b).plus(quotient(c, d)) == quotient(a * d + c * b, b * d)

  ratio_keeps_value(a, b)
  ratio_keeps_value(c, d)
  (x, y) = (quotient(a, b), quotient(c, d))
  canceling(x.top * y.bottom + y.top * x.bottom, x.bottom * y.bottom, gcd(a, b) * gcd(c, d))
}

pub proof fn multiplying_ratios(a: Int, b: Int, c: Int, d: Int) {
  require b > 0 and d > 0
  claim quotient(a, b).times(quotient(c, d)) == quotient(a * c, b * d)

  ratio_keeps_value(a, b)
  ratio_keeps_value(c, d)
  (x, y) = (quotient(a, b), quotient(c, d))
  canceling(x.top * y.top, x.bottom * y.bottom, gcd(a, b) * gcd(c, d))
}
