// Fractions as the claims see them. None of this is compiled.

part fraction_laws, fraction_ratios

// Always in lowest terms, so that `==` compares values, and a proof can put one fraction in place
// of an equal one.
pub spec type Fraction { pub readonly top: Int, pub readonly bottom: Int }
  where bottom > 0 and gcd(top, bottom) == 1

pub spec fn quotient(top: Int, bottom: Int) -> Fraction {
  opaque

  require bottom > 0

  common = gcd(top, bottom)
  lowest_terms(top, bottom)
  Fraction { top: top / common, bottom: bottom / common }
}

pub spec fn whole(n: Int) -> Fraction { quotient(n, 1) }

pub spec fn Fraction.plus(self, other: Fraction) -> Fraction {
  opaque
  quotient(@top * other.bottom + other.top * @bottom, @bottom * other.bottom)
}

pub spec fn Fraction.times(self, other: Fraction) -> Fraction {
  opaque
  quotient(@top * other.top, @bottom * other.bottom)
}

pub spec fn Fraction.at_most(self, other: Fraction) -> Bool {
  opaque
  @top * other.bottom <= other.top * @bottom
}

pub spec fn Fraction.below(self, other: Fraction) -> Bool { not other.at_most(self) }

pub spec fn Fraction.negated(self) -> Fraction { whole(-1).times(self) }

pub spec fn Fraction.minus(self, other: Fraction) -> Fraction { @plus(other.negated()) }

pub spec fn Fraction.is_within(self, distance: Fraction, of: Fraction) -> Bool {
  of.minus(distance).at_most(self) and @at_most(of.plus(distance))
}

pub spec fn Fraction.abs(self) -> Fraction {
  claim whole(0).at_most(result) by { over_one_bottom([self]) }

  if whole(0).at_most(self) { self } else { @negated() }
}

pub spec fn Fraction.half(self) -> Fraction {
  opaque

  claim result.plus(result) == self

  is_its_own_ratio(self)
  adding_ratios(@top, 2 * @bottom, @top, 2 * @bottom)
  canceling(@top, @bottom, 4 * @bottom)
  quotient(@top, 2 * @bottom)
}

spec fn gcd(a: Int, b: Int) -> Int {
  opaque

  decreases max(b, 0)

  if b <= 0 { a } else { gcd(b, a.floor_mod(b)) }
}
