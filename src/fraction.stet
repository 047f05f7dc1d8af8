// Fractions as the claims see them, and the laws of arithmetic that the proofs need. None of this
// is compiled.

// These aren't reduced, so compare them by `equals`, and not by `==`.
pub spec data Fraction { top: Int, bottom: Int } where bottom > 0

pub spec fn whole(n: Int) -> Fraction { Fraction { top: n, bottom: 1 } }

pub spec fn Fraction.plus(self, other: Fraction) -> Fraction {
  opaque
  Fraction { top: @top * other.bottom + other.top * @bottom, bottom: @bottom * other.bottom }
}

pub spec fn Fraction.times(self, other: Fraction) -> Fraction {
  opaque
  Fraction { top: @top * other.top, bottom: @bottom * other.bottom }
}

pub spec fn Fraction.at_most(self, other: Fraction) -> Bool {
  opaque
  @top * other.bottom <= other.top * @bottom
}

pub spec fn Fraction.equals(self, other: Fraction) -> Bool {
  @at_most(other) and other.at_most(self)
}

pub proof fn order_is_total(a: Fraction, b: Fraction) {
  about a.at_most(b)
  claim a.at_most(b) or b.at_most(a)
}

pub proof fn order_is_transitive(a: Fraction, b: Fraction, c: Fraction) {
  about a.at_most(b), b.at_most(c)
  claim if a.at_most(b) and b.at_most(c) { a.at_most(c) }
}
