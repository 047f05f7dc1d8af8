// Fractions as the claims see them, and the laws of arithmetic that the proofs need. None of this
// is compiled.

// These aren't reduced, so compare them by `equals`, and not by `==`.
pub spec data Fraction { top: Int, bottom: Int } where bottom > 0

pub spec fn whole(n: Int) -> Fraction { Fraction { top: n, bottom: 1 } }

pub spec fn Fraction.plus(self, other: Fraction) -> Fraction {
  opaque
  Fraction { top: @top * other.bottom + other.top * @bottom, bottom: @bottom * other.bottom }
}

pub spec fn Fraction.times(self, other: Fraction) -> Fraction {
  opaque
  Fraction { top: @top * other.top, bottom: @bottom * other.bottom }
}

pub spec fn Fraction.at_most(self, other: Fraction) -> Bool {
  opaque
  @top * other.bottom <= other.top * @bottom
}

pub spec fn Fraction.below(self, other: Fraction) -> Bool { not other.at_most(self) }

pub spec fn Fraction.equals(self, other: Fraction) -> Bool {
  @at_most(other) and other.at_most(self)
}

pub proof fn order_is_total(a: Fraction, b: Fraction) {
  about a.at_most(b)
  claim a.at_most(b) or b.at_most(a)
}

pub proof fn order_is_transitive(a: Fraction, b: Fraction, c: Fraction) {
  about a.at_most(b), b.at_most(c)
  claim if a.at_most(b) and b.at_most(c) { a.at_most(c) }
}

// How far a is below b, times both of their bottoms.
spec fn gap(a: Fraction, b: Fraction) -> Int { b.top * a.bottom - a.top * b.bottom }

pub proof fn adding_keeps_order(a: Fraction, b: Fraction, c: Fraction, d: Fraction) {
  claim if a.at_most(b) and c.at_most(d) { a.plus(c).at_most(b.plus(d)) }
  claim if a.below(b) and c.at_most(d) { a.plus(c).below(b.plus(d)) }
  claim if a.at_most(b) and c.below(d) { a.plus(c).below(b.plus(d)) }

  prove gap(a.plus(c), b.plus(d))
    == gap(a, b) * (c.bottom * d.bottom) + gap(c, d) * (a.bottom * b.bottom)
}

pub proof fn scaling_keeps_order(factor: Fraction, a: Fraction, b: Fraction) {
  claim if a.at_most(b) and whole(0).at_most(factor) { factor.times(a).at_most(factor.times(b)) }
  claim if a.at_most(b) and factor.at_most(whole(0)) { factor.times(b).at_most(factor.times(a)) }
  claim if a.below(b) and whole(0).below(factor) { factor.times(a).below(factor.times(b)) }
  claim if a.below(b) and factor.below(whole(0)) { factor.times(b).below(factor.times(a)) }

  prove gap(factor.times(a), factor.times(b)) == gap(a, b) * (factor.top * factor.bottom)
}

pub proof fn adding_equals(a: Fraction, b: Fraction, c: Fraction, d: Fraction) {
  claim if a.equals(b) and c.equals(d) { a.plus(c).equals(b.plus(d)) }
}

pub proof fn multiplying_equals(a: Fraction, b: Fraction, factor: Fraction) {
  claim if a.equals(b) { a.times(factor).equals(b.times(factor)) }
}

pub proof fn regrouping(a: Fraction, b: Fraction, c: Fraction) {
  claim a.plus(b).plus(c) == a.plus(b.plus(c))
  claim a.plus(b).plus(c) == a.plus(c).plus(b)
  claim a.times(b).times(c) == a.times(b.times(c))
}

pub proof fn distributing(factor: Fraction, a: Fraction, b: Fraction) {
  claim factor.times(a.plus(b)).equals(factor.times(a).plus(factor.times(b)))
  claim a.plus(b).times(factor).equals(a.times(factor).plus(b.times(factor)))
}
