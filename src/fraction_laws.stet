// The laws of arithmetic that the proofs need.

part of fraction

// Fractions that have one bottom add and compare as their tops do, and the prover is good at whole
// numbers. So after this step, it can work out any fact about their sums, differences and order.
pub proof fn over_one_bottom(fractions: [Fraction]) {
  claim whole(0).fits(common_bottom(fractions)) and whole(0).top_over(common_bottom(fractions)) == 0
  claim every each in fractions { each.fits(common_bottom(fractions)) }

  if fractions.last() is some(last) {
    rest = fractions[..fractions.size - 1]
    over_one_bottom(rest)
    canceling(last.top, last.bottom, common_bottom(rest))
    ratio_fits(last.top * common_bottom(rest), common_bottom(fractions))
    prove every each in rest { each.fits(common_bottom(fractions)) } by {
      canceling(each.top_over(common_bottom(rest)), common_bottom(rest), last.bottom)
    }
  }

  canceling(0, 1, common_bottom(fractions))
}

spec fn common_bottom(fractions: [Fraction]) -> Int {
  opaque

  claim result > 0

  last = fractions.last() else return 1
  common_bottom(fractions[..fractions.size - 1]) * last.bottom
}

// Whether this fraction can be written with that bottom.
pub spec fn Fraction.fits(self, bottom: Int) -> Bool {
  opaque
  bottom > 0 and self == quotient(@top_over(bottom), bottom)
}

pub spec fn Fraction.top_over(self, bottom: Int) -> Int {
  opaque
  @top * bottom / @bottom
}

proof fn is_its_own_ratio(a: Fraction) { claim a == quotient(a.top, a.bottom) }

pub proof fn ratio_fits(top: Int, bottom: Int) {
  require bottom > 0
  claim quotient(top, bottom).top_over(bottom) == top and quotient(top, bottom).fits(bottom)

  ratio_keeps_value(top, bottom)
}

proof fn comparing_tops(a: Fraction, b: Fraction, bottom: Int) {
  about a.at_most(b), a.fits(bottom)
  claim if a.fits(bottom) and b.fits(bottom) {
    a.at_most(b) == (a.top_over(bottom) <= b.top_over(bottom))
  } by {
    comparing_ratios(a.top_over(bottom), bottom, b.top_over(bottom), bottom)
  }
}

proof fn equal_tops(a: Fraction, b: Fraction, bottom: Int) {
  about a.fits(bottom), b.fits(bottom)
  claim if a.fits(bottom) and b.fits(bottom) and a.top_over(bottom) == b.top_over(bottom) { a == b }
}

proof fn adding_tops(a: Fraction, b: Fraction, bottom: Int) {
  about a.plus(b), a.fits(bottom)
  claim if a.fits(bottom) and b.fits(bottom) {
    a.plus(b).fits(bottom) and a.plus(b).top_over(bottom) == a.top_over(bottom) + b.top_over(bottom)
  } by {
    adding_ratios(a.top_over(bottom), bottom, b.top_over(bottom), bottom)
    canceling(a.top_over(bottom) + b.top_over(bottom), bottom, bottom)
    ratio_fits(a.top_over(bottom) + b.top_over(bottom), bottom)
  }
}

proof fn negating_a_top(a: Fraction, bottom: Int) {
  about a.negated(), a.fits(bottom)
  claim if a.fits(bottom) {
    a.negated().fits(bottom) and a.negated().top_over(bottom) == -a.top_over(bottom)
  } by {
    multiplying_ratios(-1, 1, a.top_over(bottom), bottom)
    ratio_fits(-a.top_over(bottom), bottom)
  }
}

pub proof fn adding_keeps_order(a: Fraction, b: Fraction, c: Fraction, d: Fraction) {
  claim if a.at_most(b) and c.at_most(d) { a.plus(c).at_most(b.plus(d)) }
  claim if a.below(b) and c.at_most(d) { a.plus(c).below(b.plus(d)) }
  claim if a.at_most(b) and c.below(d) { a.plus(c).below(b.plus(d)) }

  over_one_bottom([a, b, c, d])
}

pub proof fn zero_and_one(a: Fraction) {
  claim whole(0).times(a) == whole(0) and a.times(whole(0)) == whole(0)
  claim whole(1).times(a) == a and a.times(whole(1)) == a
  claim whole(0).below(whole(1))

  is_its_own_ratio(a)
  multiplying_ratios(0, 1, a.top, a.bottom)
  multiplying_ratios(1, 1, a.top, a.bottom)
  canceling(0, 1, a.bottom)
}

pub proof fn commuting(a: Fraction, b: Fraction) { claim a.times(b) == b.times(a) }

pub proof fn regrouping(a: Fraction, b: Fraction, c: Fraction) {
  claim a.times(b).times(c) == a.times(b.times(c))

  multiplying_ratios(a.top * b.top, a.bottom * b.bottom, c.top, c.bottom)
  multiplying_ratios(a.top, a.bottom, b.top * c.top, b.bottom * c.bottom)
}

pub proof fn distributing(factor: Fraction, a: Fraction, b: Fraction) {
  claim factor.times(a.plus(b)) == factor.times(a).plus(factor.times(b))
  claim a.plus(b).times(factor) == a.times(factor).plus(b.times(factor))

  over_one_bottom([a, b])
  scaling_a_top(factor, a, common_bottom([a, b]))
  scaling_a_top(factor, b, common_bottom([a, b]))
  scaling_a_top(factor, a.plus(b), common_bottom([a, b]))
}

pub proof fn negating_a_product(a: Fraction, b: Fraction) {
  claim a.negated().times(b) == a.times(b).negated()
    and a.times(b.negated()) == a.times(b).negated()

  regrouping(a, whole(-1), b)
}

pub proof fn scaling_keeps_order(factor: Fraction, a: Fraction, b: Fraction) {
  claim if a.at_most(b) and whole(0).at_most(factor) { factor.times(a).at_most(factor.times(b)) }
  claim if a.at_most(b) and factor.at_most(whole(0)) { factor.times(b).at_most(factor.times(a)) }
  claim if a.below(b) and whole(0).below(factor) { factor.times(a).below(factor.times(b)) }
  claim if a.below(b) and factor.below(whole(0)) { factor.times(b).below(factor.times(a)) }

  over_one_bottom([a, b])
  scaling_a_top(factor, a, common_bottom([a, b]))
  scaling_a_top(factor, b, common_bottom([a, b]))
  is_its_own_ratio(factor)
  comparing_ratios(0, 1, factor.top, factor.bottom)
}

proof fn scaling_a_top(factor: Fraction, a: Fraction, bottom: Int) {
  require a.fits(bottom)
  claim factor.times(a).fits(factor.bottom * bottom)
  claim factor.times(a).top_over(factor.bottom * bottom) == factor.top * a.top_over(bottom)
  claim a.times(factor) == factor.times(a)

  multiplying_ratios(factor.top, factor.bottom, a.top_over(bottom), bottom)
  ratio_fits(factor.top * a.top_over(bottom), factor.bottom * bottom)
}

pub proof fn scaling_a_distance(
  factor: Fraction,
  value: Fraction,
  distance: Fraction,
  center: Fraction,
) {
  require value.is_within(distance, of: center)
  claim factor.times(value).is_within(factor.abs().times(distance), of: factor.times(center))

  scaling_keeps_order(factor, center.minus(distance), value)
  scaling_keeps_order(factor, value, center.plus(distance))
  distributing(factor, center, distance)
  distributing(factor, center, distance.negated())
  negating_a_product(factor, distance)
  over_one_bottom([factor.times(distance)])
}

pub proof fn adding_distances(
  a: Fraction,
  a_distance: Fraction,
  a_center: Fraction,
  b: Fraction,
  b_distance: Fraction,
  b_center: Fraction,
) {
  require a.is_within(a_distance, of: a_center) and b.is_within(b_distance, of: b_center)
  claim a.plus(b).is_within(a_distance.plus(b_distance), of: a_center.plus(b_center))

  over_one_bottom([a, a_distance, a_center, b, b_distance, b_center])
}
