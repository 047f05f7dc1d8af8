// How an interval's ends follow from its midpoint and its radius.

part of interval

pub proof fn lies_around_its_midpoint(interval: Interval) {
  claim interval.is_around(interval.midpoint(), interval.radius())
  claim whole(0).at_most(interval.radius())

  over_one_bottom([
    interval.low.value(),
    interval.high.value(),
    interval.midpoint(),
    interval.radius(),
  ])
}

proof fn has_one_center(interval: Interval, center: Fraction, uncertainty: Fraction) {
  require interval.is_around(center, uncertainty)
  claim interval.midpoint() == center and interval.radius() == uncertainty

  over_one_bottom([center, uncertainty, interval.midpoint(), interval.radius()])
}

pub proof fn multiplying_the_ends(interval: Interval, factor: Fraction) {
  spec (center, reach) = (factor.times(interval.midpoint()), factor.abs().times(interval.radius()))
  spec (at_low, at_high) = (factor.times(interval.low.value()), factor.times(interval.high.value()))
  claim center.minus(reach).at_most(center.plus(reach))
  claim center.minus(reach) == if whole(0).at_most(factor) { at_low } else { at_high }
  claim center.plus(reach) == if whole(0).at_most(factor) { at_high } else { at_low }

  lies_around_its_midpoint(interval)
  scaling_keeps_order(factor, interval.low.value(), interval.high.value())
  distributing(factor, interval.midpoint(), interval.radius())
  distributing(factor, interval.midpoint(), interval.radius().negated())
  negating_a_product(factor, interval.radius())
  over_one_bottom([factor.times(interval.radius())])
}
