// The values that a measured quantity may really have.

part interval_lemmas

import ./fraction {
  Fraction, adding_keeps_order, adding_ratios, distributing, negating_a_product, over_one_bottom,
  scaling_keeps_order, whole, zero_and_one,
}
import ./number { Number }

// Both ends are included.
pub type Interval { pub readonly low: Number, pub readonly high: Number }
  claim @low.value().at_most(@high.value())

Interval is Equal

pub Interval is Shown {
  fn text(self) -> Text { "[{@low}, {@high}]" }
}

pub data EmptyInterval { low: Number, high: Number }

EmptyInterval is Shown {
  fn text(self) -> Text { "an interval can't run from {@low} down to {@high}" }
}

pub spec fn Interval.contains(self, value: Fraction) -> Bool {
  @low.value().at_most(value) and value.at_most(@high.value())
}

// Claims call an interval's center its midpoint, and its uncertainty its radius.
pub spec fn Interval.midpoint(self) -> Fraction {
  opaque
  @low.value().plus(@high.value()).half()
}

pub spec fn Interval.radius(self) -> Fraction {
  opaque
  @high.value().minus(@low.value()).half()
}

// Whether this is the center, give or take the uncertainty.
pub spec fn Interval.is_around(self, center: Fraction, uncertainty: Fraction) -> Bool {
  @low.value() == center.minus(uncertainty) and @high.value() == center.plus(uncertainty)
}

pub fn Interval.new(take low: Number, take high: Number) -> Interval fails EmptyInterval {
  claim succeeds == (old low).value().at_most((old high).value())
  claim if succeeds { result.low == old low and result.high == old high }

  if low.compare(high) > 0 { fail EmptyInterval { low, high } }
  Interval { low, high }
}

// Returns the center, give or take the uncertainty. It fails if the uncertainty is negative.
pub fn Interval.around(center: Number, uncertainty: Number) -> Interval fails EmptyInterval {
  claim succeeds == whole(0).at_most(uncertainty.value())
  claim if succeeds { result.is_around(center.value(), uncertainty.value()) }
  claim if succeeds {
    result.midpoint() == center.value() and result.radius() == uncertainty.value()
  } by {
    has_one_center(result, center.value(), uncertainty.value())
  }

  proof over_one_bottom([center.value(), uncertainty.value()])
  Interval(center.sub(uncertainty), center.add(uncertainty))
}

pub fn Interval.exactly(value: Number) -> Interval {
  claim result.low == value and result.high == value
  claim result.midpoint() == value.value() and result.radius() == whole(0) by {
    over_one_bottom([value.value()])
    has_one_center(result, value.value(), whole(0))
  }

  Interval { low: value, high: value }
}

pub fn Interval.center(self) -> Number {
  claim result.value() == @midpoint()

  half(@low.add(@high))
}

// The distance from the center to either end.
pub fn Interval.uncertainty(self) -> Number {
  claim result.value() == @radius()

  half(@high.sub(@low))
}

pub fn Interval.has(self, number: Number) -> Bool {
  claim result == @contains(number.value())

  @low.compare(number) <= 0 and number.compare(@high) <= 0
}

// Returns the values that are in both intervals, or none if there aren't any.
pub fn Interval.intersection(self, other: Interval) -> Interval? {
  claim every value: Fraction {
    (result is some(both) and both.contains(value)) == (@contains(value) and other.contains(value))
  }

  (low, high) = (@low.max(other.low), @high.min(other.high))
  if low.compare(high) <= 0 { Interval { low, high } } else { none }
}

// Returns the range of the sum of a value from each interval.
pub fn Interval.add(self, other: Interval) -> Interval {
  claim every a: Fraction {
    every b: Fraction {
      if @contains(a) and other.contains(b) { result.contains(a.plus(b)) }
    }
  } by {
    adding_keeps_order(@low.value(), a, other.low.value(), b)
    adding_keeps_order(a, @high.value(), b, other.high.value())
  }

  claim result.midpoint() == @midpoint().plus(other.midpoint())
      and result.radius() == @radius().plus(other.radius()) by {
    lies_around_its_midpoint(self)
    lies_around_its_midpoint(other)
    over_one_bottom([@midpoint(), @radius(), other.midpoint(), other.radius()])
    has_one_center(result, @midpoint().plus(other.midpoint()), @radius().plus(other.radius()))
  }

  proof adding_keeps_order(@low.value(), @high.value(), other.low.value(), other.high.value())
  Interval { low: @low.add(other.low), high: @high.add(other.high) }
}

// Returns the range of a value from this interval times the factor.
pub fn Interval.mul(self, factor: Number) -> Interval {
  claim every a: Fraction {
    if @contains(a) { result.contains(factor.value().times(a)) }
  } by {
    scaling_keeps_order(factor.value(), @low.value(), a)
    scaling_keeps_order(factor.value(), a, @high.value())
  }

  claim result.midpoint() == factor.value().times(@midpoint())
      and result.radius() == factor.value().abs().times(@radius()) by {
    multiplying_the_ends(self, factor.value())
    has_one_center(result, factor.value().times(@midpoint()), factor.value().abs().times(@radius()))
  }

  (at_low, at_high) = (factor.mul(@low), factor.mul(@high))
  Interval { low: at_low.min(at_high), high: at_low.max(at_high) }
}

fn half(number: Number) -> Number {
  claim result.value() == number.value().half() by {
    distributing(result.value(), whole(1), whole(1))
    zero_and_one(result.value())
    over_one_bottom([result.value(), number.value().half()])
  }

  number.div(Number.from_int(2)) else panic("2 isn't 0")
}
