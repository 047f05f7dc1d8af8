// Which values the readings allow, as their uncertainties are multiplied by a factor.

part of readings

pub proof fn what_a_scaling_allows(scaled: Readings, readings: Readings, factor: Fraction) {
  require scaled.is_scaling_of(readings, factor)
  claim every values: Values { scaled.allow(values) == readings.allow_at(factor, values) }

  prove every interval: Interval { interval.is_around(interval.midpoint(), interval.radius()) } by {
    lies_around_its_midpoint(interval)
  }
}

pub proof fn a_factor_of_one_changes_nothing(readings: Readings) {
  claim every values: Values {
    readings.allow(values) == readings.allow_at(whole(1), values)
  }

  what_a_scaling_allows(readings, readings, whole(1))
}

pub proof fn a_larger_factor_allows_more(readings: Readings, small: Fraction, large: Fraction) {
  claim every values: Values {
    if small.at_most(large) and readings.allow_at(small, values) {
      readings.allow_at(large, values)
    }
  }

  if small.at_most(large) {
    prove every interval: Interval {
      interval.midpoint()
          .minus(interval.radius().times(large))
          .at_most(interval.midpoint().minus(interval.radius().times(small)))
        and interval.midpoint()
          .plus(interval.radius().times(small))
          .at_most(interval.midpoint().plus(interval.radius().times(large)))
    } by {
      lies_around_its_midpoint(interval)
      scaling_keeps_order(interval.radius(), small, large)
      over_one_bottom([
        interval.midpoint(),
        interval.radius().times(small),
        interval.radius().times(large),
      ])
    }
  }
}

proof fn centers_have_no_error(readings: Readings, values: Values) {
  require every quantity, interval in readings.intervals {
    values.get(quantity) is some(number) and number.value() == interval.midpoint()
  }

  claim readings.allow_at(whole(0), values)

  prove every interval: Interval {
    interval.midpoint().is_within(interval.radius().times(whole(0)), of: interval.midpoint())
  } by {
    zero_and_one(interval.radius())
    over_one_bottom([interval.midpoint()])
  }
}
