// Why a limit's standing changes just where its range reaches its bound.

part of settling

proof fn reaching_the_bound(threshold: Fraction, limit: Limit, readings: Readings) {
  spec (center, radius) = (limit.sum.midpoint(readings), limit.sum.radius(readings))

  require every quantity, _ in limit.sum.weights { readings.intervals.has(quantity) }
  require whole(0).below(radius) and threshold.times(radius) == limit.margin_at(center).abs()

  claim whole(0).at_most(threshold)
  claim is_decided_below(threshold, limit, readings) and opens_above(threshold, limit, readings)

  commuting(threshold, radius)
  zero_and_one(radius)
  prove every factor: Fraction {
    if threshold.below(factor) { limit.splits(center, radius.times(factor)) }
  } by {
    scaling_keeps_order(radius, threshold, factor)
    splitting_past_the_margin(limit, center, radius.times(factor))
  }

  prove every values: Values {
    every factor: Fraction {
      if factor.below(threshold) and readings.allow_at(factor, values) {
        limit.holds(values) == limit.holds_at(center)
      }
    }
  } by {
    scaling_keeps_order(radius, factor, threshold)
    staying_within_a_scaled_range(limit.sum.weights.entry_list(), readings, factor, values)
    over_one_bottom([center, radius.times(factor), limit.sum.at(values), limit.bound.value()])
  }
}

pub proof fn shrinking_allows_nothing_new(readings: Readings) {
  claim every values: Values {
    every factor: Fraction {
      if factor.at_most(whole(1)) and readings.allow_at(factor, values) { readings.allow(values) }
    }
  } by {
    a_larger_factor_allows_more(readings, factor, whole(1))
    a_factor_of_one_changes_nothing(readings)
  }
}

pub proof fn the_centers_are_always_allowed(readings: Readings, centers: Values) {
  require readings.allow_at(whole(0), centers)
  claim every threshold: Fraction {
    if whole(0).below(threshold) { is_allowed_below(threshold, readings, centers) }
  }
}

pub proof fn exact_readings_decide(grade: Grade, readings: Readings, one: Values, other: Values) {
  require grade.is_measured_by(readings)
  require readings.allow_at(whole(0), one) and readings.allow_at(whole(0), other)
  claim grade.holds(one) == grade.holds(other)

  prove every limit in grade.limits { limit.sum.at(one) == limit.sum.at(other) } by {
    staying_within_a_scaled_range(limit.sum.weights.entry_list(), readings, whole(0), one)
    staying_within_a_scaled_range(limit.sum.weights.entry_list(), readings, whole(0), other)
    zero_and_one(limit.sum.radius(readings))
    over_one_bottom([limit.sum.midpoint(readings)])
  }
}
