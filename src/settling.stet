// Where a grade's standing changes, as every uncertainty is multiplied by one factor from 0 to 1
// and the readings keep their centers.

part settling_lemmas

import ./consequence { consequence_of }
import ./fraction { Fraction, commuting, over_one_bottom, scaling_keeps_order, whole, zero_and_one }
import ./grade { Grade }
import ./interval { lies_around_its_midpoint }
import ./limit { Limit, all_hold, splitting_past_the_margin }
import ./number { Number }
import ./readings {
  Readings, Values, a_factor_of_one_changes_nothing, a_larger_factor_allows_more,
  what_a_scaling_allows,
}
import ./search { all_met, checked_example, standing_of }
import ./simplex { LeastFactor }
import ./sum { staying_within_a_scaled_range }

// Whether the readings allow these values at some factor that's below the threshold.
pub spec fn is_allowed_below(threshold: Fraction, readings: Readings, values: Values) -> Bool {
  any factor: Fraction {
    whole(0).at_most(factor) and factor.below(threshold) and readings.allow_at(factor, values)
  }
}

// Whether the limit has the same answer for all of those values.
pub spec fn is_decided_below(threshold: Fraction, limit: Limit, readings: Readings) -> Bool {
  every one: Values {
    every other: Values {
      if is_allowed_below(threshold, readings, one)
          and is_allowed_below(threshold, readings, other) {
        limit.holds(one) == limit.holds(other)
      }
    }
  }
}

// Whether the limit is open at every factor that's above the threshold.
pub spec fn opens_above(threshold: Fraction, limit: Limit, readings: Readings) -> Bool {
  every factor: Fraction {
    if threshold.below(factor) {
      limit.splits(limit.sum.midpoint(readings), limit.sum.radius(readings).times(factor))
    }
  }
}

// Whether some values that this factor allows would meet the grade, if no limit were strict.
pub spec fn is_touched_at(factor: Fraction, grade: Grade, readings: Readings) -> Bool {
  any values: Values {
    readings.allow_at(factor, values) and touch_all(grade.limits, values)
  }
}

pub spec fn touch_all(limits: [Limit], values: Values) -> Bool {
  every limit in limits { touch(limit, values) }
}

pub spec fn touch(limit: Limit, values: Values) -> Bool {
  limit.holds(values) or limit.sum.at(values) == limit.bound.value()
}

// For a grade that holds at the centers, returns the factor below which it's certain.
pub fn certain_below(grade: Grade, readings: Readings) -> Number {
  claim whole(0).at_most(result.value()) and result.value().at_most(whole(1))
  claim every limit in grade.limits { is_decided_below(result.value(), limit, readings) }
  claim result.value() == whole(1)
    or any limit in grade.limits { opens_above(result.value(), limit, readings) }

  var factor = Number.from_int(1)
  for done, limit in grade.limits {
    invariant whole(0).at_most(factor.value()) and factor.value().at_most(whole(1))
    invariant every earlier in grade.limits[..done] {
      is_decided_below(factor.value(), earlier, readings)
    }

    proof shrinking_allows_nothing_new(readings)
    if standing_of(limit, readings) == :possible {
      factor = factor.min(factor_to_reach(limit, readings))
    }
  }

  factor
}

// For a grade that's possible, returns the factor below which it's excluded. Taking its limits one
// at a time would ask for too much precision, since they may exclude it together.
pub fn excluded_below(grade: Grade, readings: Readings) -> Number {
  claim whole(0).at_most(result.value()) and is_touched_at(result.value(), grade, readings)
  claim every values: Values {
    if is_allowed_below(result.value(), readings, values) { not grade.holds(values) }
  }

  // With a strict limit, there might be no least factor at which the grade is possible.
  limits = including_bounds(grade.limits)
  checked_factor(simplex.least_factor(limits, readings), limits, readings)
}

// Panics unless the evidence shows that the limits can hold at the factor, and at no smaller one.
fn checked_factor(least: LeastFactor, limits: [Limit], readings: Readings) -> Number {
  claim whole(0).at_most(result.value())
  claim any values: Values {
    readings.allow_at(result.value(), values) and all_hold(limits, values)
  }

  claim every values: Values {
    if is_allowed_below(result.value(), readings, values) { not all_hold(limits, values) }
  }

  scaled = readings.with_uncertainty_times(least.factor)
  proof what_a_scaling_allows(scaled, readings, least.factor.value())
  _ = checked_example(least.example, limits, scaled)
  if least.factor.sign() > 0 {
    consequence = consequence_of(limits, least.multipliers)
    is_conflict = not all_met([consequence], readings.centers())
      and factor_to_reach(consequence, readings).compare(least.factor) >= 0
    if not is_conflict { panic("the conflict isn't one") }
  }

  least.factor
}

pub fn including_bounds(limits: [Limit]) -> List<Limit> {
  claim every values: Values { all_hold(result, values) == touch_all(limits, values) }

  limits.map(including_bound)
}

fn including_bound(limit: Limit) -> Limit {
  claim every values: Values { result.holds(values) == touch(limit, values) }

  Limit(limit.sum, if limit.relation.is_upper { :at_most } else { :at_least }, limit.bound)
}

// Returns the factor at which the range of the limit's sum ends on its bound.
fn factor_to_reach(limit: Limit, readings: Readings) -> Number {
  claim whole(0).at_most(result.value())
  claim is_decided_below(result.value(), limit, readings)
    and opens_above(result.value(), limit, readings)

  range = limit.sum.range(readings) catch _ { panic("each quantity has a reading") }
  factor = limit.margin(range.center()).abs().div(range.uncertainty())
    else panic("a limit whose standing can change has some uncertainty")
  proof lies_around_its_midpoint(range)
  proof reaching_the_bound(factor.value(), limit, readings)
  factor
}
