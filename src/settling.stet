// Where a grade's standing changes, as every uncertainty is multiplied by one factor from 0 to 1
// and the readings keep their centers.
import ./consequence { consequence_of }
import ./grade { Grade }
import ./limit { Limit }
import ./number { Number }
import ./readings { Readings }
import ./search { all_met, checked_example, standing_of }
import ./simplex { LeastFactor }

// For a grade that holds at the centers, returns the factor below which it's certain.
pub fn certain_below(grade: Grade, readings: Readings) -> Number {
  var factor = Number.from_int(1)
  for limit in grade.limits {
    if standing_of(limit, readings) == :possible {
      factor = factor.min(factor_to_reach(limit, readings))
    }
  }

  factor
}

// For a grade that's possible, returns the factor below which it's excluded. Taking its limits one
// at a time would ask for too much precision, since they may exclude it together.
pub fn excluded_below(grade: Grade, readings: Readings) -> Number {
  // With a strict limit, there might be no least factor at which the grade is possible.
  limits = grade.limits.map(including_bound)
  checked_factor(simplex.least_factor(limits, readings), limits, readings)
}

// Panics unless the evidence shows that the limits can hold at the factor, and at no smaller one.
fn checked_factor(least: LeastFactor, limits: [Limit], readings: Readings) -> Number {
  _ = checked_example(least.example, limits, readings.with_uncertainty_times(least.factor))
  if least.factor.sign() > 0 {
    consequence = consequence_of(limits, least.multipliers)
    is_conflict = not all_met([consequence], readings.centers())
      and factor_to_reach(consequence, readings).compare(least.factor) >= 0
    if not is_conflict { panic("the conflict isn't one") }
  }

  least.factor
}

fn including_bound(limit: Limit) -> Limit {
  Limit(limit.sum, if limit.relation.is_upper { :at_most } else { :at_least }, limit.bound)
}

// Returns the factor at which the range of the limit's sum ends on its bound.
fn factor_to_reach(limit: Limit, readings: Readings) -> Number {
  range = limit.sum.range(readings) catch _ { panic("each quantity has a reading") }
  limit.margin(range.center()).abs().div(range.uncertainty())
    else panic("a limit whose standing can change has some uncertainty")
}
