// Builds the values that the laws say exist. A proof can't make a Number or a Map, so these are
// ordinary functions, but the package never runs them.

part of proved

type End = low | high

// Returns the values that take a sum to one end of its range.
fn corner(sum: Sum, readings: Readings, end: End) -> Values {
  claim readings.allow(result)
  claim sum.at(result) == end_of(sum.midpoint(readings), sum.radius(readings), end)

  var values = Values()
  for quantity, interval in readings.intervals {
    invariant every each: Text {
      if _rest.has(each) {
        not values.has(each)
      } else {
        is_toward(end, each, value_of(each, sum.weights), readings, values)
      }
    }

    is_subtracted = sum.weights.get(quantity) is some(weight) and weight.sign() < 0
    values[quantity] = if is_subtracted == (end == :high) { interval.low } else { interval.high }
  }

  proof total_at_a_corner(sum.weights.entry_list(), readings, end, values)
  values
}

// Whether a quantity's value takes a term with this weight to that end.
spec fn is_toward(
  end: End,
  quantity: Str,
  weight: Fraction,
  readings: Readings,
  values: Values,
) -> Bool {
  interval = readings.intervals.get(quantity) else return not values.has(quantity)
  wanted = if weight.below(whole(0)) == (end == :high) { interval.low } else { interval.high }
  values.get(quantity) is some(number) and number.value() == wanted.value()
}

spec fn end_of(center: Fraction, uncertainty: Fraction, end: End) -> Fraction {
  if end == :high { center.plus(uncertainty) } else { center.minus(uncertainty) }
}

proof fn total_at_a_corner(
  terms: [MapEntry<Text, Number>],
  readings: Readings,
  end: End,
  values: Values,
) {
  require every term in terms {
    is_toward(end, term.key, term.value.value(), readings, values)
  }

  claim total(terms, values)
    == end_of(total_midpoint(terms, readings), total_radius(terms, readings), end)

  if terms.last() is some(last) {
    (rest, weight) = (terms[..terms.size - 1], last.value.value())
    total_at_a_corner(rest, readings, end, values)
    if readings.intervals.get(last.key) is some(interval) { multiplying_the_ends(interval, weight) }
    zero_and_one(weight)
    zero_and_one(weight.abs())
    over_one_bottom([
      total_midpoint(rest, readings),
      total_radius(rest, readings),
      weight.times(readings.midpoint(last.key)),
      weight.abs().times(readings.radius(last.key)),
    ])
  } else {
    over_one_bottom([])
  }
}

fn build_witnesses(assessment: Assessment, threshold: Number, factor: Number) {
  claim succeeds and assessment.has_witnesses(threshold.value(), factor.value())

  if factor.compare(threshold) <= 0 { return }
  for finding in assessment.findings {
    miss_each_limit_that_opens(finding.grade, assessment.readings, threshold, factor)
    if finding.passing is some(passing) {
      meet_a_touched_grade(finding.grade, assessment.readings, passing, threshold, factor)
    }
  }
}

fn miss_each_limit_that_opens(grade: Grade, readings: Readings, threshold: Number, factor: Number) {
  proved require grade.is_measured_by(readings) and threshold.value().below(factor.value())
  claim succeeds
  claim if any limit in grade.limits { opens_above(threshold.value(), limit, readings) } {
    any values: Values {
      readings.allow_at(factor.value(), values) and not grade.holds(values)
    }
  }

  scaled = readings.with_uncertainty_times(factor)
  proof what_a_scaling_allows(scaled, readings, factor.value())
  for done, limit in grade.limits {
    invariant if grade.always_holds(scaled) {
      every earlier in grade.limits[..done] {
        not opens_above(threshold.value(), earlier, readings)
      }
    }

    proof scaling_the_readings(limit.sum.weights.entry_list(), scaled, readings, factor.value())
    an_open_limit_could_go_either_way(limit, scaled)
  }
}

// Any step from values that only touch the grade toward some that meet it will meet it too.
fn meet_a_touched_grade(
  grade: Grade,
  readings: Readings,
  passing: Values,
  threshold: Number,
  factor: Number,
) {
  proved require readings.allow(passing) and grade.holds(passing)
  proved require grade.is_measured_by(readings) and threshold.value().below(factor.value())
  claim if is_touched_at(threshold.value(), grade, readings) {
    any values: Values {
      readings.allow_at(factor.value(), values) and grade.holds(values)
    }
  }

  proof a_factor_of_one_changes_nothing(readings)
  proof a_larger_factor_allows_more(readings, whole(1), factor.value())
  if factor.compare(Number.from_int(1)) >= 0 { return }

  scaled = readings.with_uncertainty_times(threshold)
  proof what_a_scaling_allows(scaled, readings, threshold.value())
  touching = find_example(including_bounds(grade.limits), [], scaled) else return
  step = factor.sub(threshold)
  prove whole(0).below(step.value())
      and step.value().at_most(whole(1))
      and threshold.value().plus(step.value()) == factor.value() by {
    over_one_bottom([threshold.value(), factor.value(), whole(1)])
  }

  blended = blend(touching, passing, step, readings)
  proof a_blend_meets_the_grade(blended, touching, passing, step.value(), grade, readings)
  proof a_blend_is_allowed(blended, touching, passing, step.value(), threshold.value(), readings)
}
