// Values that lie part of the way from one set of values to another.

part of proved

spec fn partway(from: Fraction, to: Fraction, step: Fraction) -> Fraction {
  opaque
  whole(1).minus(step).times(from).plus(step.times(to))
}

spec fn is_blend(
  blended: Values,
  from: Values,
  to: Values,
  step: Fraction,
  readings: Readings,
) -> Bool {
  every quantity, _ in readings.intervals {
    blended.get(quantity) is some(number)
      and number.value() == partway(value_of(quantity, from), value_of(quantity, to), step)
  }
}

fn blend(from: Values, to: Values, step: Number, readings: Readings) -> Values {
  claim is_blend(result, from, to, step.value(), readings)

  var blended = Values()
  for quantity, _ in readings.intervals {
    invariant every each, number in blended {
      number.value() == partway(value_of(each, from), value_of(each, to), step.value())
    }

    blended[quantity] = Number.from_int(1).sub(step).mul(from[quantity]).add(step.mul(to[quantity]))
  }

  blended
}

proof fn a_blend_meets_the_grade(
  blended: Values,
  from: Values,
  to: Values,
  step: Fraction,
  grade: Grade,
  readings: Readings,
) {
  require is_blend(blended, from, to, step, readings) and grade.is_measured_by(readings)
  require whole(0).below(step) and step.at_most(whole(1))
  require touch_all(grade.limits, from) and grade.holds(to)
  claim grade.holds(blended)

  prove every limit in grade.limits { limit.holds(blended) } by {
    (start, end, bound) = (limit.sum.at(from), limit.sum.at(to), limit.bound.value())
    total_of_a_blend(limit.sum.weights.entry_list(), blended, from, to, step)
    staying_on_one_side(start, end, step, bound)
  }
}

proof fn a_blend_is_allowed(
  blended: Values,
  from: Values,
  to: Values,
  step: Fraction,
  factor: Fraction,
  readings: Readings,
) {
  require is_blend(blended, from, to, step, readings)
  require whole(0).at_most(factor) and whole(0).below(step) and step.at_most(whole(1))
  require readings.allow_at(factor, from) and readings.allow_at(whole(1), to)
  claim readings.allow_at(factor.plus(step), blended)

  prove every quantity, interval in readings.intervals {
    value_of(quantity, blended)
      .is_within(interval.radius().times(factor.plus(step)), of: interval.midpoint())
  } by {
    (start, end, radius) = (value_of(quantity, from), value_of(quantity, to), interval.radius())
    zero_and_one(radius)
    straying_by_a_step(start, end, step, interval.midpoint(), radius.times(factor), radius)
    distributing(radius, factor, step)
    commuting(radius, step)
  }
}

proof fn total_of_a_blend(
  terms: [MapEntry<Text, Number>],
  blended: Values,
  from: Values,
  to: Values,
  step: Fraction,
) {
  require every term in terms {
    value_of(term.key, blended) == partway(value_of(term.key, from), value_of(term.key, to), step)
  }

  claim total(terms, blended) == partway(total(terms, from), total(terms, to), step)

  if terms.last() is some(last) {
    (rest, weight) = (terms[..terms.size - 1], last.value.value())
    (start, end) = (value_of(last.key, from), value_of(last.key, to))
    total_of_a_blend(rest, blended, from, to, step)
    partway_of_products(weight, start, end, step)
    partway_of_sums(
      total(rest, from),
      total(rest, to),
      weight.times(start),
      weight.times(end),
      step,
    )
  } else {
    going_nowhere(whole(0), step)
  }
}

proof fn going_nowhere(at: Fraction, step: Fraction) {
  claim partway(at, at, step) == at

  distributing(at, whole(1).minus(step), step)
  zero_and_one(at)
  over_one_bottom([whole(1), step])
}

proof fn partway_of_sums(a: Fraction, b: Fraction, c: Fraction, d: Fraction, step: Fraction) {
  claim partway(a.plus(c), b.plus(d), step) == partway(a, b, step).plus(partway(c, d, step))

  rest = whole(1).minus(step)
  distributing(rest, a, c)
  distributing(step, b, d)
  over_one_bottom([rest.times(a), rest.times(c), step.times(b), step.times(d)])
}

proof fn partway_of_products(weight: Fraction, from: Fraction, to: Fraction, step: Fraction) {
  claim partway(weight.times(from), weight.times(to), step) == weight.times(partway(from, to, step))

  rest = whole(1).minus(step)
  distributing(weight, rest.times(from), step.times(to))
  swapping_factors(weight, rest, from)
  swapping_factors(weight, step, to)  // The weight moves inside each of the two terms.
}

proof fn swapping_factors(a: Fraction, b: Fraction, c: Fraction) {
  claim a.times(b.times(c)) == b.times(a.times(c))

  regrouping(a, b, c)
  regrouping(b, a, c)
}

proof fn staying_on_one_side(from: Fraction, to: Fraction, step: Fraction, bound: Fraction) {
  spec between = partway(from, to, step)

  require whole(0).below(step) and step.at_most(whole(1))

  claim if from.at_most(bound) and to.at_most(bound) { between.at_most(bound) }
  claim if from.at_most(bound) and to.below(bound) { between.below(bound) }
  claim if bound.at_most(from) and bound.at_most(to) { bound.at_most(between) }
  claim if bound.at_most(from) and bound.below(to) { bound.below(between) }

  rest = whole(1).minus(step)
  prove whole(0).at_most(rest) by { over_one_bottom([whole(1), step]) }
  going_nowhere(bound, step)
  unfold partway(bound, bound, step)
  scaling_keeps_order(rest, from, bound)
  scaling_keeps_order(rest, bound, from)
  scaling_keeps_order(step, to, bound)
  scaling_keeps_order(step, bound, to)
  over_one_bottom([rest.times(from), rest.times(bound), step.times(to), step.times(bound)])
}

proof fn straying_by_a_step(
  from: Fraction,
  to: Fraction,
  step: Fraction,
  center: Fraction,
  near: Fraction,
  far: Fraction,
) {
  require whole(0).below(step) and step.at_most(whole(1))
  require from.is_within(near, of: center) and to.is_within(far, of: center)
  claim partway(from, to, step).is_within(near.plus(step.times(far)), of: center)

  rest = whole(1).minus(step)
  the_rest_is_no_larger(step, from, near, center)
  going_nowhere(center, step)
  unfold partway(center, center, step)
  scaling_a_distance(rest, from, near, center)
  scaling_a_distance(step, to, far, center)
  adding_distances(
    rest.times(from),
    rest.times(near),
    rest.times(center),
    step.times(to),
    step.times(far),
    step.times(center),
  )
  prove partway(from, to, step).is_within(rest.times(near).plus(step.times(far)), of: center)
  over_one_bottom([center, rest.times(near), step.times(far), near])
}

proof fn the_rest_is_no_larger(
  step: Fraction,
  value: Fraction,
  distance: Fraction,
  center: Fraction,
) {
  spec rest = whole(1).minus(step)

  require whole(0).below(step) and step.at_most(whole(1)) and value.is_within(distance, of: center)

  claim whole(0).at_most(rest) and rest.times(distance).at_most(distance)

  over_one_bottom([whole(1), step, value, center, distance])
  scaling_keeps_order(distance, rest, whole(1))
  commuting(distance, rest)
  zero_and_one(distance)
}
