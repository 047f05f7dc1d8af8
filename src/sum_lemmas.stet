// How a sum's total follows changes to its weights.

part of sum

proof fn raising_a_weight(
  terms: [MapEntry<Text, Number>],
  at: Int,
  rise: Number,
  raised: Number,
  values: Values,
) {
  require 0 <= at < terms.size
  require raised.value() == terms[at].value.value().plus(rise.value())
  claim total(terms.with_item_at(at, MapEntry { key: terms[at].key, value: raised }), values)
    == total(terms, values).plus(rise.value().times(value_of(terms[at].key, values)))

  last = terms.size - 1
  (weight, value) = (terms[last].value.value(), value_of(terms[last].key, values))
  (rest, share) = (total(terms[..last], values), weight.times(value))
  extra = rise.value().times(value_of(terms[at].key, values))
  over_one_bottom([rest, share, extra])
  if at == last {
    distributing(value, weight, rise.value())
  } else {
    raising_a_weight(terms[..last], at, rise, raised, values)
  }
}

proof fn scaling_the_last_term(
  start: Fraction,
  factor: Fraction,
  terms: [MapEntry<Text, Number>],
  values: Values,
) {
  require terms.size > 0

  spec (rest, last) = (total(terms[..terms.size - 1], values), terms[terms.size - 1])
  spec share = factor.times(last.value.value()).times(value_of(last.key, values))
  claim start.plus(factor.times(rest)).plus(share) == start.plus(factor.times(total(terms, values)))

  regrouping(factor, last.value.value(), value_of(last.key, values))
  distributing(factor, rest, last.value.value().times(value_of(last.key, values)))
  over_one_bottom([start, factor.times(rest), share])
}

pub proof fn radius_is_not_negative(terms: [MapEntry<Text, Number>], readings: Readings) {
  claim whole(0).at_most(total_radius(terms, readings))

  if terms.last() is some(last) {
    (rest, weight) = (terms[..terms.size - 1], last.value.value())
    radius_is_not_negative(rest, readings)
    zero_and_one(weight.abs())
    scaling_keeps_order(weight.abs(), whole(0), readings.radius(last.key))
    over_one_bottom([
      weight,
      total_radius(rest, readings),
      weight.abs().times(readings.radius(last.key)),
    ])
  }
}

pub proof fn keeping_the_centers(
  terms: [MapEntry<Text, Number>],
  before: Readings,
  after: Readings,
) {
  require after.has_centers_of(before)
  claim total_midpoint(terms, after) == total_midpoint(terms, before)
}

pub proof fn remeasuring(sum: Sum, before: Readings, after: Readings, quantity: Text) {
  require after.remeasures(before, quantity)

  spec weight = value_of(quantity, sum.weights).abs()
  claim sum.radius(after).plus(weight.times(before.radius(quantity)))
    == sum.radius(before).plus(weight.times(after.radius(quantity)))

  changing_one_radius(
    sum.weights.entry_list(),
    sum.weights.position(quantity) else sum.weights.size,
    before,
    after,
  )
  zero_and_one(before.radius(quantity))
  zero_and_one(after.radius(quantity))
}

proof fn changing_one_radius(
  terms: [MapEntry<Text, Number>],
  at: Int,
  before: Readings,
  after: Readings,
) {
  require at >= 0
  require every other, term in terms {
    other == at or after.radius(term.key) == before.radius(term.key)
  }

  claim if terms.get(at) is some(term) {
    total_radius(terms, after).plus(term.value.value().abs().times(before.radius(term.key)))
      == total_radius(terms, before).plus(term.value.value().abs().times(after.radius(term.key)))
  } else {
    total_radius(terms, after) == total_radius(terms, before)
  }

  if terms.last() is some(last) {
    (rest, changed) = (terms[..terms.size - 1], terms.get(at) else last)
    changing_one_radius(rest, at, before, after)
    over_one_bottom([
      total_radius(rest, before),
      total_radius(rest, after),
      last.value.value().abs().times(before.radius(last.key)),
      changed.value.value().abs().times(before.radius(changed.key)),
      changed.value.value().abs().times(after.radius(changed.key)),
    ])
  }
}

pub proof fn staying_within_a_scaled_range(
  terms: [MapEntry<Text, Number>],
  readings: Readings,
  factor: Fraction,
  values: Values,
) {
  require every term in terms { readings.intervals.has(term.key) }
  require readings.allow_at(factor, values)
  claim total(terms, values)
    .is_within(total_radius(terms, readings).times(factor), of: total_midpoint(terms, readings))

  if terms.last() is some(last) {
    (rest, weight) = (terms[..terms.size - 1], last.value.value())
    (value, center, radius) =
      (value_of(last.key, values), readings.midpoint(last.key), readings.radius(last.key))
    staying_within_a_scaled_range(rest, readings, factor, values)
    scaling_a_distance(weight, value, radius.times(factor), center)
    regrouping(weight.abs(), radius, factor)
    distributing(factor, total_radius(rest, readings), weight.abs().times(radius))
    adding_distances(
      total(rest, values),
      total_radius(rest, readings).times(factor),
      total_midpoint(rest, readings),
      weight.times(value),
      weight.abs().times(radius.times(factor)),
      weight.times(center),
    )
  } else {
    zero_and_one(factor)
  }
}

pub proof fn scaling_the_readings(
  terms: [MapEntry<Text, Number>],
  scaled: Readings,
  readings: Readings,
  factor: Fraction,
) {
  require scaled.is_scaling_of(readings, factor)
  claim total_midpoint(terms, scaled) == total_midpoint(terms, readings)
  claim total_radius(terms, scaled) == total_radius(terms, readings).times(factor)

  zero_and_one(factor)
  if terms.last() is some(last) {
    (rest, weight) = (terms[..terms.size - 1], last.value.value().abs())
    scaling_the_readings(rest, scaled, readings, factor)
    regrouping(weight, readings.radius(last.key), factor)
    distributing(factor, total_radius(rest, readings), weight.times(readings.radius(last.key)))
  }
}
