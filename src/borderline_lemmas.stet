// Why the precision that's asked for a limit is just enough.

part of borderline

// Whether an amount is more than what's wanted, or else just as much, where that will do.
spec fn covers(amount: Fraction, wanted: Fraction, may_touch: Bool) -> Bool {
  if may_touch { wanted.at_most(amount) } else { wanted.below(amount) }
}

// Whether the precision admits just the uncertainties that take the excess off a term's.
spec fn sheds(
  needed: Precision?,
  excess: Fraction,
  weight: Fraction,
  before: Fraction,
  may_touch: Bool,
) -> Bool {
  (if needed is some(asked) { asked.admits(whole(0)) }) and every after: Fraction {
    if whole(0).at_most(after) {
      (needed is some(asked) and asked.admits(after))
        == covers(saving(weight, before, after), excess, may_touch)
    }
  }
}

// What comes off a term's uncertainty when its quantity's changes.
spec fn saving(weight: Fraction, before: Fraction, after: Fraction) -> Fraction {
  opaque
  weight.times(before).minus(weight.times(after))
}

proof fn settling_the_sum(needed: Precision, limit: Limit, readings: Readings) {
  spec (center, bound) = (limit.sum.midpoint(readings), limit.bound.value())

  require needed.threshold() == limit.margin_at(center).abs()
  require (needed is :at_most(_)) == (limit.holds_at(bound) == limit.holds_at(center))

  claim is_needed(needed, limit, readings)

  prove needed.admits(whole(0)) by { over_one_bottom([center, bound]) }
  prove every finer: Readings {
    if finer.has_centers_of(readings) {
      needed.admits(limit.sum.radius(finer)) != limit.is_open(finer)
    }
  } by {
    keeping_the_centers(limit.sum.weights.entry_list(), readings, finer)
    radius_is_not_negative(limit.sum.weights.entry_list(), finer)
    splitting_past_the_margin(limit, center, limit.sum.radius(finer))
  }
}

proof fn settling_by_one_quantity(
  alone: Precision?,
  quantity: Text,
  needed: Precision,
  limit: Limit,
  readings: Readings,
) {
  spec (weight, before) = (value_of(quantity, limit.sum.weights).abs(), readings.radius(quantity))
  spec excess = limit.sum.radius(readings).minus(needed.threshold())

  require is_needed(needed, limit, readings)
  require sheds(alone, excess, weight, before, needed is :at_most(_))

  claim is_needed_alone(alone, quantity, limit, readings)

  prove every finer: Readings {
    if finer.remeasures(readings, quantity) {
      (alone is some(asked) and asked.admits(finer.radius(quantity))) != limit.is_open(finer)
    }
  } by {
    after = finer.radius(quantity)
    remeasuring(limit.sum, readings, finer, quantity)
    prove needed.admits(limit.sum.radius(finer))
        == covers(saving(weight, before, after), excess, needed is :at_most(_)) by {
      unfold saving(weight, before, after)
      over_one_bottom([
        limit.sum.radius(readings),
        limit.sum.radius(finer),
        needed.threshold(),
        weight.times(before),
        weight.times(after),
      ])
    }
  }
}

proof fn an_open_limit_has_an_excess(needed: Precision, limit: Limit, readings: Readings) {
  require limit.is_open(readings) and is_needed(needed, limit, readings)
  claim not covers(
    whole(0),
    limit.sum.radius(readings).minus(needed.threshold()),
    needed is :at_most(_),
  )

  prove readings.has_centers_of(readings)

  over_one_bottom([limit.sum.radius(readings), needed.threshold()])
}

proof fn another_quantity_settles_nothing(quantity: Text, limit: Limit, readings: Readings) {
  require limit.is_open(readings) and not limit.sum.weights.has(quantity)
  claim is_needed_alone(none, quantity, limit, readings)

  prove every finer: Readings {
    if finer.remeasures(readings, quantity) { limit.is_open(finer) }
  } by {
    keeping_the_centers(limit.sum.weights.entry_list(), readings, finer)
  }

  unfold is_needed_alone(none, quantity, limit, readings)
}

proof fn no_weight_sheds_nothing(excess: Fraction, before: Fraction, may_touch: Bool) {
  require not covers(whole(0), excess, may_touch)
  claim sheds(none, excess, whole(0), before, may_touch)

  prove every after: Fraction { saving(whole(0), before, after) == whole(0) } by {
    zero_and_one(before)
    zero_and_one(after)
  }
}

proof fn cutting_an_uncertainty(
  cut: Fraction,
  weight: Fraction,
  before: Fraction,
  may_touch: Bool,
) {
  require whole(0).below(weight)
  claim every after: Fraction {
    covers(saving(weight, before, after), cut.times(weight), may_touch)
      == covers(before.minus(cut), after, may_touch)
  } by {
    distributing(weight, before, cut.negated())
    negating_a_product(weight, cut)
    scaling_keeps_order(weight, after, before.minus(cut))
    scaling_keeps_order(weight, before.minus(cut), after)
    over_one_bottom([weight.times(before), weight.times(after), weight.times(cut)])
  }
}
