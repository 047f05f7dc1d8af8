// Why every plan meets the stack for a limit.

part of stacking

spec fn Slope.is_true_of(self, outlook: Outlook) -> Bool {
  opaque
  entries = @limit.sum.weights.entry_list()
  @limit.relation.is_upper
    and @limit.holds(@centers)
    and @readings.allow(@centers)
    and outlook.present.allow(@centers)
    and (every forecast in outlook.forecasts { forecast.allow(@centers) })
    and (every quantity, interval in outlook.present.intervals {
      @centers.get(quantity) is some(center) and center.value() == interval.midpoint()
    })
    and @terms.size == entries.size
    and (every at, entry in entries {
      outlook.present.intervals.has(entry.key)
        and are_levels_of(@terms[at], entry.key, entry.value, @readings, outlook)
    })
    and every term in @terms {
      every level in term { level.rise.value().at_most(@stride.value()) }
    }
}

spec fn Slope.has_no_way_across(self, goal: Goal) -> Bool {
  opaque
  every values: Values {
    if @readings.allow(values)
        and goal.holds(values)
        and @limit.sum.at(values).at_most(@limit.bound.value().plus(@stride.value())) {
      @limit.holds(values)
    }
  }
}

spec fn are_levels_of(
  term: [Level<Number>],
  quantity: Str,
  weight: Number,
  rising: Readings,
  outlook: Outlook,
) -> Bool {
  opaque
  every level in term {
    any end: Number { is_level_at(end, level, quantity, weight, rising, outlook) }
  }
}

// The quantity is at this level if it has the value `end`.
spec fn is_level_at(
  end: Number,
  level: Level<Number>,
  quantity: Str,
  weight: Number,
  rising: Readings,
  outlook: Outlook,
) -> Bool {
  opaque
  level.rise.value() == weight.value().times(end.value().minus(outlook.present.midpoint(quantity)))
    and is_open_unless(level.ruled_out_by, quantity, end, rising, outlook)
}

// Nothing but these methods would rule out this value of the quantity.
spec fn is_open_unless(
  methods: [Int],
  quantity: Str,
  value: Number,
  rising: Readings,
  outlook: Outlook,
) -> Bool {
  opaque
  permits(rising, quantity, value)
    and permits(outlook.present, quantity, value)
    and every at, forecast in outlook.forecasts {
      methods.has(at) or permits(forecast, quantity, value)
    }
}

spec fn permits(readings: Readings, quantity: Str, value: Number) -> Bool {
  if readings.intervals.get(quantity) is some(interval) { interval.contains(value.value()) }
}

spec fn is_counted_from(term: [Level<Integer>], exact: [Level<Number>], unit: Int) -> Bool {
  unit > 0 and term.size == exact.size and every at, level in term {
    level.ruled_out_by == exact[at].ruled_out_by
      and quotient(level.rise.value(), unit) == exact[at].rise.value()
  }
}

// All that's known once a slope's terms have been counted in whole units.
spec data Climb { outlook: Outlook, slope: Slope, unit: Int, terms: List<Term> }

spec fn Climb.is_sound(self) -> Bool {
  @unit > 0
    and @slope.limit.relation.is_upper
    and @terms.size == @slope.limit.sum.weights.size
    and (every at, entry in @slope.limit.sum.weights.entry_list() {
      @slope.centers.has(entry.key) and @has_levels(@terms[at], entry.key, entry.value)
    })
    and @slope.has_no_way_across(@outlook.goal)
}

spec fn Climb.has_levels(self, term: [Level<Integer>], quantity: Str, weight: Number) -> Bool {
  opaque
  every level in term {
    any end: Number { @has_level(level, quantity, weight, end) }
  }
}

// As `is_level_at`, for a rise that's in whole units and within a stride.
spec fn Climb.has_level(
  self,
  level: Level<Integer>,
  quantity: Str,
  weight: Number,
  end: Number,
) -> Bool {
  opaque
  rise = weight.value().times(end.value().minus(value_of(quantity, @slope.centers)))
  @unit > 0
    and rise == quotient(level.rise.value(), @unit)
    and rise.at_most(@slope.stride.value())
    and is_open_unless(level.ruled_out_by, quantity, end, @slope.readings, @outlook)
}

spec fn Climb.leaves(self, values: Values, picks: [Int]) -> Bool {
  opaque
  are_left_by(values, picks, @outlook.forecasts, @outlook.present) and @slope.readings.allow(values)
}

// The first terms have risen as far as the plan lets them, and the limit still holds.
spec fn Climb.has_got_to(self, values: Values, done: Int, picks: [Int]) -> Bool {
  opaque
  @unit > 0
    and 0 <= done <= @terms.size
    and @leaves(values, picks)
    and @slope.limit.holds(values)
    and @slope.limit.sum.at(values) == @slope.limit.sum.at(@slope.centers)
      .plus(quotient(total_rise(@terms[..done], picks), @unit))
    and every at, entry in @slope.limit.sum.weights.entry_list() {
      at < done or values.get(entry.key) == @slope.centers.get(entry.key)
    }
}

proof fn a_slope_makes_a_climb(climb: Climb) {
  spec (slope, entries) = (climb.slope, climb.slope.limit.sum.weights.entry_list())

  require slope.is_true_of(climb.outlook) and slope.has_no_way_across(climb.outlook.goal)
  require climb.unit > 0 and climb.terms.size == slope.terms.size
  require every at, term in climb.terms { is_counted_from(term, slope.terms[at], climb.unit) }

  claim climb.is_sound()

  prove every at, entry in entries {
    climb.has_levels(climb.terms[at], entry.key, entry.value)
  } by {
    counting_keeps_the_levels(climb, climb.terms[at], slope.terms[at], entry.key, entry.value)
  }
}

proof fn counting_keeps_the_levels(
  climb: Climb,
  term: [Level<Integer>],
  exact: [Level<Number>],
  quantity: Text,
  weight: Number,
) {
  require is_counted_from(term, exact, climb.unit)
  require value_of(quantity, climb.slope.centers) == climb.outlook.present.midpoint(quantity)
  require are_levels_of(exact, quantity, weight, climb.slope.readings, climb.outlook)
  require every level in exact { level.rise.value().at_most(climb.slope.stride.value()) }

  claim climb.has_levels(term, quantity, weight)

  prove every at, level in term {
    every end: Number {
      if is_level_at(end, exact[at], quantity, weight, climb.slope.readings, climb.outlook) {
        climb.has_level(level, quantity, weight, end)
      }
    }
  }
}

proof fn every_plan_has_room(climb: Climb, stack: Stack, margin: Int) {
  require climb.is_sound() and climb.slope.limit.holds(climb.slope.centers)
  require every picks: [Int] { climb.leaves(climb.slope.centers, picks) }
  require climb.slope.limit.bound.value().minus(climb.slope.limit.sum.at(climb.slope.centers))
    == quotient(margin, climb.unit)
  require stack.room.value() == margin - if climb.slope.limit.relation.is_strict { 1 } else { 0 }
  require every picks: [Int] {
    total_rise(stack.terms, picks) <= total_rise(climb.terms, picks)
  }

  claim every picks: [Int] {
    if climb.outlook.is_reached_by(picks) { stack.is_met_by(picks) }
  } by {
    climbing(climb, climb.terms.size, picks)
    staying_within_the_margin(
      climb.slope.limit,
      climb.slope.limit.sum.at(climb.slope.centers),
      total_rise(climb.terms, picks),
      margin,
      climb.unit,
    )
  }
}

proof fn staying_within_the_margin(
  limit: Limit,
  start: Fraction,
  rise: Int,
  margin: Int,
  unit: Int,
) {
  require unit > 0
    and limit.relation.is_upper
    and limit.bound.value().minus(start) == quotient(margin, unit)
  claim if limit.holds_at(start.plus(quotient(rise, unit))) {
    rise <= margin - if limit.relation.is_strict { 1 } else { 0 }
  }

  comparing_ratios(rise, unit, margin, unit)
  over_one_bottom([start, limit.bound.value(), quotient(rise, unit)])
}

proof fn climbing(climb: Climb, done: Int, picks: [Int]) {
  require climb.is_sound() and climb.outlook.is_reached_by(picks) and 0 <= done <= climb.terms.size
  require climb.leaves(climb.slope.centers, picks) and climb.slope.limit.holds(climb.slope.centers)
  decreases done
  claim any values: Values { climb.has_got_to(values, done, picks) }

  if done == 0 {
    canceling(0, 1, climb.unit)
    over_one_bottom([climb.slope.limit.sum.at(climb.slope.centers)])
  } else {
    climbing(climb, done - 1, picks)
    prove every before: Values {
      if climb.has_got_to(before, done - 1, picks) {
        any values: Values { climb.has_got_to(values, done, picks) }
      }
    } by {
      raising_a_term(climb, before, done - 1, picks)
    }
  }
}

proof fn raising_a_term(climb: Climb, before: Values, at: Int, picks: [Int]) {
  require climb.is_sound() and climb.outlook.is_reached_by(picks) and 0 <= at < climb.terms.size
  require climb.has_got_to(before, at, picks)
  claim any values: Values { climb.has_got_to(values, at + 1, picks) }

  (entry, rise) =
    (climb.slope.limit.sum.weights.entry_list()[at], rise_left(climb.terms[at], picks))
  prove every level in climb.terms[at] {
    every end: Number {
      if level.rise.value() == rise
          and not meets(picks, level.ruled_out_by)
          and climb.has_level(level, entry.key, entry.value, end) {
        any values: Values { climb.has_got_to(values, at + 1, picks) }
      }
    }
  } by {
    raising_to_a_level(climb, before, at, level, end, picks)
  }
}

proof fn raising_to_a_level(
  climb: Climb,
  before: Values,
  at: Int,
  level: Level<Integer>,
  end: Number,
  picks: [Int],
) {
  require climb.is_sound() and climb.outlook.is_reached_by(picks) and 0 <= at < climb.terms.size

  spec entries = climb.slope.limit.sum.weights.entry_list()

  require climb.has_got_to(before, at, picks)
    and climb.has_level(level, entries[at].key, entries[at].value, end)
  require level.rise.value() == rise_left(climb.terms[at], picks)
    and not meets(picks, level.ruled_out_by)

  claim any values: Values { climb.has_got_to(values, at + 1, picks) }

  (so_far, rise) = (total_rise(climb.terms[..at], picks), quotient(level.rise.value(), climb.unit))
  after = with_value(before, entries[at].key, end)
  a_move_is_left(climb, before, after, entries[at].key, end, level.ruled_out_by, picks)
  prove climb.slope.limit.sum.at(after) == climb.slope.limit.sum.at(before).plus(rise) by {
    moving_one_term(entries, at, before, after)
  }

  prove climb.slope.limit.holds(after) by {
    adding_keeps_order(
      climb.slope.limit.sum.at(before),
      climb.slope.limit.bound.value(),
      rise,
      climb.slope.stride.value(),
    )
  }

  prove total_rise(climb.terms[..at + 1], picks) == so_far + level.rise.value()
  adding_units(
    climb.slope.limit.sum.at(climb.slope.centers),
    so_far,
    level.rise.value(),
    climb.unit,
  )
  prove climb.has_got_to(after, at + 1, picks)
}

proof fn adding_units(start: Fraction, a: Int, b: Int, unit: Int) {
  require unit > 0
  claim start.plus(quotient(a, unit)).plus(quotient(b, unit)) == start.plus(quotient(a + b, unit))

  over_one_bottom([start, quotient(a, unit), quotient(b, unit)])
}

proof fn a_move_is_left(
  climb: Climb,
  before: Values,
  after: Values,
  quantity: Text,
  end: Number,
  ruled_out_by: [Int],
  picks: [Int],
) {
  require climb.leaves(before, picks) and is_moved(after, before, quantity, end)
  require is_open_unless(ruled_out_by, quantity, end, climb.slope.readings, climb.outlook)
    and not meets(picks, ruled_out_by)
  claim climb.leaves(after, picks)
}

proof fn moving_one_term(terms: [MapEntry<Text, Number>], at: Int, before: Values, after: Values) {
  require at >= 0
  require every other, term in terms {
    other == at or value_of(term.key, after) == value_of(term.key, before)
  }

  claim total(terms, after)
    == if terms.get(at) is some(term) {
      total(terms, before)
        .plus(term.value.value().times(value_of(term.key, after).minus(value_of(term.key, before))))
    } else {
      total(terms, before)
    }

  if terms.last() is some(last) {
    (rest, moved) = (terms[..terms.size - 1], terms.get(at) else last)
    (weight, from, to) =
      (moved.value.value(), value_of(moved.key, before), value_of(moved.key, after))
    moving_one_term(rest, at, before, after)
    distributing(weight, to, from.negated())
    negating_a_product(weight, from)
    over_one_bottom([
      total(rest, before),
      last.value.value().times(value_of(last.key, before)),
      weight.times(from),
      weight.times(to),
    ])
  }
}

spec fn is_moved(after: Values, before: Values, quantity: Str, value: Number) -> Bool {
  after.get(quantity) == value
    and every other: Text { other == quantity or after.get(other) == before.get(other) }
}

// Only proofs call this, since a spec function can't edit a Map.
fn with_value(values: Values, quantity: Str, value: Number) -> Values {
  claim never panics
  claim if values.has(quantity) { is_moved(result, values, quantity, value) }

  var moved = copy values
  if edit moved.get(quantity) is some(number) { number = value }
  moved
}
