// Why every plan meets the stack for a limit.

part of stacking

// All that's known once the terms have been built.
spec data Climb {
  outlook: Outlook,
  limit: Limit,
  centers: Values,
  slope: Readings,
  stride: Fraction,
  unit: Int,
  terms: List<Term>,
}

spec fn Climb.is_sound(self) -> Bool {
  @unit > 0
    and @limit.relation.is_upper
    and @terms.size == @limit.sum.weights.size
    and (every at, entry in @limit.sum.weights.entry_list() {
      @centers.has(entry.key) and @has_levels(@terms[at], entry.key, entry.value)
    })
    and @has_no_way_across()
}

spec fn Climb.has_no_way_across(self) -> Bool {
  opaque
  every values: Values {
    if @slope.allow(values)
        and @outlook.goal.holds(values)
        and @limit.sum.at(values).at_most(@limit.bound.value().plus(@stride)) {
      @limit.holds(values)
    }
  }
}

spec fn Climb.has_levels(self, term: [Level], quantity: Str, weight: Number) -> Bool {
  opaque
  every level in term {
    any end: Number { @has_level(level, quantity, weight, end) }
  }
}

// The quantity is at this level if it has the value `end`.
spec fn Climb.has_level(self, level: Level, quantity: Str, weight: Number, end: Number) -> Bool {
  opaque
  rise = weight.value().times(end.value().minus(value_of(quantity, @centers)))
  @unit > 0
    and rise == quotient(level.rise.value(), @unit)
    and rise.at_most(@stride)
    and is_open_unless(level.ruled_out_by, quantity, end, @slope, @outlook)
}

spec fn Climb.leaves(self, values: Values, plan: [Int]) -> Bool {
  opaque
  are_left_by(values, plan, @outlook.forecasts, @outlook.present) and @slope.allow(values)
}

// The first terms have risen as far as the plan lets them, and the limit still holds.
spec fn Climb.has_got_to(self, values: Values, done: Int, plan: [Int]) -> Bool {
  opaque
  @unit > 0
    and 0 <= done <= @terms.size
    and @leaves(values, plan)
    and @limit.holds(values)
    and @limit.sum.at(values)
      == @limit.sum.at(@centers).plus(quotient(total_rise(@terms[..done], plan), @unit))
    and every at, entry in @limit.sum.weights.entry_list() {
      at < done or values.get(entry.key) == @centers.get(entry.key)
    }
}

proof fn steps_make_a_climb(climb: Climb, steps: [List<Step>]) {
  spec (entries, present) = (climb.limit.sum.weights.entry_list(), climb.outlook.present)

  require climb.unit > 0 and climb.limit.relation.is_upper and climb.has_no_way_across()
  require steps.size == entries.size and climb.terms.size == entries.size
  require every quantity, interval in present.intervals {
    climb.centers.get(quantity) is some(center) and center.value() == interval.midpoint()
  }

  require every entry in entries { present.intervals.has(entry.key) }
  require every at, entry in entries {
    every step in steps[at] {
      step.is_true_of(entry.key, entry.value, climb.slope, climb.outlook)
    }
  }

  require every term in steps {
    every step in term { step.rise.value().at_most(climb.stride) }
  }

  require every at, term in climb.terms { are_levels_from(term, steps[at], climb.unit) }

  claim climb.is_sound()

  prove every at, entry in entries {
    climb.has_levels(climb.terms[at], entry.key, entry.value)
  } by {
    steps_make_levels(climb, climb.terms[at], steps[at], entry.key, entry.value)
  }
}

proof fn steps_make_levels(
  climb: Climb,
  term: [Level],
  steps: [Step],
  quantity: Text,
  weight: Number,
) {
  require climb.unit > 0 and are_levels_from(term, steps, climb.unit)
  require value_of(quantity, climb.centers) == climb.outlook.present.midpoint(quantity)
  require every step in steps {
    step.is_true_of(quantity, weight, climb.slope, climb.outlook)
      and step.rise.value().at_most(climb.stride)
  }

  claim climb.has_levels(term, quantity, weight)

  prove every at, level in term { climb.has_level(level, quantity, weight, steps[at].end) }
}

proof fn every_plan_has_room(climb: Climb, stack: Stack, margin: Int) {
  require climb.is_sound() and climb.limit.holds(climb.centers)
  require every plan: [Int] { climb.leaves(climb.centers, plan) }
  require climb.limit.bound.value().minus(climb.limit.sum.at(climb.centers))
    == quotient(margin, climb.unit)
  require stack.room.value() == margin - if climb.limit.relation.is_strict { 1 } else { 0 }
  require every plan: [Int] {
    total_rise(stack.terms, plan) <= total_rise(climb.terms, plan)
  }

  claim every plan: [Int] {
    if climb.outlook.is_reached_by(plan) { stack.is_met_by(plan) }
  } by {
    climbing(climb, climb.terms.size, plan)
    staying_within_the_margin(
      climb.limit,
      climb.limit.sum.at(climb.centers),
      total_rise(climb.terms, plan),
      margin,
      climb.unit,
    )
  }
}

proof fn staying_within_the_margin(
  limit: Limit,
  start: Fraction,
  rise: Int,
  margin: Int,
  unit: Int,
) {
  require unit > 0
    and limit.relation.is_upper
    and limit.bound.value().minus(start) == quotient(margin, unit)
  claim if limit.holds_at(start.plus(quotient(rise, unit))) {
    rise <= margin - if limit.relation.is_strict { 1 } else { 0 }
  }

  comparing_ratios(rise, unit, margin, unit)
  over_one_bottom([start, limit.bound.value(), quotient(rise, unit)])
}

proof fn climbing(climb: Climb, done: Int, plan: [Int]) {
  require climb.is_sound() and climb.outlook.is_reached_by(plan) and 0 <= done <= climb.terms.size
  require climb.leaves(climb.centers, plan) and climb.limit.holds(climb.centers)
  decreases done
  claim any values: Values { climb.has_got_to(values, done, plan) }

  if done == 0 {
    canceling(0, 1, climb.unit)
    over_one_bottom([climb.limit.sum.at(climb.centers)])
  } else {
    climbing(climb, done - 1, plan)
    prove every before: Values {
      if climb.has_got_to(before, done - 1, plan) {
        any values: Values { climb.has_got_to(values, done, plan) }
      }
    } by {
      raising_a_term(climb, before, done - 1, plan)
    }
  }
}

proof fn raising_a_term(climb: Climb, before: Values, at: Int, plan: [Int]) {
  require climb.is_sound() and climb.outlook.is_reached_by(plan) and 0 <= at < climb.terms.size
  require climb.has_got_to(before, at, plan)
  claim any values: Values { climb.has_got_to(values, at + 1, plan) }

  (entry, rise) = (climb.limit.sum.weights.entry_list()[at], rise_left(climb.terms[at], plan))
  prove every level in climb.terms[at] {
    every end: Number {
      if level.rise.value() == rise
          and not meets(plan, level.ruled_out_by)
          and climb.has_level(level, entry.key, entry.value, end) {
        any values: Values { climb.has_got_to(values, at + 1, plan) }
      }
    }
  } by {
    raising_to_a_level(climb, before, at, level, end, plan)
  }
}

proof fn raising_to_a_level(
  climb: Climb,
  before: Values,
  at: Int,
  level: Level,
  end: Number,
  plan: [Int],
) {
  require climb.is_sound() and climb.outlook.is_reached_by(plan) and 0 <= at < climb.terms.size

  spec entries = climb.limit.sum.weights.entry_list()

  require climb.has_got_to(before, at, plan)
    and climb.has_level(level, entries[at].key, entries[at].value, end)
  require level.rise.value() == rise_left(climb.terms[at], plan)
    and not meets(plan, level.ruled_out_by)

  claim any values: Values { climb.has_got_to(values, at + 1, plan) }

  (so_far, rise) = (total_rise(climb.terms[..at], plan), quotient(level.rise.value(), climb.unit))
  after = with_value(before, entries[at].key, end)
  a_move_is_left(climb, before, after, entries[at].key, end, level.ruled_out_by, plan)
  prove climb.limit.sum.at(after) == climb.limit.sum.at(before).plus(rise) by {
    moving_one_term(entries, at, before, after)
  }

  prove climb.limit.holds(after) by {
    adding_keeps_order(climb.limit.sum.at(before), climb.limit.bound.value(), rise, climb.stride)
  }

  prove total_rise(climb.terms[..at + 1], plan) == so_far + level.rise.value()
  adding_units(climb.limit.sum.at(climb.centers), so_far, level.rise.value(), climb.unit)
  prove climb.has_got_to(after, at + 1, plan)
}

proof fn adding_units(start: Fraction, a: Int, b: Int, unit: Int) {
  require unit > 0
  claim start.plus(quotient(a, unit)).plus(quotient(b, unit)) == start.plus(quotient(a + b, unit))

  over_one_bottom([start, quotient(a, unit), quotient(b, unit)])
}

proof fn a_move_is_left(
  climb: Climb,
  before: Values,
  after: Values,
  quantity: Text,
  end: Number,
  ruled_out_by: [Int],
  plan: [Int],
) {
  require climb.leaves(before, plan) and is_moved(after, before, quantity, end)
  require is_open_unless(ruled_out_by, quantity, end, climb.slope, climb.outlook)
    and not meets(plan, ruled_out_by)
  claim climb.leaves(after, plan)
}

proof fn moving_one_term(terms: [MapEntry<Text, Number>], at: Int, before: Values, after: Values) {
  require at >= 0
  require every other, term in terms {
    other == at or value_of(term.key, after) == value_of(term.key, before)
  }

  claim total(terms, after)
    == if terms.get(at) is some(term) {
      total(terms, before)
        .plus(term.value.value().times(value_of(term.key, after).minus(value_of(term.key, before))))
    } else {
      total(terms, before)
    }

  if terms.last() is some(last) {
    (rest, moved) = (terms[..terms.size - 1], terms.get(at) else last)
    (weight, from, to) =
      (moved.value.value(), value_of(moved.key, before), value_of(moved.key, after))
    moving_one_term(rest, at, before, after)
    distributing(weight, to, from.negated())
    negating_a_product(weight, from)
    over_one_bottom([
      total(rest, before),
      last.value.value().times(value_of(last.key, before)),
      weight.times(from),
      weight.times(to),
    ])
  }
}

spec fn is_moved(after: Values, before: Values, quantity: Str, value: Number) -> Bool {
  after.get(quantity) == value
    and every other: Text { other == quantity or after.get(other) == before.get(other) }
}

// Only proofs call this, since a spec function can't edit a Map.
fn with_value(values: Values, quantity: Str, value: Number) -> Values {
  claim never panics
  claim if values.has(quantity) { is_moved(result, values, quantity, value) }

  var moved = copy values
  if edit moved.get(quantity) is some(number) { number = value }
  moved
}
