// Finds values within the readings that meet some limits and miss some grades, or shows that there
// are none. The simplex method proposes each answer, and its evidence is checked here.
import ./consequence { consequence_of }
import ./grade { Grade, none_holds }
import ./limit { Limit, Standing, all_hold }
import ./number { Number }
import ./readings { Readings, Values }
import ./simplex

// Returns values that meet all of the limits, if there are any.
fn find_meeting(limits: [Limit], readings: Readings) -> Values? {
  claim match result {
    some(values) => readings.allow(values) and all_hold(limits, values)
    none => every values: Values { not (readings.allow(values) and all_hold(limits, values)) }
  }

  var undecided = List<Limit>()
  for limit in limits {
    invariant every values: Values {
      if all_hold(limits, values) { all_hold(undecided, values) }
    }

    match standing_of(limit, readings) {
      :certain => {}
      :possible => undecided.push(limit)
      :excluded => return none
    }
  }

  match simplex.propose(undecided, readings) {
    :example(proposed) => checked_example(proposed, limits, readings)
    :conflict(multipliers) => {
      consequence = consequence_of(undecided, multipliers)
      if standing_of(consequence, readings) != :excluded { panic("the conflict isn't one") }
      none
    }
  }
}

// Fills in the quantities that the simplex method left out, and panics if it was wrong.
pub fn checked_example(proposed: Values, limits: [Limit], readings: Readings) -> Values {
  claim readings.allow(result) and all_hold(limits, result)

  var values = readings.centers()
  for quantity, number in proposed { values[quantity] = number }
  if not (readings.has(values) and all_met(limits, values)) { panic("the example is wrong") }
  values
}

pub spec fn is_example(
  values: Values,
  limits: [Limit],
  avoided: [Grade],
  readings: Readings,
) -> Bool {
  readings.allow(values) and all_hold(limits, values) and none_holds(avoided, values)
}

// Returns values that meet all of the limits and none of the avoided grades, if there are any.
pub fn find_example(limits: [Limit], avoided: [Grade], readings: Readings) -> Values? {
  require limits.all(limit => limit.has_readings(readings))
  require avoided.all(grade => grade.has_readings(readings))
  claim match result {
    some(values) => is_example(values, limits, avoided, readings)
    none => every values: Values { not is_example(values, limits, avoided, readings) }
  }

  candidate = try find_meeting(limits, readings)
  at = grade_in_the_way(candidate, limits, avoided, readings) else return candidate

  // Try each of its limits as the first to be missed, so that no values are searched twice.
  var narrowed = copy limits
  for done, limit in avoided[at].limits {
    invariant every values: Values {
      is_example(values, narrowed, avoided, readings)
        == is_example(values, limits, avoided, readings)
    }

    invariant every values: Values {
      if is_example(values, limits, avoided, readings) {
        all_hold(avoided[at].limits[..done], values)
      }
    }

    if plainly_follows(limit, limits, readings) { continue }
    missing_it = with_limit(copy narrowed, limit.negated())

    // allow(may-not-terminate): each level rules out one more of the avoided grades.
    if find_example(missing_it, avoided, readings) is some(values) { return values }
    narrowed = with_limit(narrowed, limit)
  }

  none
}

// Returns the position of a grade that the candidate meets. Any would do, but one that the limits
// leave no way around ends the search at once, and a later one is usually wider and rules out more.
fn grade_in_the_way(
  candidate: Values,
  limits: [Limit],
  avoided: [Grade],
  readings: Readings,
) -> Int? {
  claim if result is none { none_holds(avoided, candidate) }

  var last_met: Int? = none
  for at, grade in avoided {
    if not all_met(grade.limits, candidate) { continue }
    if not grade.limits.any(limit => can_miss(limit, limits, readings)) { return at }
    last_met = at
  }

  last_met
}

fn can_miss(missed: Limit, kept: [Limit], readings: Readings) -> Bool {
  not plainly_follows(missed, kept, readings)
    and find_meeting(with_limit(kept, missed.negated()), readings) is not none
}

// Whether the limit is certain, or follows from a kept one on the same sum. Grades often have most
// of their limits in common, and this saves solving all of them again for each.
fn plainly_follows(limit: Limit, kept: [Limit], readings: Readings) -> Bool {
  require limit.has_readings(readings)
  claim if result {
    every values: Values {
      if readings.allow(values) and all_hold(kept, values) { limit.holds(values) }
    }
  }

  if standing_of(limit, readings) == :certain { return true }
  for each in kept {
    if each.relation.is_upper != limit.relation.is_upper or each.sum != limit.sum { continue }
    both = consequence_of([each, limit.negated()], List.filled(2, Number.from_int(1)))
    if standing_of(both, readings) == :excluded { return true }
  }

  false
}

fn with_limit(take limits: List<Limit>, limit: Limit) -> List<Limit> {
  claim every values: Values {
    all_hold(result, values) == (all_hold(old limits, values) and limit.holds(values))
  }

  limits.push(limit)
  limits
}

pub fn all_met(limits: [Limit], values: Values) -> Bool {
  claim result == all_hold(limits, values)

  for limit in limits {
    is_met = limit.is_met(values) catch _ { panic("each quantity has a value") }
    if not is_met { return false }
  }

  true
}

pub fn standing_of(limit: Limit, readings: Readings) -> Standing {
  limit.standing(readings) catch _ { panic("each quantity has a reading") }
}
