// What a plan has to show of all the values that it leaves.
import ../grade { Grade, none_holds }
import ../limit { Limit, all_hold }
import ../readings { Readings, Values }
import ../search { all_met, find_example }
import ../sum { Sum }

// Values meet a goal if they meet one of the accepted grades, and none of the better ones.
pub type Goal { better: List<Grade>, accepted: List<Grade> }

pub spec fn Goal.holds(self, values: Values) -> Bool {
  opaque
  none_holds(@better, values) and not none_holds(@accepted, values)
}

// The goal that the outcome's rank is from `best` to `worst`. The last rank is for no grade.
pub fn Goal.new(grades: [Grade], best: Size, worst: Size) -> Goal {
  require best <= worst <= grades.size
  claim every values: Values {
    result.holds(values)
      == (none_holds(grades[..best], values)
        and (worst == grades.size or not none_holds(grades[..worst + 1], values)))
  }

  outcomes = grades + [Grade { name: "no grade" }]
  Goal { better: outcomes[..best], accepted: outcomes[best..worst + 1] }
}

pub fn Goal.is_met(self, values: Values) -> Bool {
  claim result == @holds(values)

  not any_met(@better, values) and any_met(@accepted, values)
}

fn any_met(grades: [Grade], values: Values) -> Bool {
  claim result != none_holds(grades, values)

  grades.any(grade => all_met(grade.limits, values))
}

// Returns values within the readings that miss the goal, if there are any.
pub fn Goal.find_miss(self, readings: Readings) -> Values? {
  claim match result {
    some(values) => readings.allow(values) and not @holds(values)
    none => every values: Values {
      if readings.allow(values) { @holds(values) }
    }
  }

  for grade in @better {
    if find_example(grade.limits, [], readings) is some(values) { return values }
  }

  find_example([], @accepted, readings)
}

// Whether some values within the readings meet both the goal and these limits.
pub fn Goal.can_be_met(self, limits: [Limit], readings: Readings) -> Bool {
  claim result or every values: Values {
    not (readings.allow(values) and all_hold(limits, values) and @holds(values))
  }

  @accepted.any(grade => find_example(grade.limits + limits, @better, readings) is not none)
}

// Returns the limits of a better grade that these values meet, if there is one.
pub fn Goal.better_limits_met(self, values: Values) -> [Limit]? {
  grade = try @better.last_where(each => all_met(each.limits, values))
  grade.limits
}

// Returns the limits that a miss may have had to keep, if it was to meet the goal.
pub fn Goal.limits_broken_by(self, miss: Values) -> List<Limit> {
  if @better_limits_met(miss) is some(limits) { return limits.map(limit => limit.negated()) }
  @accepted.flat_map(grade => grade.limits.filter(limit => not all_met([limit], miss)))
}

// Whether a limit is on another sum of several quantities, which has one of this sum's.
pub fn Goal.has_sum_overlapping(self, sum: Sum) -> Bool {
  @better.any(grade => overlaps(grade, sum)) or @accepted.any(grade => overlaps(grade, sum))
}

fn overlaps(grade: Grade, sum: Sum) -> Bool {
  grade.limits.any(limit => {
    limit.sum.weights.size > 1
      and limit.sum != sum
      and sum.weights.any((quantity, _) => limit.sum.weights.has(quantity))
  })
}
