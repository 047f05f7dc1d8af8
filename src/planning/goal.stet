// What a plan has to show of all the values that it leaves.
import ../grade { Grade, none_holds }
import ../limit { Limit, all_hold }
import ../readings { Readings, Values }
import ../search { all_met, find_example }

// Values meet a goal if they meet one of the accepted grades, and none of the better ones.
pub type Goal { pub readonly better: List<Grade>, pub readonly accepted: List<Grade> }

pub spec fn Goal.holds(self, values: Values) -> Bool {
  opaque
  none_holds(@better, values) and not none_holds(@accepted, values)
}

// The goal that the outcome's rank is from `best` to `worst`. The last rank is for no grade.
pub fn Goal.new(grades: [Grade], best: Size, worst: Size) -> Goal {
  require best <= worst <= grades.size
  claim every values: Values {
    result.holds(values)
      == (none_holds(grades[..best], values)
        and (worst == grades.size or not none_holds(grades[..worst + 1], values)))
  }

  outcomes = grades + [Grade { name: "no grade" }]
  Goal { better: outcomes[..best], accepted: outcomes[best..worst + 1] }
}

pub fn Goal.is_met(self, values: Values) -> Bool {
  claim result == @holds(values)

  not any_met(@better, values) and any_met(@accepted, values)
}

fn any_met(grades: [Grade], values: Values) -> Bool {
  claim result != none_holds(grades, values)

  grades.any(grade => all_met(grade.limits, values))
}

// Returns values within the readings that miss the goal, if there are any.
pub fn Goal.find_miss(self, readings: Readings) -> Values? {
  claim match result {
    some(values) => readings.allow(values) and not @holds(values)
    none => every values: Values {
      if readings.allow(values) { @holds(values) }
    }
  }

  for grade in @better {
    if find_example(grade.limits, [], readings) is some(values) { return values }
  }

  find_example([], @accepted, readings)
}

// Whether some values within the readings meet both the goal and these limits.
pub fn Goal.can_be_met(self, limits: [Limit], readings: Readings) -> Bool {
  claim result or every values: Values {
    not (readings.allow(values) and all_hold(limits, values) and @holds(values))
  }

  @accepted.any(grade => find_example(grade.limits + limits, @better, readings) is not none)
}
