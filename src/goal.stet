// What a plan has to show of all the values that it leaves.
import ./grade { Grade }
import ./readings { Readings, Values }
import ./search { all_met, find_example }

// Values meet a goal if they meet one of the accepted grades, and none of the better ones.
pub type Goal { better: List<Grade>, accepted: List<Grade> }

// The goal that the outcome's rank is from `best` to `worst`. The last rank is for no grade.
pub fn Goal.new(grades: [Grade], best: Size, worst: Size) -> Goal {
  require best <= worst <= grades.size

  outcomes = grades + [Grade { name: "no grade" }]
  Goal { better: outcomes[..best], accepted: outcomes[best..worst + 1] }
}

pub fn Goal.is_met(self, values: Values) -> Bool {
  not any_met(@better, values) and any_met(@accepted, values)
}

fn any_met(grades: [Grade], values: Values) -> Bool {
  grades.any(grade => all_met(grade.limits, values))
}

// Returns values within the readings that miss the goal, if there are any.
pub fn Goal.find_miss(self, readings: Readings) -> Values? {
  for grade in @better {
    if find_example(grade.limits, [], readings) is some(values) { return values }
  }

  find_example([], @accepted, readings)
}
