// A thing's outcome is the best grade that its true values meet. A grade can be possible and yet
// not be a possible outcome, if a better one holds wherever it does.
import ./grade { Grade, none_holds }
import ./readings { Readings, Values }
import ./search { find_example }

// `grades` has the names of those that could be the outcome, with the best first.
pub data Outcomes { grades: List<Text>, may_miss_all: Bool }

pub spec fn is_outcome(grades: [Grade], at: Int, values: Values) -> Bool {
  0 <= at < grades.size and grades[at].holds(values) and none_holds(grades[..at], values)
}

pub spec fn can_be_outcome(grades: [Grade], at: Int, readings: Readings) -> Bool {
  any values: Values { readings.allow(values) and is_outcome(grades, at, values) }
}

pub spec fn Outcomes.are_true_of(self, grades: [Grade], readings: Readings) -> Bool {
  @may_miss_all == (any values: Values { readings.allow(values) and none_holds(grades, values) })
    and every name: Text {
      @grades.has(name)
        == any at, grade in grades { grade.name == name and can_be_outcome(grades, at, readings) }
    }
}

pub fn possible_outcomes(grades: [Grade], readings: Readings) -> Outcomes {
  require grades.all(grade => grade.has_readings(readings))
  claim result.are_true_of(grades, readings)

  var names = List<Text>()
  for done, grade in grades {
    invariant every name: Text {
      names.has(name) == any at in 0..done {
        grades[at].name == name and can_be_outcome(grades, at, readings)
      }
    }

    example = find_example(grade.limits, grades[..done], readings)
    if example is not none { names.push(grade.name) }
  }

  Outcomes { grades: names, may_miss_all: find_example([], grades, readings) is not none }
}
