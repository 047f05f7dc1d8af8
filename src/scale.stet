// The grades that a thing can earn, in order.
import ./assessment { Assessment }
import ./grade { Grade }
import ./outcomes { Outcomes, possible_outcomes }
import ./readings { Inconsistent, Readings, Unmeasured }

// The best grade comes first. A better grade needn't imply a worse one.
pub type Scale { pub readonly grades: List<Grade> }

// Results name their grades, so two with one name couldn't be told apart.
pub data DuplicateGrade { name: Text }

DuplicateGrade is Shown {
  fn text(self) -> Text { "two grades are named {@name}" }
}

pub fn Scale.new(take grades: List<Grade>) -> Scale fails DuplicateGrade {
  claim succeeds == every at, grade in old grades {
    every earlier in 0..at { (old grades)[earlier].name != grade.name }
  }

  claim if succeeds { identical(result.grades, old grades) }

  var names = Set<Text>()
  for grade in grades {
    if not names.add(grade.name) { fail DuplicateGrade { name: grade.name } }
  }

  Scale { grades }
}

// Finds the standing of each grade. It fails if a limit names a quantity that has no reading, since
// that's as likely to be a misspelling as anything else, or one that's inconsistent. Of several,
// it reports the first that the scale names.
pub fn Scale.assess(self, readings: Readings) -> Assessment fails Unmeasured | Inconsistent {
  claim succeeds == every grade in @grades { grade.is_measured_by(readings) }
  claim if succeeds { result.is_about(@grades, readings) }

  assessment.assess(@grades, readings)
}

// Finds which grades could turn out to be the best that holds. It fails as `assess` does, and is a
// separate call since its time can grow exponentially with the number of grades that overlap.
pub fn Scale.outcomes(self, readings: Readings) -> Outcomes fails Unmeasured | Inconsistent {
  claim succeeds == every grade in @grades { grade.is_measured_by(readings) }
  claim if succeeds { result.are_true_of(@grades, readings) }

  for grade in @grades { grade.check_measured(readings) }
  possible_outcomes(@grades, readings)
}
