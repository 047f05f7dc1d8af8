// What a set of readings says about each grade. The parts have what follows from those findings:
// the verdicts, the borderline limits and the factor that would settle the verdict.

part assessment_verdict, assessment_borderline, assessment_factor, assessment_factor_lemmas

import ./borderline { Borderline }
import ./fraction { Fraction, whole, zero_and_one }
import ./grade { Grade }
import ./limit { Limit, Standing }
import ./number { Number }
import ./planning/method { BadMethod, Method }
import ./planning/plan { PlanAnswer, UnknownGrade, cheapest_plan, is_valid_request }
import ./precision { Precision, precision_up_to }
import ./readings {
  Inconsistent, Readings, Unmeasured, Values, a_factor_of_one_changes_nothing,
  a_larger_factor_allows_more, what_a_scaling_allows,
}
import ./search { all_met, find_example, standing_of }
import ./settling {
  certain_below, exact_readings_decide, excluded_below, is_allowed_below, is_touched_at,
  opens_above, shrinking_allows_nothing_new, the_centers_are_always_allowed,
}

// `passing` and `failing` are values within the readings that meet the grade and that miss it. Each
// is none if there are no such values.
pub data Finding { grade: Grade, standing: Standing, passing: Values?, failing: Values? }

// The findings are in the order of the grades, with the best first.
pub type Assessment { pub readonly readings: Readings, pub readonly findings: List<Finding> }
  claim every finding in @findings { finding.is_true_of(@readings) }
  claim every finding in @findings { finding.grade.is_measured_by(@readings) }

pub fn assess(grades: [Grade], readings: Readings) -> Assessment fails Unmeasured | Inconsistent {
  claim succeeds == every grade in grades { grade.is_measured_by(readings) }
  claim if succeeds { result.is_about(grades, readings) }

  var findings = List<Finding>()
  for grade in grades { findings.push(examine(grade, readings)) }

  Assessment { readings, findings }
}

fn examine(grade: Grade, readings: Readings) -> Finding fails Unmeasured | Inconsistent {
  claim succeeds == grade.is_measured_by(readings)
  claim if succeeds {
    identical(result.grade, grade) and result.is_true_of(readings)
  }

  grade.check_measured(readings)
  passing = find_example(grade.limits, [], readings)
  failing = find_example([], [grade], readings)
  standing: Standing = match (passing is not none, failing is not none) {
    (true, true) => :possible
    (true, false) => :certain
    (false, true) => :excluded
    (false, false) => panic("readings always allow some values")
  }

  Finding { grade, standing, passing, failing }
}

// Returns the names of the grades that have this standing, with the best first.
pub fn Assessment.grades(self, standing: Standing) -> List<Text> {
  claim every name: Text {
    result.has(name)
      == any finding in @findings { finding.grade.name == name and finding.standing == standing }
  }

  var names = List<Text>()
  for finding in @findings {
    if finding.standing == standing { names.push(finding.grade.name) }
  }

  names
}

// Assesses the same grades from other readings of the same quantities.
internal fn Assessment.with_readings(self, readings: Readings) -> Assessment {
  assess(@findings.map(finding => finding.grade), readings) catch _ {
    panic("the same quantities have readings")
  }
}

// Returns the cheapest of the methods that would settle the verdict, if the readings keep their
// centers. With a target, they only have to decide whether the part earns that grade or a better
// one. Of equally cheap plans, the one with the fewest methods wins, and then the one with the
// earliest method that the other lacks. At worst, the time is exponential in the number of methods.
pub fn Assessment.plan(self, methods: [Method], target: Str? = none) -> PlanAnswer
    fails BadMethod | UnknownGrade {
  claim succeeds == is_valid_request(self, methods, target)
  claim if succeeds { result.is_true_of(self, methods, target) }

  cheapest_plan(self, methods, target)
}

pub spec fn Finding.is_true_of(self, readings: Readings) -> Bool {
  (@standing == :certain) == @grade.always_holds(readings)
    and (@standing == :excluded) == @grade.never_holds(readings)
    and match @passing {
      some(values) => readings.allow(values) and @grade.holds(values)
      none => @standing == :excluded
    }
    and match @failing {
      some(values) => readings.allow(values) and not @grade.holds(values)
      none => @standing == :certain
    }
}

pub spec fn Assessment.is_about(self, grades: [Grade], readings: Readings) -> Bool {
  identical(@readings, readings)
    and @findings.size == grades.size
    and every at, finding in @findings { identical(finding.grade, grades[at]) }
}
