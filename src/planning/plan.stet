// The cheapest measurements that would settle a verdict, or decide a target grade. This is the way
// into the planner, and README.md in this folder says how its modules fit together.

part plan_lemmas

import ../assessment { Assessment }
import ../borderline { Borderline }
import ../fraction { Fraction, over_one_bottom, whole, zero_and_one }
import ../number { Number }
import ../readings { Readings, Values }
import ../settling { shrinking_allows_nothing_new }
import ./cheapest { find_cheapest }
import ./goal { Goal }
import ./method {
  BadMethod, Method, are_left, are_left_by, are_positions, check_methods, cost_of, have_no_flaws,
  is_selection, picked,
}
import ./outlook { Outlook }
import ./price { prices_of }

// If no plan would do, this has the limits that would still be borderline after every method.
pub type PlanAnswer = plan(Plan) | no_plan(List<Borderline>)

// The methods are in the order of the caller's list. There are none if the matter is settled.
pub data Plan { methods: List<Method>, cost: Number, conclusion: Conclusion }

// A plan settles on a grade or on no grade. With a target, it says instead whether the part earns
// that grade or a better one.
pub type Conclusion = grade(Text) | no_grade | earns_target | misses_target

pub Conclusion is Shown {
  fn text(self) -> Text {
    match self {
      :grade(name) => "gets {name}"
      :no_grade => "gets no grade"
      :earns_target => "earns the target"
      :misses_target => "misses the target"
    }
  }
}

pub data UnknownGrade { name: Text }

UnknownGrade is Shown {
  fn text(self) -> Text { "no grade is named {@name}" }
}

pub spec fn is_valid_request(assessment: Assessment, methods: [Method], target: Str?) -> Bool {
  have_no_flaws(methods)
    and if target is some(name) {
      any finding in assessment.findings { finding.grade.name == name }
    }
}

// A plan does what it says. And if any set of the methods would do, there's a plan that's no
// dearer.
pub spec fn PlanAnswer.is_true_of(
  self,
  assessment: Assessment,
  methods: [Method],
  target: Str?,
) -> Bool {
  (if self is :plan(plan) { plan.is_true_of(assessment, methods, target) }) and every other: [Int] {
    if is_selection(other, methods.size)
        and would_settle(picked(other, methods), assessment, target) {
      self is :plan(plan) and plan.cost.value().at_most(cost_of(picked(other, methods)))
    }
  }
}

pub spec fn Plan.is_true_of(self, assessment: Assessment, methods: [Method], target: Str?) -> Bool {
  @cost.value() == cost_of(@methods)
    and (every method in @methods {
      any listed in methods { identical(method, listed) }
    })
    and would_settle(@methods, assessment, target)
    and every values: Values {
      if are_left(values, @methods, assessment.readings) {
        @conclusion.is_true_of(values, assessment, target)
      }
    }
}

pub spec fn Conclusion.is_true_of(
  self,
  values: Values,
  assessment: Assessment,
  target: Str?,
) -> Bool {
  opaque
  match self {
    :grade(name) => target is none and any rank, finding in assessment.findings {
      finding.grade.name == name and assessment.is_outcome(rank, values)
    }
    :no_grade => target is none and assessment.is_outcome(assessment.findings.size, values)
    :earns_target => target is some(name) and earn(values, name, assessment)
    :misses_target => target is some(name) and not earn(values, name, assessment)
  }
}

pub spec fn would_settle(methods: [Method], assessment: Assessment, target: Str?) -> Bool {
  opaque
  every one: Values {
    every other: Values {
      if are_left(one, methods, assessment.readings)
          and are_left(other, methods, assessment.readings) {
        agree(one, other, assessment, target)
      }
    }
  }
}

// Whether both have the same outcome, or with a target, whether both earn it or neither does.
pub spec fn agree(one: Values, other: Values, assessment: Assessment, target: Str?) -> Bool {
  opaque
  match target {
    some(name) => earn(one, name, assessment) == earn(other, name, assessment)
    none => every rank in 0..=assessment.findings.size {
      assessment.is_outcome(rank, one) == assessment.is_outcome(rank, other)
    }
  }
}

// Whether the values earn the named grade or a better one.
pub spec fn earn(values: Values, name: Str, assessment: Assessment) -> Bool {
  assessment.findings.find_where(finding => finding.grade.name == name) is some(rank)
    and assessment.earns_at_least(rank, values)
}

pub fn cheapest_plan(assessment: Assessment, methods: [Method], target: Str?) -> PlanAnswer
    fails BadMethod | UnknownGrade {
  claim succeeds == is_valid_request(assessment, methods, target)
  claim if succeeds { result.is_true_of(assessment, methods, target) }

  check_methods(methods)
  centers = assessment.readings.centers()
  (goal, conclusion) = aim(centers, assessment, target)
  outlook = Outlook(goal, assessment.readings, methods)
  proof no_method_rules_out_the_centers(centers, methods, assessment.readings)
  prove every other: [Int] {
    if are_positions(other, methods.size) {
      outlook.is_reached_by(other) == would_settle(picked(other, methods), assessment, target)
    }
  } by {
    reaching_is_settling(other, outlook, methods, conclusion, centers, assessment, target)
  }

  picks = find_cheapest(outlook, prices_of(methods)) else {
    narrowest = outlook.after(outlook.every_method())
    return :no_plan(assessment.with_readings(narrowest).borderline())
  }

  chosen = picks.map(at => methods[at])
  prove identical(chosen, picked(picks, methods))
  proof forecasts_leave_the_same_values(picks, outlook, methods)
  :plan(Plan { methods: chosen, cost: total_cost(chosen), conclusion })
}

// No plan rules out the centers, so the only conclusion that one can reach is theirs.
fn aim(centers: Values, assessment: Assessment, target: Str?) -> (Goal, Conclusion)
    fails UnknownGrade {
  claim succeeds
    == if target is some(name) {
      any finding in assessment.findings { finding.grade.name == name }
    }

  claim if succeeds { is_aim(result.0, result.1, centers, assessment, target) }

  grades = assessment.findings.map(finding => finding.grade)
  earned = assessment.rank_earned_by(centers)
  name = target else {
    goal = Goal(grades, earned, earned)
    return (goal, if grades.get(earned) is some(grade) { :grade(grade.name) } else { :no_grade })
  }

  rank = grades.find_where(grade => grade.name == name) else fail UnknownGrade { name }
  if earned <= rank {
    (Goal(grades, 0, rank), :earns_target)
  } else {
    (Goal(grades, rank + 1, grades.size), :misses_target)
  }
}

fn total_cost(methods: [Method]) -> Number {
  claim result.value() == cost_of(methods)

  var total = Number.from_int(0)
  for method in methods { total = total.add(method.cost) }
  total
}
