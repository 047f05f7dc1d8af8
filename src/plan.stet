// The cheapest measurements that would settle a verdict, or decide a target grade.
import ./assessment { Assessment }
import ./borderline { Borderline }
import ./cheapest { find_cheapest }
import ./goal { Goal }
import ./method { BadMethod, Method, check_methods }
import ./need { Outlook }
import ./number { Number }
import ./price { prices_of }

// If no plan would do, this has the limits that would still be borderline after every method.
pub type PlanAnswer = plan(Plan) | no_plan(List<Borderline>)

// The methods are in the order of the caller's list. There are none if the matter is settled.
pub data Plan { methods: List<Method>, cost: Number, conclusion: Conclusion }

// A plan settles on a grade or on no grade. With a target, it says instead whether the part earns
// that grade or a better one.
pub type Conclusion = grade(Text) | no_grade | earns_target | misses_target

pub data UnknownGrade { name: Text }

UnknownGrade is Shown {
  fn text(self) -> Text { "no grade is named {@name}" }
}

pub fn cheapest_plan(assessment: Assessment, methods: [Method], target: Str?) -> PlanAnswer
    fails BadMethod | UnknownGrade {
  check_methods(methods)
  (goal, conclusion) = aim(assessment, target)
  outlook = Outlook(goal, assessment.readings, methods)
  picks = find_cheapest(outlook, prices_of(methods)) else {
    narrowest = outlook.after(outlook.every_method())
    return :no_plan(assessment.with_readings(narrowest).borderline())
  }

  picked = picks.map(at => methods[at])
  :plan(Plan { methods: picked, cost: total_cost(picked), conclusion })
}

// No plan rules out the centers, so the only conclusion that one can reach is theirs.
fn aim(assessment: Assessment, target: Str?) -> (Goal, Conclusion) fails UnknownGrade {
  grades = assessment.findings.map(finding => finding.grade)
  earned = assessment.rank_earned_by(assessment.readings.centers())
  name = target else {
    goal = Goal(grades, earned, earned)
    return (goal, if grades.get(earned) is some(grade) { :grade(grade.name) } else { :no_grade })
  }

  rank = grades.find_where(grade => grade.name == name) else fail UnknownGrade { name }
  if earned <= rank {
    (Goal(grades, 0, rank), :earns_target)
  } else {
    (Goal(grades, rank + 1, grades.size), :misses_target)
  }
}

fn total_cost(methods: [Method]) -> Number {
  var total = Number.from_int(0)
  for method in methods { total = total.add(method.cost) }
  total
}
