// Why the cheapest way to reach the goal is the cheapest way to settle what was asked.

part of plan

// Values meet the goal just when they agree with the centers, and then the conclusion is true.
spec fn is_aim(
  goal: Goal,
  conclusion: Conclusion,
  centers: Values,
  assessment: Assessment,
  target: Str?,
) -> Bool {
  every values: Values {
    goal.holds(values) == agree(centers, values, assessment, target)
      and if goal.holds(values) { conclusion.is_true_of(values, assessment, target) }
  }
}

proof fn no_method_rules_out_the_centers(centers: Values, methods: [Method], present: Readings) {
  require have_no_flaws(methods) and present.allow_at(whole(0), centers)
  require every quantity, interval in present.intervals {
    centers.get(quantity) is some(number) and number.value() == interval.midpoint()
  }

  claim are_left(centers, methods, present)

  shrinking_allows_nothing_new(present)
  prove every center: Fraction {
    every uncertainty: Fraction {
      if whole(0).at_most(uncertainty) { center.is_within(uncertainty, of: center) }
    }
  } by {
    over_one_bottom([center, uncertainty])
  }
}

proof fn forecasts_leave_the_same_values(picks: [Int], outlook: Outlook, methods: [Method]) {
  require outlook.is_about(outlook.goal, outlook.present, methods)
    and are_positions(picks, methods.size)
  claim outlook.is_reached_by(picks) == every values: Values {
    if are_left(values, picked(picks, methods), outlook.present) { outlook.goal.holds(values) }
  }

  prove every values: Values {
    are_left_by(values, picks, outlook.forecasts, outlook.present)
      == are_left(values, picked(picks, methods), outlook.present)
  }
}

proof fn reaching_is_settling(
  picks: [Int],
  outlook: Outlook,
  methods: [Method],
  conclusion: Conclusion,
  centers: Values,
  assessment: Assessment,
  target: Str?,
) {
  require outlook.is_about(outlook.goal, assessment.readings, methods)
    and are_positions(picks, methods.size)
  require are_left(centers, methods, assessment.readings)
  require is_aim(outlook.goal, conclusion, centers, assessment, target)
  claim outlook.is_reached_by(picks) == would_settle(picked(picks, methods), assessment, target)

  forecasts_leave_the_same_values(picks, outlook, methods)
  prove are_left(centers, picked(picks, methods), assessment.readings)
}
