import random
import ./src/drawn { draw_readings, draw_scale, draw_values }
import ./src/shorthand { between, grades_of }

// A law says nothing of a call that panics, so one that always did would prove nothing.
test "the code in the laws runs to its end" (seed: u32) {
  var rng = random.new(seed)
  readings = draw_readings(edit rng, rng.below(4) + 1)
  tied = draw_values(edit rng, readings)
  scale = draw_scale(edit rng, readings, tied)
  factor = Number("{rng.below(12)}/10")

  expect the_settling_factor_is_just_enough(scale, readings, factor) succeeds
  expect a_sum_can_reach_both_ends_of_its_range(scale.grades[0].limits[0].sum, readings) succeeds
  expect a_possible_grade_has_a_borderline_limit(scale.assess(readings), 0) succeeds
  expect the_cautious_verdict_is_the_worst_outcome(scale, readings) succeeds
  expect the_verdicts_agree_just_when_settled(scale.assess(readings))

  halved = readings.with_uncertainty_times(Number("0.5"))
  expect narrowing_never_worsens_the_cautious_verdict(scale, readings, halved)
}

test "the laws about a series of calls run to their end" {
  steps: List<Step> = [:measure("x", between("1", "2")), :measure("x", between("3", "4"))]
  expect inconsistent_just_when_no_value_is_shared(steps, "x")
  expect not inconsistent_just_when_no_value_is_shared(steps + [:discard("x")], "x")
  expect no_grade_is_judged_from_readings_that_disagree(Scale(grades_of(["x < 9"])), steps, "x")
}
