import random
import ./src/drawn { draw_readings, draw_scale, draw_values }

// A law says nothing of a call that panics, so one that always did would prove nothing.
test "the code in the laws runs to its end" (seed: u32) {
  var rng = random.new(seed)
  readings = draw_readings(edit rng, rng.below(4) + 1)
  tied = draw_values(edit rng, readings)
  scale = draw_scale(edit rng, readings, tied)
  factor = Number("{rng.below(12)}/10")

  expect the_settling_factor_is_just_enough(scale, readings, factor) succeeds
  expect a_sum_can_reach_both_ends_of_its_range(scale.grades[0].limits[0].sum, readings) succeeds
  expect a_possible_grade_has_a_borderline_limit(scale.assess(readings), 0) succeeds
}
