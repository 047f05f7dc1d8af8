// Laws about several calls. This file is only here for its proofs, and users can't import it.

part proofs/witnesses, proofs/blends, proofs/verdicts, proofs/histories

import ./grading {
  Assessment, Finding, Fraction, Grade, Interval, Limit, Number, Readings, Scale, Sum, Values,
}
import ./src/assessment { assessing_a_scaling }
import ./src/fraction {
  adding_distances, commuting, distributing, over_one_bottom, regrouping, scaling_a_distance,
  scaling_keeps_order, whole, zero_and_one,
}
import ./src/grade { none_holds }
import ./src/interval { lies_around_its_midpoint, multiplying_the_ends }
import ./src/outcomes { can_be_outcome }
import ./src/readings {
  a_factor_of_one_changes_nothing, a_larger_factor_allows_more, what_a_scaling_allows,
}
import ./src/search { find_example }
import ./src/settling { including_bounds, is_touched_at, opens_above, touch, touch_all }
import ./src/sum { scaling_the_readings, total, total_midpoint, total_radius, value_of }

// Each interval of the wide readings contains the one that the narrow readings have.
pub spec fn is_narrowing(wide: Readings, narrow: Readings) -> Bool {
  every quantity, outer in wide.intervals {
    narrow.intervals.get(quantity) is some(inner)
      and outer.contains(inner.low.value())
      and outer.contains(inner.high.value())
  }
}

// Each grade that was certain or excluded still is.
pub spec fn keeps_decisions(before: Assessment, after: Assessment) -> Bool {
  after.findings.size == before.findings.size and every at, finding in before.findings {
    finding.standing == :possible or after.findings[at].standing == finding.standing
  }
}

pub fn narrowing_never_reopens_a_grade(
  scale: Scale,
  wide: Readings,
  narrow: Readings,
) -> ProofOnly<Bool> {
  claim if succeeds and is_narrowing(wide, narrow) { result }

  (before, after) = (scale.assess(wide), scale.assess(narrow))
  prove every values: Values {
    if is_narrowing(wide, narrow) and narrow.allow(values) { wide.allow(values) }
  }

  proof_only(keeps_decisions(before, after))
}

pub fn another_reading_never_reopens_a_grade(
  scale: Scale,
  edit readings: Readings,
  quantity: Str,
  reading: Interval,
) -> ProofOnly<Bool> {
  claim if succeeds { result }

  before = scale.assess(readings)
  readings.add(quantity, reading)
  after = scale.assess(readings)
  proof_only(keeps_decisions(before, after))
}

pub fn narrowing_never_worsens_the_cautious_verdict(
  scale: Scale,
  wide: Readings,
  narrow: Readings,
) -> Bool {
  claim if succeeds and is_narrowing(wide, narrow) { result }

  prove every values: Values {
    if is_narrowing(wide, narrow) and narrow.allow(values) { wide.allow(values) }
  }

  (before, after) = (scale.assess(wide), scale.assess(narrow))
  proof allowing_less_keeps_a_promise(before, after, before.rank(:cautious))
  after.rank(:cautious) <= before.rank(:cautious)
}

pub fn another_reading_never_worsens_the_cautious_verdict(
  scale: Scale,
  edit readings: Readings,
  quantity: Str,
  reading: Interval,
) -> Bool {
  claim if succeeds { result }

  before = scale.assess(readings)
  readings.add(quantity, reading)
  after = scale.assess(readings)
  proof allowing_less_keeps_a_promise(before, after, before.rank(:cautious))
  after.rank(:cautious) <= before.rank(:cautious)
}

pub proof fn a_settled_verdict_stands(before: Assessment, after: Assessment) {
  require keeps_decisions(before, after)
  claim if before.is_settled() { after.is_settled() and after.rank() == before.rank() }

  a_settled_grade_is_promised(before)
  a_settled_grade_is_promised(after)
}

pub fn the_verdicts_agree_just_when_settled(assessment: Assessment) -> Bool {
  claim result

  proof a_settled_grade_is_promised(assessment)
  assessment.is_settled() == (assessment.rank(:cautious) == assessment.rank(:lenient))
}

// Whatever the true values are, they earn the cautious verdict or a better grade, and nothing above
// the lenient one.
pub proof fn the_verdicts_enclose_the_truth(assessment: Assessment, truth: Values) {
  require assessment.readings.allow(truth)
  claim if assessment.verdict(:cautious) is some(name) {
    assessment.findings.get(assessment.rank(:cautious))?.grade.name == name
      and any at, finding in assessment.findings {
        at <= assessment.rank(:cautious) and finding.grade.holds(truth)
      }
  }

  claim every at, finding in assessment.findings {
    if finding.grade.holds(truth) { assessment.rank(:lenient) <= at }
  }
}

// The cautious verdict is the last of the possible outcomes, or none if all grades could be missed.
pub fn the_cautious_verdict_is_the_worst_outcome(
  scale: Scale,
  readings: Readings,
) -> ProofOnly<Bool> {
  claim if succeeds { result }

  (assessment, outcomes) = (scale.assess(readings), scale.outcomes(readings))
  rank = assessment.rank(:cautious)
  proof no_outcome_is_worse(assessment, scale.grades, readings, rank)

  // Even a scale with no grades needs some values to miss them.
  allowed = corner(Sum(), readings, :low)
  proof some_values_fall_that_far(assessment, scale.grades, readings, rank, allowed)
  proof_only(
    outcomes.may_miss_all == (rank == scale.grades.size)
      and (outcomes.may_miss_all or can_be_outcome(scale.grades, rank, readings))
      and every worse in rank + 1..scale.grades.size {
        not can_be_outcome(scale.grades, worse, readings)
      }
  )
}

pub fn inconsistent_just_when_no_value_is_shared(steps: [Step], quantity: Text) -> Bool {
  claim result == not any value: Fraction { is_shared(steps, quantity, value) }

  readings = replay(steps)
  spec low = if readings.intervals.get(quantity) is some(interval) {
    interval.low.value()
  } else {
    whole(0)
  }

  prove readings.inconsistencies.has(quantity) or leaves_open(readings, quantity, low)
  readings.inconsistencies.has(quantity)
}

pub fn no_grade_is_judged_from_readings_that_disagree(
  scale: Scale,
  steps: [Step],
  quantity: Text,
) -> Bool {
  spec is_named = any grade in scale.grades {
    any limit in grade.limits { limit.sum.weights.has(quantity) }
  }

  claim if is_named and not any value: Fraction { is_shared(steps, quantity, value) } { result }

  readings = replay(steps)
  prove if readings.intervals.get(quantity) is some(interval) {
    leaves_open(readings, quantity, interval.low.value())
  }

  var refusals = 0
  _ = scale.assess(readings) catch _ { refusals += 1 }
  _ = scale.outcomes(readings) catch _ { refusals += 1 }
  refusals == 2
}

// `Sum.range` claims that the sum stays within it, and this that no narrower range would do.
pub fn a_sum_can_reach_both_ends_of_its_range(sum: Sum, readings: Readings) -> ProofOnly<Bool> {
  claim succeeds == every quantity, _ in sum.weights { readings.intervals.has(quantity) }
  claim if succeeds { result }

  range = sum.range(readings)
  (lowest, highest) = (corner(sum, readings, :low), corner(sum, readings, :high))
  proof lies_around_its_midpoint(range)
  proof_only(
    readings.allow(lowest)
      and sum.at(lowest) == range.low.value()
      and readings.allow(highest)
      and sum.at(highest) == range.high.value()
  )
}

pub fn an_open_limit_could_go_either_way(limit: Limit, readings: Readings) {
  spec may_hold = any values: Values { readings.allow(values) and limit.holds(values) }
  spec may_fail = any values: Values { readings.allow(values) and not limit.holds(values) }
  claim succeeds == every quantity, _ in limit.sum.weights { readings.intervals.has(quantity) }
  claim if succeeds { limit.is_open(readings) == (may_hold and may_fail) }

  _ = limit.standing(readings)
  _ = (corner(limit.sum, readings, :low), corner(limit.sum, readings, :high))
}

// A user who's told that a grade is in doubt is always told of a limit to look at.
pub fn a_possible_grade_has_a_borderline_limit(assessment: Assessment, at: Size) {
  require at < assessment.findings.size
  claim succeeds
  claim if assessment.findings[at].standing == :possible {
    assessment.findings[at].open_limits(assessment.readings).size > 0
  }

  for limit in assessment.findings[at].grade.limits { _ = limit.standing(assessment.readings) }
}

// Multiplying every uncertainty by a factor settles the verdict exactly when the advice says so.
pub fn the_settling_factor_is_just_enough(
  scale: Scale,
  readings: Readings,
  factor: Number,
) -> ProofOnly<Bool> {
  require factor.sign() >= 0
  claim if succeeds { result }
  claim succeeds == every grade in scale.grades { grade.is_measured_by(readings) }

  (before, after) = (scale.assess(readings), scale.assess(readings.with_uncertainty_times(factor)))
  needed = before.factor_to_settle() else return proof_only(before.is_settled())
  match needed {
    :under(threshold) | :at_most(threshold) => build_witnesses(before, threshold, factor)
  }

  proof assessing_a_scaling(after, before, factor.value())
  proof_only(after.is_settled() == needed.admits(factor.value()))
}
