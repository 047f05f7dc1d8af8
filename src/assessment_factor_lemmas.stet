// Why the factor that's asked for a verdict is just enough.

part of assessment

// The centers earn this rank, and so do all values below the threshold, which is as high as can be.
spec fn Assessment.settles_on(self, earned: Int, threshold: Fraction) -> Bool {
  whole(0).at_most(threshold)
    and (any centers: Values {
      @readings.allow_at(whole(0), centers) and @is_outcome(earned, centers)
    })
    and @may_change_above(earned, threshold)
    and every values: Values {
      if is_allowed_below(threshold, @readings, values) { @is_outcome(earned, values) }
    }
}

// At the threshold, the readings are as they are now, or the earned grade is about to be in doubt,
// or a better one is about to be possible.
spec fn Assessment.may_change_above(self, earned: Int, threshold: Fraction) -> Bool {
  threshold == whole(1)
    or (@findings.get(earned) is some(finding)
      and any limit in finding.grade.limits { opens_above(threshold, limit, @readings) })
    or any rank, better in @findings {
      rank < earned
        and better.standing == :possible
        and is_touched_at(threshold, better.grade, @readings)
    }
}

proof fn asking_for_just_enough(assessment: Assessment, needed: Precision) {
  spec threshold = needed.threshold()

  require not assessment.has_one_outcome()
  require any earned in 0..=assessment.findings.size { assessment.settles_on(earned, threshold) }
  require (needed is :at_most(_)) == assessment.has_one_outcome_at(threshold)

  claim assessment.is_just_enough(needed)

  prove every factor: Fraction {
    if whole(0).at_most(factor) and factor.below(threshold) {
      assessment.has_one_outcome_at(factor)
    }
  }

  prove every finding in assessment.findings {
    every one: Values {
      every other: Values {
        if assessment.readings.allow_at(whole(0), one)
            and assessment.readings.allow_at(whole(0), other) {
          finding.grade.holds(one) == finding.grade.holds(other)
        }
      }
    }
  } by {
    exact_readings_decide(finding.grade, assessment.readings, one, other)
  }

  prove assessment.has_one_outcome_at(whole(0))
  prove every earned in 0..=assessment.findings.size {
    every factor: Fraction {
      if assessment.settles_on(earned, threshold)
          and threshold.below(factor)
          and assessment.has_witnesses(threshold, factor) {
        not assessment.has_one_outcome_at(factor)
      }
    }
  } by {
    passing_the_threshold(assessment, earned, threshold, factor)
  }
}

proof fn passing_the_threshold(
  assessment: Assessment,
  earned: Int,
  threshold: Fraction,
  factor: Fraction,
) {
  require assessment.settles_on(earned, threshold) and not assessment.has_one_outcome()
  require threshold.below(factor) and assessment.has_witnesses(threshold, factor)
  claim not assessment.has_one_outcome_at(factor)

  readings = assessment.readings
  a_factor_of_one_changes_nothing(readings)
  a_larger_factor_allows_more(readings, whole(0), factor)
  a_larger_factor_allows_more(readings, whole(1), factor)

  // The centers still earn their rank.
  prove any values: Values {
    readings.allow_at(factor, values) and assessment.is_outcome(earned, values)
  }

  // A witness doesn't, or at a threshold of 1, some values in the present readings don't.
  prove any values: Values {
    readings.allow_at(factor, values) and not assessment.is_outcome(earned, values)
  }
}

pub proof fn assessing_a_scaling(after: Assessment, before: Assessment, factor: Fraction) {
  require after.readings.is_scaling_of(before.readings, factor)
  require after.findings.size == before.findings.size
  require every at, finding in after.findings {
    identical(finding.grade, before.findings[at].grade)
  }

  claim after.has_one_outcome() == before.has_one_outcome_at(factor)

  what_a_scaling_allows(after.readings, before.readings, factor)
}
