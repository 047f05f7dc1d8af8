// How far all of the uncertainties have to shrink together to settle the verdict.

part of assessment

// Returns the factor by which every uncertainty has to be multiplied to settle the verdict, if the
// readings keep their centers. It's none if the verdict is settled already.
pub fn Assessment.factor_to_settle(self) -> Precision? {
  claim (result is none) == @has_one_outcome()
  claim if result is some(needed) { @is_just_enough(needed) }

  if @is_settled() { return none }

  factor = @settling_factor()
  needed = precision_up_to(factor, is_included: @is_settled_at(factor))
  proof asking_for_just_enough(self, needed)
  needed
}

// Returns the factor, up to 1, below which the verdict is settled.
fn Assessment.settling_factor(self) -> Number {
  claim any earned in 0..=@findings.size { @settles_on(earned, result.value()) }

  // The grade that the centers earn has to become certain, and each better one excluded.
  centers = @readings.centers()
  earned = @rank_earned_by(centers)
  proof the_centers_are_always_allowed(@readings, centers)
  proof zero_and_one(whole(1))
  var factor = Number.from_int(1)
  if @findings.get(earned) is some(finding) { factor = certain_below(finding.grade, @readings) }
  for done, finding in @findings[..earned] {
    invariant whole(0).at_most(factor.value()) and factor.value().at_most(whole(1))
    invariant @may_change_above(earned, factor.value())
    invariant every values: Values {
      if is_allowed_below(factor.value(), @readings, values) {
        (earned == @findings.size or @findings[earned].grade.holds(values))
          and every better in 0..done { not @findings[better].grade.holds(values) }
      }
    }

    proof shrinking_allows_nothing_new(@readings)
    if finding.standing == :possible {
      factor = factor.min(excluded_below(finding.grade, @readings))
    }
  }

  prove @settles_on(earned, factor.value())
  factor
}

fn Assessment.is_settled_at(self, factor: Number) -> Bool {
  claim result == @has_one_outcome_at(factor.value())

  again = @with_readings(@readings.with_uncertainty_times(factor))
  proof assessing_a_scaling(again, self, factor.value())
  again.is_settled()
}

// The precision can be met, and it admits just the factors that leave one outcome.
pub spec fn Assessment.is_just_enough(self, needed: Precision) -> Bool {
  needed.admits(whole(0)) and every factor: Fraction {
    if needed.admits(factor) {
      factor.below(whole(0)) or @has_one_outcome_at(factor)
    } else if @has_witnesses(needed.threshold(), factor) {
      not @has_one_outcome_at(factor)
    }
  }
}

pub spec fn Assessment.has_one_outcome_at(self, factor: Fraction) -> Bool {
  any rank in 0..=@findings.size {
    every values: Values {
      if @readings.allow_at(factor, values) { @is_outcome(rank, values) }
    }
  }
}

// Past the threshold, some values miss each limit that opens there, and meet each possible grade
// that's touched there. That's always so, but it takes code to build them, which is in proved.stet.
pub spec fn Assessment.has_witnesses(self, threshold: Fraction, factor: Fraction) -> Bool {
  factor.at_most(threshold)
    or every finding in @findings { finding.has_witnesses(threshold, factor, @readings) }
}

pub spec fn Finding.has_witnesses(
  self,
  threshold: Fraction,
  factor: Fraction,
  readings: Readings,
) -> Bool {
  may_fail = any values: Values {
    readings.allow_at(factor, values) and not @grade.holds(values)
  }

  may_hold = any values: Values { readings.allow_at(factor, values) and @grade.holds(values) }
  (may_fail or not any limit in @grade.limits { opens_above(threshold, limit, readings) })
    and (may_hold or @standing != :possible or not is_touched_at(threshold, @grade, readings))
}
