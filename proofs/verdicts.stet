// What follows from the cautious verdict's promise of "this grade or better".

part of proved

proof fn allowing_less_keeps_a_promise(before: Assessment, after: Assessment, rank: Int) {
  spec allows_less = every values: Values {
    if after.readings.allow(values) { before.readings.allow(values) }
  }

  require after.findings.size == before.findings.size
  require every at, finding in after.findings {
    identical(finding.grade, before.findings[at].grade)
  }

  claim if allows_less and before.qualifies(rank, :cautious) { after.qualifies(rank, :cautious) }
}

proof fn no_outcome_is_worse(
  assessment: Assessment,
  grades: [Grade],
  readings: Readings,
  rank: Int,
) {
  require assessment.is_about(grades, readings) and assessment.is_best(rank, :cautious)
  claim every worse in rank + 1..grades.size { not can_be_outcome(grades, worse, readings) }
  claim rank == grades.size
    or every values: Values { not (readings.allow(values) and none_holds(grades, values)) }
}

proof fn some_values_fall_that_far(
  assessment: Assessment,
  grades: [Grade],
  readings: Readings,
  rank: Int,
  allowed: Values,
) {
  require assessment.is_about(grades, readings) and assessment.is_best(rank, :cautious)
  require readings.allow(allowed)
  claim if rank == grades.size {
    any values: Values { readings.allow(values) and none_holds(grades, values) }
  } else {
    can_be_outcome(grades, rank, readings)
  }

  prove not assessment.qualifies(rank - 1, :cautious)
}

proof fn a_settled_grade_is_promised(assessment: Assessment) {
  spec lenient = assessment.rank(:lenient)
  claim assessment.is_settled() == assessment.is_best(lenient, :cautious)

  prove every better in 0..lenient { not assessment.qualifies(better, :cautious) } by {
    prove assessment.findings[better].failing is some(values) and assessment.readings.allow(values)
  }
}
