// The grade that each policy awards, and whether the two agree.

part of assessment

// A cautious verdict is the worst possible outcome, so it means "this grade or better", and its own
// grade may be only possible. A lenient one is the best grade that isn't excluded.
pub type Policy = cautious | lenient

// Returns the name of the grade that the policy awards, or none if it awards none. Where several
// grades are open, a cautious verdict can take as long as `Scale.outcomes`, and so can its rank.
pub fn Assessment.verdict(self, policy: Policy = :cautious) -> Text? {
  claim match result {
    some(name) => any at, finding in @findings {
      finding.grade.name == name and @is_best(at, policy)
    }
    none => every at in 0..@findings.size { not @qualifies(at, policy) }
  }

  @findings.get(@rank(policy))?.grade.name
}

// Returns how many grades are better than the verdict, which is all of them if it awards none.
pub fn Assessment.rank(self, policy: Policy = :cautious) -> Size {
  claim result <= @findings.size
  claim @is_best(result, policy)

  match policy {
    :cautious => if @is_settled() { @best_outcome() } else { @worst_outcome() }
    :lenient => @best_outcome()
  }
}

// Whether both policies agree, so that no narrower reading could change the verdict.
pub fn Assessment.is_settled(self) -> Bool {
  claim result == @has_one_outcome()

  // This avoids the search that a cautious verdict may need.
  @best_certain() == @best_outcome()
}

internal fn Assessment.rank_earned_by(self, values: Values) -> Size {
  claim @is_outcome(result, values)

  @findings.find_where(finding => all_met(finding.grade.limits, values)) else @findings.size
}

fn Assessment.best_outcome(self) -> Size {
  @findings.find_where(finding => finding.standing != :excluded) else @findings.size
}

fn Assessment.best_certain(self) -> Size {
  @findings.find_where(finding => finding.standing == :certain) else @findings.size
}

fn Assessment.worst_outcome(self) -> Size {
  proved require not @is_settled()
  claim @is_best(result, :cautious)

  // It takes two open grades to cover the readings between them. With fewer, some values fall to
  // the best grade that's certain.
  (best, certain) = (@best_outcome(), @best_certain())
  if @findings[best + 1..certain].all(finding => finding.standing == :excluded) { return certain }

  // Each of these searches is one that `Scale.outcomes` makes, so this takes no longer.
  grades = @findings.map(finding => finding.grade)
  for rank in reverse best + 1..certain + 1 {
    invariant rank > @findings.size or @qualifies(rank - 1, :cautious)

    limits: [Limit] = if grades.get(rank) is some(grade) { grade.limits } else { [] }
    if find_example(limits, grades[..rank], @readings) is some(values) {
      // These values miss every better grade, so no better verdict could be promised.
      prove not @earns_at_least(rank - 1, values)
      return rank
    }
  }

  best
}

// Whether this is the first rank that qualifies. The last rank is for no grade.
pub spec fn Assessment.is_best(self, at: Int, policy: Policy) -> Bool {
  (at == @findings.size or @qualifies(at, policy))
    and every better in 0..at { not @qualifies(better, policy) }
}

pub spec fn Assessment.qualifies(self, at: Int, policy: Policy) -> Bool {
  0 <= at < @findings.size and match policy {
    :cautious => every values: Values {
      if @readings.allow(values) { @earns_at_least(at, values) }
    }
    :lenient => not @findings[at].grade.never_holds(@readings)
  }
}

// Whether the values meet the grade that has this rank, or a better one.
pub spec fn Assessment.earns_at_least(self, rank: Int, values: Values) -> Bool {
  any at, finding in @findings { at <= rank and finding.grade.holds(values) }
}

pub spec fn Assessment.has_one_outcome(self) -> Bool {
  any rank in 0..=@findings.size {
    every values: Values {
      if @readings.allow(values) { @is_outcome(rank, values) }
    }
  }
}

// Whether this is the rank of the best grade that the values meet. The last rank is for no grade.
pub spec fn Assessment.is_outcome(self, rank: Int, values: Values) -> Bool {
  0 <= rank <= @findings.size
    and (rank == @findings.size or @findings[rank].grade.holds(values))
    and every better in 0..rank { not @findings[better].grade.holds(values) }
}
