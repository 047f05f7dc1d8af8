// What a set of readings says about each grade, and the verdict that follows.

part assessment_lemmas

import ./borderline { Borderline }
import ./fraction { Fraction, whole, zero_and_one }
import ./grade { Grade }
import ./limit { Limit, Standing }
import ./method { BadMethod, Method }
import ./number { Number }
import ./plan { PlanAnswer, UnknownGrade, cheapest_plan, is_valid_request }
import ./precision { Precision, precision_up_to }
import ./readings {
  Inconsistent, Readings, Unmeasured, Values, a_factor_of_one_changes_nothing,
  a_larger_factor_allows_more, what_a_scaling_allows,
}
import ./search { all_met, find_example, standing_of }
import ./settling {
  certain_below, exact_readings_decide, excluded_below, is_allowed_below, is_touched_at,
  opens_above, shrinking_allows_nothing_new, the_centers_are_always_allowed,
}

// A cautious verdict is the worst possible outcome, so it means "this grade or better", and its own
// grade may be only possible. A lenient one is the best grade that isn't excluded.
pub type Policy = cautious | lenient

// `passing` and `failing` are values within the readings that meet the grade and that miss it. Each
// is none if there are no such values.
pub data Finding { grade: Grade, standing: Standing, passing: Values?, failing: Values? }

// The findings are in the order of the grades, with the best first.
pub type Assessment { pub readonly readings: Readings, pub readonly findings: List<Finding> }
  claim every finding in @findings { finding.is_true_of(@readings) }
  claim every finding in @findings { finding.grade.is_measured_by(@readings) }

pub spec fn Finding.is_true_of(self, readings: Readings) -> Bool {
  (@standing == :certain) == @grade.always_holds(readings)
    and (@standing == :excluded) == @grade.never_holds(readings)
    and match @passing {
      some(values) => readings.allow(values) and @grade.holds(values)
      none => @standing == :excluded
    }
    and match @failing {
      some(values) => readings.allow(values) and not @grade.holds(values)
      none => @standing == :certain
    }
}

pub fn assess(grades: [Grade], readings: Readings) -> Assessment fails Unmeasured | Inconsistent {
  claim succeeds == every grade in grades { grade.is_measured_by(readings) }
  claim if succeeds { result.is_about(grades, readings) }

  var findings = List<Finding>()
  for grade in grades { findings.push(examine(grade, readings)) }

  Assessment { readings, findings }
}

pub spec fn Assessment.is_about(self, grades: [Grade], readings: Readings) -> Bool {
  identical(@readings, readings)
    and @findings.size == grades.size
    and every at, finding in @findings { identical(finding.grade, grades[at]) }
}

fn examine(grade: Grade, readings: Readings) -> Finding fails Unmeasured | Inconsistent {
  claim succeeds == grade.is_measured_by(readings)
  claim if succeeds {
    identical(result.grade, grade) and result.is_true_of(readings)
  }

  grade.check_measured(readings)
  passing = find_example(grade.limits, [], readings)
  failing = find_example([], [grade], readings)
  standing: Standing = match (passing is not none, failing is not none) {
    (true, true) => :possible
    (true, false) => :certain
    (false, true) => :excluded
    (false, false) => panic("readings always allow some values")
  }

  Finding { grade, standing, passing, failing }
}

// Returns the names of the grades that have this standing, with the best first.
pub fn Assessment.grades(self, standing: Standing) -> List<Text> {
  claim every name: Text {
    result.has(name)
      == any finding in @findings { finding.grade.name == name and finding.standing == standing }
  }

  var names = List<Text>()
  for finding in @findings {
    if finding.standing == standing { names.push(finding.grade.name) }
  }

  names
}

// Returns the name of the grade that the policy awards, or none if it awards none. Where several
// grades are open, a cautious verdict can take as long as `Scale.outcomes`, and so can its rank.
pub fn Assessment.verdict(self, policy: Policy = :cautious) -> Text? {
  claim match result {
    some(name) => any at, finding in @findings {
      finding.grade.name == name and @is_best(at, policy)
    }
    none => every at in 0..@findings.size { not @qualifies(at, policy) }
  }

  @findings.get(@rank(policy))?.grade.name
}

// Returns how many grades are better than the verdict, which is all of them if it awards none.
pub fn Assessment.rank(self, policy: Policy = :cautious) -> Size {
  claim result <= @findings.size
  claim @is_best(result, policy)

  match policy {
    :cautious => if @is_settled() { @best_outcome() } else { @worst_outcome() }
    :lenient => @best_outcome()
  }
}

// Whether this is the first rank that qualifies. The last rank is for no grade.
pub spec fn Assessment.is_best(self, at: Int, policy: Policy) -> Bool {
  (at == @findings.size or @qualifies(at, policy))
    and every better in 0..at { not @qualifies(better, policy) }
}

pub spec fn Assessment.qualifies(self, at: Int, policy: Policy) -> Bool {
  0 <= at < @findings.size and match policy {
    :cautious => every values: Values {
      if @readings.allow(values) { @earns_at_least(at, values) }
    }
    :lenient => not @findings[at].grade.never_holds(@readings)
  }
}

// Whether the values meet the grade that has this rank, or a better one.
pub spec fn Assessment.earns_at_least(self, rank: Int, values: Values) -> Bool {
  any at, finding in @findings { at <= rank and finding.grade.holds(values) }
}

fn Assessment.best_outcome(self) -> Size {
  @findings.find_where(finding => finding.standing != :excluded) else @findings.size
}

fn Assessment.best_certain(self) -> Size {
  @findings.find_where(finding => finding.standing == :certain) else @findings.size
}

fn Assessment.worst_outcome(self) -> Size {
  proved require not @is_settled()
  claim @is_best(result, :cautious)

  // It takes two open grades to cover the readings between them. With fewer, some values fall to
  // the best grade that's certain.
  (best, certain) = (@best_outcome(), @best_certain())
  if @findings[best + 1..certain].all(finding => finding.standing == :excluded) { return certain }

  // Each of these searches is one that `Scale.outcomes` makes, so this takes no longer.
  grades = @findings.map(finding => finding.grade)
  for rank in reverse best + 1..certain + 1 {
    invariant rank > @findings.size or @qualifies(rank - 1, :cautious)

    limits: [Limit] = if grades.get(rank) is some(grade) { grade.limits } else { [] }
    if find_example(limits, grades[..rank], @readings) is some(values) {
      // These values miss every better grade, so no better verdict could be promised.
      prove not @earns_at_least(rank - 1, values)
      return rank
    }
  }

  best
}

// Whether both policies agree, so that no narrower reading could change the verdict.
pub fn Assessment.is_settled(self) -> Bool {
  claim result == @has_one_outcome()

  // This avoids the search that a cautious verdict may need.
  @best_certain() == @best_outcome()
}

pub spec fn Assessment.has_one_outcome(self) -> Bool {
  any rank in 0..=@findings.size {
    every values: Values {
      if @readings.allow(values) { @is_outcome(rank, values) }
    }
  }
}

// Whether this is the rank of the best grade that the values meet. The last rank is for no grade.
pub spec fn Assessment.is_outcome(self, rank: Int, values: Values) -> Bool {
  0 <= rank <= @findings.size
    and (rank == @findings.size or @findings[rank].grade.holds(values))
    and every better in 0..rank { not @findings[better].grade.holds(values) }
}

// Returns the limits that could go either way, in the grades that could go either way.
pub fn Assessment.borderline(self) -> List<Borderline> {
  claim identical(
    result.map(each => (each.grade, each.limit)),
    @findings.flat_map(finding => finding.open_limits(@readings)),
  )
  claim every each in result { each.is_true_of(@readings) }

  var open = List<Borderline>()
  for finding in @findings {
    if finding.standing == :possible { open.append(describe_open_limits(finding.grade, @readings)) }
  }

  open
}

// The limits that leave this grade in doubt, each with the grade's name.
pub spec fn Finding.open_limits(self, readings: Readings) -> [(Text, Limit)] {
  if @standing != :possible { return [] }
  @grade.limits.filter(limit => limit.is_open(readings)).map(limit => (@grade.name, limit))
}

fn describe_open_limits(grade: Grade, readings: Readings) -> List<Borderline> {
  claim identical(
    result.map(each => (each.grade, each.limit)),
    grade.limits.filter(limit => limit.is_open(readings)).map(limit => (grade.name, limit)),
  )
  claim every each in result { each.is_true_of(readings) }

  var open = List<Borderline>()
  for limit in grade.limits {
    if standing_of(limit, readings) == :possible {
      open.push(borderline.describe(grade.name, limit, readings))
    }
  }

  open
}

// Returns the factor by which every uncertainty has to be multiplied to settle the verdict, if the
// readings keep their centers. It's none if the verdict is settled already.
pub fn Assessment.factor_to_settle(self) -> Precision? {
  claim (result is none) == @has_one_outcome()
  claim if result is some(needed) { @is_just_enough(needed) }

  if @is_settled() { return none }

  factor = @settling_factor()
  needed = precision_up_to(factor, is_included: @is_settled_at(factor))
  proof asking_for_just_enough(self, needed)
  needed
}

// The precision can be met, and it admits just the factors that leave one outcome.
pub spec fn Assessment.is_just_enough(self, needed: Precision) -> Bool {
  needed.admits(whole(0)) and every factor: Fraction {
    if needed.admits(factor) {
      factor.below(whole(0)) or @has_one_outcome_at(factor)
    } else if @has_witnesses(needed.threshold(), factor) {
      not @has_one_outcome_at(factor)
    }
  }
}

pub spec fn Assessment.has_one_outcome_at(self, factor: Fraction) -> Bool {
  any rank in 0..=@findings.size {
    every values: Values {
      if @readings.allow_at(factor, values) { @is_outcome(rank, values) }
    }
  }
}

// Past the threshold, some values miss each limit that opens there, and meet each possible grade
// that's touched there. That's always so, but it takes code to build them, which is in proved.stet.
pub spec fn Assessment.has_witnesses(self, threshold: Fraction, factor: Fraction) -> Bool {
  factor.at_most(threshold)
    or every finding in @findings { finding.has_witnesses(threshold, factor, @readings) }
}

pub spec fn Finding.has_witnesses(
  self,
  threshold: Fraction,
  factor: Fraction,
  readings: Readings,
) -> Bool {
  may_fail = any values: Values {
    readings.allow_at(factor, values) and not @grade.holds(values)
  }

  may_hold = any values: Values { readings.allow_at(factor, values) and @grade.holds(values) }
  (may_fail or not any limit in @grade.limits { opens_above(threshold, limit, readings) })
    and (may_hold or @standing != :possible or not is_touched_at(threshold, @grade, readings))
}

// Returns the factor, up to 1, below which the verdict is settled.
fn Assessment.settling_factor(self) -> Number {
  claim any earned in 0..=@findings.size { @settles_on(earned, result.value()) }

  // The grade that the centers earn has to become certain, and each better one excluded.
  centers = @readings.centers()
  earned = @rank_earned_by(centers)
  proof the_centers_are_always_allowed(@readings, centers)
  proof zero_and_one(whole(1))
  var factor = Number.from_int(1)
  if @findings.get(earned) is some(finding) { factor = certain_below(finding.grade, @readings) }
  for done, finding in @findings[..earned] {
    invariant whole(0).at_most(factor.value()) and factor.value().at_most(whole(1))
    invariant @may_change_above(earned, factor.value())
    invariant every values: Values {
      if is_allowed_below(factor.value(), @readings, values) {
        (earned == @findings.size or @findings[earned].grade.holds(values))
          and every better in 0..done { not @findings[better].grade.holds(values) }
      }
    }

    proof shrinking_allows_nothing_new(@readings)
    if finding.standing == :possible {
      factor = factor.min(excluded_below(finding.grade, @readings))
    }
  }

  prove @settles_on(earned, factor.value())
  factor
}

internal fn Assessment.rank_earned_by(self, values: Values) -> Size {
  claim @is_outcome(result, values)

  @findings.find_where(finding => all_met(finding.grade.limits, values)) else @findings.size
}

fn Assessment.is_settled_at(self, factor: Number) -> Bool {
  claim result == @has_one_outcome_at(factor.value())

  again = @with_readings(@readings.with_uncertainty_times(factor))
  proof assessing_a_scaling(again, self, factor.value())
  again.is_settled()
}

// Assesses the same grades from other readings of the same quantities.
internal fn Assessment.with_readings(self, readings: Readings) -> Assessment {
  assess(@findings.map(finding => finding.grade), readings) catch _ {
    panic("the same quantities have readings")
  }
}

// Returns the cheapest of the methods that would settle the verdict, if the readings keep their
// centers. With a target, they only have to decide whether the part earns that grade or a better
// one. Of equally cheap plans, the one with the fewest methods wins, and then the one with the
// earliest method that the other lacks. At worst, the time is exponential in the number of methods.
pub fn Assessment.plan(self, methods: [Method], target: Str? = none) -> PlanAnswer
    fails BadMethod | UnknownGrade {
  claim succeeds == is_valid_request(self, methods, target)
  claim if succeeds { result.is_true_of(self, methods, target) }

  cheapest_plan(self, methods, target)
}
