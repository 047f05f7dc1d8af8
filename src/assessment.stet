// What a set of readings says about each grade, and the verdict that follows.
import ./borderline { Borderline, Precision }
import ./grade { Grade }
import ./limit { Limit, Standing }
import ./number { Number }
import ./readings { Readings, Values }
import ./search { find_example, standing_of }
import ./settling { certain_below, excluded_below }
import ./sum { Unmeasured }

// A cautious verdict is the best grade that's certain, and a lenient one is the best that isn't
// excluded.
pub type Policy = cautious | lenient

// `passing` and `failing` are values within the readings that meet the grade and that miss it. Each
// is none if there are no such values.
pub data Finding { grade: Grade, standing: Standing, passing: Values?, failing: Values? }

// The findings are in the order of the grades, with the best first.
pub type Assessment { pub readonly readings: Readings, pub readonly findings: List<Finding> }
  claim every finding in @findings { finding.is_true_of(@readings) }

pub spec fn Finding.is_true_of(self, readings: Readings) -> Bool {
  (@standing == :certain) == @grade.always_holds(readings)
    and (@standing == :excluded) == @grade.never_holds(readings)
    and match @passing {
      some(values) => readings.allow(values) and @grade.holds(values)
      none => @standing == :excluded
    }
    and match @failing {
      some(values) => readings.allow(values) and not @grade.holds(values)
      none => @standing == :certain
    }
}

pub spec fn qualifies(grade: Grade, readings: Readings, policy: Policy) -> Bool {
  match policy {
    :cautious => grade.always_holds(readings)
    :lenient => not grade.never_holds(readings)
  }
}

pub fn assess(grades: [Grade], readings: Readings) -> Assessment fails Unmeasured {
  claim succeeds == every grade in grades { grade.is_measured_by(readings) }
  claim if succeeds { result.is_about(grades, readings) }

  var findings = List<Finding>()
  for done, grade in grades {
    invariant findings.size == done

    findings.push(examine(grade, readings))
  }

  Assessment { readings, findings }
}

pub spec fn Assessment.is_about(self, grades: [Grade], readings: Readings) -> Bool {
  identical(@readings, readings)
    and @findings.size == grades.size
    and every at, finding in @findings { identical(finding.grade, grades[at]) }
}

fn examine(grade: Grade, readings: Readings) -> Finding fails Unmeasured {
  claim succeeds == grade.is_measured_by(readings)
  claim if succeeds {
    identical(result.grade, grade) and result.is_true_of(readings)
  }

  grade.check_measured(readings)
  passing = find_example(grade.limits, [], readings)
  failing = find_example([], [grade], readings)
  standing: Standing = match (passing is not none, failing is not none) {
    (true, true) => :possible
    (true, false) => :certain
    (false, true) => :excluded
    (false, false) => panic("readings always allow some values")
  }

  Finding { grade, standing, passing, failing }
}

// Returns the names of the grades that have this standing, with the best first.
pub fn Assessment.grades(self, standing: Standing) -> List<Text> {
  claim every name: Text {
    result.has(name)
      == any finding in @findings { finding.grade.name == name and finding.standing == standing }
  }

  var names = List<Text>()
  for finding in @findings {
    if finding.standing == standing { names.push(finding.grade.name) }
  }

  names
}

// Returns the name of the best grade that the policy awards, or none if it awards none.
pub fn Assessment.verdict(self, policy: Policy = :cautious) -> Text? {
  claim match result {
    some(name) => any at, finding in @findings {
      finding.grade.name == name and @is_best(at, policy)
    }
    none => every finding in @findings { not qualifies(finding.grade, @readings, policy) }
  }

  @findings.get(@rank(policy))?.grade.name
}

// Returns how many grades are better than the verdict, which is all of them if it awards none.
pub fn Assessment.rank(self, policy: Policy = :cautious) -> Size {
  claim result <= @findings.size
  claim every at in 0..result { not qualifies(@findings[at].grade, @readings, policy) }
  claim result == @findings.size or qualifies(@findings[result].grade, @readings, policy)

  @findings.find_where(finding => awards(policy, finding.standing)) else @findings.size
}

pub spec fn Assessment.is_best(self, at: Int, policy: Policy) -> Bool {
  0 <= at < @findings.size
    and qualifies(@findings[at].grade, @readings, policy)
    and every better in 0..at { not qualifies(@findings[better].grade, @readings, policy) }
}

// Whether both policies agree, so that no further reading could change the verdict.
pub fn Assessment.is_settled(self) -> Bool { @rank(:cautious) == @rank(:lenient) }

table awards(policy: Policy, standing: Standing) -> Bool {
  _         | :certain  => true
  :lenient  | :possible => true
  :cautious | :possible => false
  _         | :excluded => false
}

// Returns the limits that could go either way, in the grades that could go either way.
pub fn Assessment.borderline(self) -> List<Borderline> {
  claim identical(
    result.map(each => (each.grade, each.limit)),
    @findings.flat_map(finding => finding.open_limits(@readings)),
  )
  claim every each in result { each.is_true_of(@readings) }

  var open = List<Borderline>()
  for done, finding in @findings {
    invariant identical(
      open.map(each => (each.grade, each.limit)),
      @findings[..done].flat_map(earlier => earlier.open_limits(@readings)),
    )

    if finding.standing == :possible { open.append(describe_open_limits(finding.grade, @readings)) }
  }

  open
}

// The limits that leave this grade in doubt, each with the grade's name.
pub spec fn Finding.open_limits(self, readings: Readings) -> [(Text, Limit)] {
  if @standing != :possible { return [] }
  @grade.limits.filter(limit => limit.is_open(readings)).map(limit => (@grade.name, limit))
}

fn describe_open_limits(grade: Grade, readings: Readings) -> List<Borderline> {
  claim identical(
    result.map(each => (each.grade, each.limit)),
    grade.limits.filter(limit => limit.is_open(readings)).map(limit => (grade.name, limit)),
  )
  claim every each in result { each.is_true_of(readings) }

  var open = List<Borderline>()
  for limit in grade.limits {
    if standing_of(limit, readings) == :possible {
      open.push(borderline.describe(grade.name, limit, readings))
    }
  }

  open
}

// Returns the factor by which every uncertainty has to be multiplied to settle the verdict, if the
// readings keep their centers. It's none if the verdict is settled already.
pub fn Assessment.factor_to_settle(self) -> Precision? {
  if @is_settled() { return none }

  // The grade that the centers earn has to become certain, and each better one excluded.
  earned = @with_uncertainty_times(Number.from_int(0)).rank()
  var factor = Number.from_int(1)
  if @findings.get(earned) is some(finding) { factor = certain_below(finding.grade, @readings) }
  for finding in @findings[..earned] {
    if finding.standing == :possible {
      factor = factor.min(excluded_below(finding.grade, @readings))
    }
  }

  borderline.precision(factor, is_included: @with_uncertainty_times(factor).is_settled())
}

fn Assessment.with_uncertainty_times(self, factor: Number) -> Assessment {
  assess(
    @findings.map(finding => finding.grade),
    @readings.with_uncertainty_times(factor),
  ) catch _ {
    panic("the same quantities have readings")
  }
}
