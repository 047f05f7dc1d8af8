// Lists the limits that leave a grade in doubt. borderline.stet describes each one.

part of assessment

// Returns the limits that could go either way, in the grades that could go either way.
pub fn Assessment.borderline(self) -> List<Borderline> {
  claim identical(
    result.map(each => (each.grade, each.limit)),
    @findings.flat_map(finding => finding.open_limits(@readings)),
  )
  claim every each in result { each.is_true_of(@readings) }

  var open = List<Borderline>()
  for finding in @findings {
    if finding.standing == :possible { open.append(describe_open_limits(finding.grade, @readings)) }
  }

  open
}

fn describe_open_limits(grade: Grade, readings: Readings) -> List<Borderline> {
  claim identical(
    result.map(each => (each.grade, each.limit)),
    grade.limits.filter(limit => limit.is_open(readings)).map(limit => (grade.name, limit)),
  )
  claim every each in result { each.is_true_of(readings) }

  var open = List<Borderline>()
  for limit in grade.limits {
    if standing_of(limit, readings) == :possible {
      open.push(borderline.describe(grade.name, limit, readings))
    }
  }

  open
}

// The limits that leave this grade in doubt, each with the grade's name.
pub spec fn Finding.open_limits(self, readings: Readings) -> [(Text, Limit)] {
  if @standing != :possible { return [] }
  @grade.limits.filter(limit => limit.is_open(readings)).map(limit => (@grade.name, limit))
}
