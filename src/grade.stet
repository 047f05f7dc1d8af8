// A grade is a name for a set of limits.
import ./limit { Limit, all_hold }
import ./readings { Inconsistent, Readings, Unmeasured, Values }

// A grade with no limits always holds, which suits the last on a scale.
pub data Grade { name: Text, limits: List<Limit> = [] }

pub spec fn Grade.holds(self, values: Values) -> Bool { all_hold(@limits, values) }

pub spec fn Grade.always_holds(self, readings: Readings) -> Bool {
  every values: Values {
    if readings.allow(values) { @holds(values) }
  }
}

pub spec fn Grade.never_holds(self, readings: Readings) -> Bool {
  every values: Values {
    if readings.allow(values) { not @holds(values) }
  }
}

pub spec fn Grade.is_measured_by(self, readings: Readings) -> Bool {
  every limit in @limits {
    every quantity, _ in limit.sum.weights { readings.intervals.has(quantity) }
  }
}

pub spec fn none_holds(grades: [Grade], values: Values) -> Bool {
  every grade in grades { not grade.holds(values) }
}

pub fn Grade.has_readings(self, readings: Readings) -> Bool {
  @limits.all(limit => limit.has_readings(readings))
}

// Fails with the first quantity that's unmeasured or inconsistent.
pub fn Grade.check_measured(self, readings: Readings) fails Unmeasured | Inconsistent {
  claim succeeds == @is_measured_by(readings)

  for limit in @limits {
    for quantity, _ in limit.sum.weights { _ = readings.interval_of(quantity) }
  }
}
