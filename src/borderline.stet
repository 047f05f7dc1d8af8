// The limits that the readings leave open, and how near the readings are to settling each.
import ./interval { Interval }
import ./limit { Limit }
import ./number { Number }
import ./readings { Readings }

// How small an uncertainty has to be. `at_most(0)` means that only an exact value will do.
pub type Precision = under(Number) | at_most(Number)

pub Precision is Shown {
  fn text(self) -> Text {
    match self {
      :under(threshold) => "under {threshold}"
      :at_most(threshold) => "at most {threshold}"
    }
  }
}

// Each precision supposes that the readings keep their centers.
pub data Borderline {
  grade: Text,
  limit: Limit,
  // The values that the limit's sum can take.
  range: Interval,
  // From the center of the range to the bound. It's negative if the center is on the wrong side.
  margin: Number,
  // The uncertainty of the sum that would settle this limit.
  needed: Precision,
  // The quantities that could settle it alone, and the uncertainty that each would need.
  needed_alone: Map<Text, Precision>,
}

pub Borderline is Shown {
  fn text(self) -> Text {
    "{@grade}: {@limit} has a margin of {@margin}, give or take {@range.uncertainty()}"
  }
}

// Describes a limit whose standing is `possible`.
pub fn describe(grade: Str, limit: Limit, readings: Readings) -> Borderline {
  require limit.has_readings(readings)

  range = limit.sum.range(readings) catch _ { panic("each quantity has a reading") }
  margin = limit.margin(range.center())

  // The range may end on the bound only if the bound gets the same answer as the center.
  may_touch = limit.accepts(limit.bound) == limit.accepts(range.center())
  excess = range.uncertainty().sub(margin.abs())
  var needed_alone = Map<Text, Precision>()
  for quantity, weight in limit.sum.weights {
    cut = excess.div(weight.abs()) else continue
    left = readings.intervals[quantity].uncertainty().sub(cut)
    if left.sign() > 0 or (left.sign() == 0 and may_touch) {
      needed_alone[quantity] = precision(left, may_touch)
    }
  }

  Borderline {
    grade,
    limit,
    range,
    margin,
    needed: precision(margin.abs(), may_touch),
    needed_alone,
  }
}

pub fn precision(threshold: Number, is_included: Bool) -> Precision {
  if is_included { :at_most(threshold) } else { :under(threshold) }
}
