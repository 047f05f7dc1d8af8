// Checks the borderline limits and the advice on precision by brute force. It takes its centers,
// ranges and narrower readings from the ends of the intervals, and not from the package's helpers.
import grading { Assessment, Borderline, Interval, Limit, Number, Precision, Readings, Scale }

pub fn expect_true_advice(scale: Scale, readings: Readings) {
  assessment = scale.assess(readings)
  borderline = assessment.borderline()
  expect borderline.map(each => (each.grade, each.limit)) == open_limits(assessment)
  for each in borderline { expect_true_description(each, readings) }

  factor = assessment.factor_to_settle()
  expect (factor is none) == policies_agree(assessment)
  if factor is some(needed) {
    expect_just_enough(needed, tried => policies_agree(scale.assess(shrunk(readings, tried))))
  }
}

fn open_limits(assessment: Assessment) -> List<(Text, Limit)> {
  assessment.findings.filter(finding => finding.standing != :excluded).flat_map(finding => {
    finding.grade.limits
      .filter(limit => not is_decided(limit, assessment.readings))
      .map(limit => (finding.grade.name, limit))
  })
}

fn expect_true_description(borderline: Borderline, readings: Readings) {
  limit = borderline.limit
  range = range_over_corners(limit, readings)
  expect borderline.range == range
  expect borderline.margin == match limit.relation {
    :under | :at_most => limit.bound.sub(middle(range))
    :at_least | :over => middle(range).sub(limit.bound)
  }

  expect_just_enough(borderline.needed, tried => {
    factor = tried.div(half_width(range)) else panic("an open limit's range has some width")
    is_decided(limit, shrunk(readings, factor))
  })

  expect borderline.needed_alone.keys().all(quantity => readings.intervals.has(quantity))
  for quantity, _ in readings.intervals {
    if borderline.needed_alone.get(quantity) is some(needed) {
      expect_just_enough(needed, tried => is_decided(limit, remeasured(readings, quantity, tried)))
    } else {
      expect not is_decided(limit, remeasured(readings, quantity, Number("0")))
    }
  }
}

fn expect_just_enough<E>(needed: Precision, settles: fn(Number) -> Bool fails E) {
  hair = Number("1e-200")
  (enough, too_much) = match needed {
    :at_most(threshold) => (threshold, threshold.add(hair))
    :under(threshold) => (threshold.sub(threshold.mul(hair)), threshold)
  }

  (when_exact, when_enough, when_too_much) =
    (settles(Number("0")), settles(enough), settles(too_much))
  expect when_exact and when_enough and not when_too_much
}

fn policies_agree(assessment: Assessment) -> Bool {
  assessment.verdict(:cautious) == assessment.verdict(:lenient)
}

fn is_decided(limit: Limit, readings: Readings) -> Bool {
  range = range_over_corners(limit, readings)
  (low, high) = (range.low.compare(limit.bound), range.high.compare(limit.bound))
  match limit.relation {
    :under | :at_least => high < 0 or low >= 0
    :at_most | :over => high <= 0 or low > 0
  }
}

// Tries each quantity at both of its ends, in every combination.
fn range_over_corners(limit: Limit, readings: Readings) -> Interval {
  var totals: List<Number> = [Number("0")]
  for quantity, weight in limit.sum.weights {
    ends = [readings.intervals[quantity].low, readings.intervals[quantity].high]
    totals = totals.flat_map(total => ends.map(end => total.add(weight.mul(end))))
  }

  totals.sort_with((a, b) => a.compare(b) < 0)
  Interval(totals[0], totals[totals.size - 1])
}

fn shrunk(readings: Readings, factor: Number) -> Readings {
  var changed = Readings()
  for quantity, interval in readings.intervals {
    changed.add(quantity, with_half_width(interval, half_width(interval).mul(factor)))
  }

  changed
}

fn remeasured(readings: Readings, quantity: Str, uncertainty: Number) -> Readings {
  var changed = Readings()
  for name, interval in readings.intervals {
    changed.add(
      name,
      if name == quantity { with_half_width(interval, uncertainty) } else { interval },
    )
  }

  changed
}

fn with_half_width(interval: Interval, half: Number) -> Interval {
  Interval(middle(interval).sub(half), middle(interval).add(half))
}

fn middle(interval: Interval) -> Number { interval.low.add(half_width(interval)) }

fn half_width(interval: Interval) -> Number { interval.high.sub(interval.low).mul(Number("0.5")) }
