// What's known of the quantities of one thing, after any number of readings.

part readings_lemmas

import ./interval { Interval, lies_around_its_midpoint }
import ./number { Number }
import ./fraction { Fraction, over_one_bottom, scaling_keeps_order, whole, zero_and_one }

// An exact value for each quantity, by its name.
pub type Values = Map<Text, Number>

// Each quantity's interval holds the values that all of its readings share.
pub type Readings { pub readonly intervals: Map<Text, Interval> }

// A reading has nothing in common with what the earlier ones had narrowed its quantity to.
pub data Inconsistent { quantity: Text, earlier: Interval, reading: Interval }

Inconsistent is Shown {
  fn text(self) -> Text {
    "the readings of {@quantity} are inconsistent: {@reading} doesn't overlap {@earlier}"
  }
}

pub fn Readings.new() -> Readings {
  claim result.intervals.is_empty()

  Readings { intervals: Map() }
}

// Whether these could be the true values.
pub spec fn Readings.allow(self, values: Values) -> Bool {
  every quantity, interval in @intervals { lies_in(values, quantity, interval) }
}

// The same, if each reading kept its center and had its uncertainty multiplied by the factor.
pub spec fn Readings.allow_at(self, factor: Fraction, values: Values) -> Bool {
  every quantity, interval in @intervals {
    values.get(quantity) is some(number)
      and number.value().is_within(interval.radius().times(factor), of: interval.midpoint())
  }
}

pub spec fn lies_in(values: Values, quantity: Str, interval: Interval) -> Bool {
  values.get(quantity) is some(number) and interval.contains(number.value())
}

// The 0s only make these total, since nothing is assessed until all of its quantities have
// readings.
pub spec fn Readings.midpoint(self, quantity: Str) -> Fraction {
  if @intervals.get(quantity) is some(interval) { interval.midpoint() } else { whole(0) }
}

pub spec fn Readings.radius(self, quantity: Str) -> Fraction {
  claim whole(0).at_most(result)

  interval = @intervals.get(quantity) else return whole(0)
  lies_around_its_midpoint(interval)
  interval.radius()
}

pub spec fn Readings.has_centers_of(self, other: Readings) -> Bool {
  every quantity: Text { @midpoint(quantity) == other.midpoint(quantity) }
}

// Whether these readings differ from the others only in the uncertainty of one quantity.
pub spec fn Readings.remeasures(self, other: Readings, quantity: Str) -> Bool {
  @has_centers_of(other)
    and every each: Text { each == quantity or @radius(each) == other.radius(each) }
}

// Whether these readings have the centers of the others, and each uncertainty times the factor.
pub spec fn Readings.is_scaling_of(self, other: Readings, factor: Fraction) -> Bool {
  every quantity: Text {
    match other.intervals.get(quantity) {
      some(before) => @intervals.get(quantity) is some(after)
        and after.midpoint() == before.midpoint()
        and after.radius() == before.radius().times(factor)
      none => not @intervals.has(quantity)
    }
  }
}

// Narrows a quantity by a reading. One that's inconsistent is refused, and changes nothing.
pub fn Readings.add(edit self, quantity: Str, reading: Interval) fails Inconsistent {
  claim fails
    == ((old @intervals).get(quantity) is some(earlier)
      and not any value: Fraction { earlier.contains(value) and reading.contains(value) })
  claim if fails { identical(self, old self) }
  claim if succeeds {
    every values: Values {
      @allow(values) == ((old self).allow(values) and lies_in(values, quantity, reading))
    }
  }

  earlier = @intervals.get(quantity) else reading
  narrowed = earlier.intersection(reading)
    else fail Inconsistent { quantity, earlier: copy earlier, reading }
  @intervals[quantity] = narrowed
}

// Whether each quantity that was measured has a value within its interval.
pub fn Readings.has(self, values: Values) -> Bool {
  claim result == @allow(values)

  for quantity, interval in @intervals {
    if not (values.get(quantity) is some(number) and interval.has(number)) { return false }
  }

  true
}

pub fn Readings.centers(self) -> Values {
  claim every quantity, interval in @intervals {
    result.get(quantity) is some(number) and number.value() == interval.midpoint()
  }

  claim @allow_at(whole(0), result) by { centers_have_no_error(self, result) }

  var values = Values()
  for quantity, interval in @intervals { values[quantity] = interval.center() }
  values
}

// Returns readings with the same centers, and each uncertainty multiplied by the factor.
pub fn Readings.with_uncertainty_times(self, factor: Number) -> Readings {
  require factor.sign() >= 0
  claim result.is_scaling_of(self, factor.value())

  var intervals = Map<Text, Interval>()
  for quantity, interval in @intervals {
    intervals[quantity] = Interval.around(
      interval.center(),
      interval.uncertainty().mul(factor),
    ) catch _ {
      panic("the new uncertainty isn't negative")
    }
  }

  Readings { intervals }
}
