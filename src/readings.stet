// What's known of the quantities of one thing, after any number of readings.

part readings_lemmas

import ./interval { Interval, lies_around_its_midpoint }
import ./number { Number }
import ./fraction { Fraction, over_one_bottom, scaling_keeps_order, whole, zero_and_one }

// An exact value for each quantity, by its name.
pub type Values = Map<Text, Number>

// Each quantity's interval holds the values that all of its readings share. If they share none, it
// has its first clash instead, and no interval for any call to answer from. `inconsistencies` is in
// the order of those clashes.
pub type Readings {
  pub readonly intervals: Map<Text, Interval>,
  pub readonly inconsistencies: Map<Text, Inconsistent>,
}
  claim every quantity, clash in @inconsistencies {
    clash.quantity == quantity and not @intervals.has(quantity)
  }

pub data Unmeasured { quantity: Text }

Unmeasured is Shown {
  fn text(self) -> Text { "there's no reading of {@quantity}" }
}

// A reading has nothing in common with what the earlier ones had narrowed its quantity to.
pub data Inconsistent { quantity: Text, earlier: Interval, reading: Interval }

Inconsistent is Shown {
  fn text(self) -> Text {
    "the readings of {@quantity} are inconsistent: {@reading} doesn't overlap {@earlier}"
  }
}

pub fn Readings.new() -> Readings {
  claim result.intervals.is_empty() and result.inconsistencies.is_empty()

  Readings { intervals: Map(), inconsistencies: Map() }
}

// Whether these could be the true values. Nothing is known of an inconsistent quantity.
pub spec fn Readings.allow(self, values: Values) -> Bool {
  every quantity, interval in @intervals { lies_in(values, quantity, interval) }
}

// The same, if each reading kept its center and had its uncertainty multiplied by the factor.
pub spec fn Readings.allow_at(self, factor: Fraction, values: Values) -> Bool {
  every quantity, interval in @intervals {
    values.get(quantity) is some(number)
      and number.value().is_within(interval.radius().times(factor), of: interval.midpoint())
  }
}

pub spec fn lies_in(values: Values, quantity: Str, interval: Interval) -> Bool {
  values.get(quantity) is some(number) and interval.contains(number.value())
}

// The 0s only make these total, since nothing is assessed until all of its quantities have
// readings.
pub spec fn Readings.midpoint(self, quantity: Str) -> Fraction {
  if @intervals.get(quantity) is some(interval) { interval.midpoint() } else { whole(0) }
}

pub spec fn Readings.radius(self, quantity: Str) -> Fraction {
  claim whole(0).at_most(result)

  interval = @intervals.get(quantity) else return whole(0)
  lies_around_its_midpoint(interval)
  interval.radius()
}

pub spec fn Readings.has_centers_of(self, other: Readings) -> Bool {
  every quantity: Text { @midpoint(quantity) == other.midpoint(quantity) }
}

// Whether these readings differ from the others only in the uncertainty of one quantity.
pub spec fn Readings.remeasures(self, other: Readings, quantity: Str) -> Bool {
  @has_centers_of(other)
    and every each: Text { each == quantity or @radius(each) == other.radius(each) }
}

// Whether these readings have the centers of the others, and each uncertainty times the factor.
pub spec fn Readings.is_scaling_of(self, other: Readings, factor: Fraction) -> Bool {
  every quantity: Text {
    match other.intervals.get(quantity) {
      some(before) => @intervals.get(quantity) is some(after)
        and after.midpoint() == before.midpoint()
        and after.radius() == before.radius().times(factor)
      none => not @intervals.has(quantity)
    }
  }
}

// Narrows a quantity by a reading. One that shares no value with the earlier ones fails, and leaves
// the quantity inconsistent. Each later reading of it fails with the details of that first clash.
pub fn Readings.add(edit self, quantity: Str, reading: Interval) fails Inconsistent {
  spec was_inconsistent = (old @inconsistencies).has(quantity)
  spec clashes = (old @intervals).get(quantity) is some(earlier)
    and not any value: Fraction { earlier.contains(value) and reading.contains(value) }

  claim fails == (was_inconsistent or clashes)
  claim fails == @inconsistencies.has(quantity)
  claim if was_inconsistent { identical(self, old self) }
  claim @differs_only_in(quantity, old self)
  claim if succeeds {
    every values: Values {
      @allow(values) == ((old self).allow(values) and lies_in(values, quantity, reading))
    }
  }

  if @inconsistencies.get(quantity) is some(clash) { fail copy clash }

  earlier = @intervals.get(quantity) else reading
  narrowed = earlier.intersection(reading) else {
    clash = Inconsistent { quantity, earlier: copy earlier, reading }
    @intervals.swap_remove(quantity)
    @inconsistencies[quantity] = clash
    fail clash
  }

  @intervals[quantity] = narrowed
}

// Forgets all readings of a quantity, so that it can be measured afresh. Nothing else clears an
// inconsistency.
pub fn Readings.discard(edit self, quantity: Str) {
  claim @is_unmeasured(quantity)
  claim @differs_only_in(quantity, old self)
  claim if (old self).is_unmeasured(quantity) { identical(self, old self) }

  @intervals.swap_remove(quantity)

  // The other clashes have to stay in order, which takes a visit to each.
  if @inconsistencies.has(quantity) { @inconsistencies.retain((each, _) => each != quantity) }
}

pub spec fn Readings.is_unmeasured(self, quantity: Str) -> Bool {
  not @intervals.has(quantity) and not @inconsistencies.has(quantity)
}

pub spec fn Readings.differs_only_in(self, quantity: Str, before: Readings) -> Bool {
  every other: Text {
    other == quantity
      or (identical(@intervals.get(other), before.intervals.get(other))
        and identical(@inconsistencies.get(other), before.inconsistencies.get(other)))
  }
}

// Returns the values that a quantity's readings share, or fails with the reason why there are none.
pub fn Readings.interval_of(self, quantity: Str) -> read Interval fails Unmeasured | Inconsistent {
  if @intervals.get(quantity) is some(interval) { return interval }
  clash = @inconsistencies.get(quantity) else fail Unmeasured { quantity }
  fail copy clash
}

// Whether each quantity that has an interval has a value within it.
pub fn Readings.has(self, values: Values) -> Bool {
  claim result == @allow(values)

  for quantity, interval in @intervals {
    if not (values.get(quantity) is some(number) and interval.has(number)) { return false }
  }

  true
}

// An inconsistent quantity has no center, and is left out.
pub fn Readings.centers(self) -> Values {
  claim every quantity, interval in @intervals {
    result.get(quantity) is some(number) and number.value() == interval.midpoint()
  }

  claim @allow_at(whole(0), result) by { centers_have_no_error(self, result) }

  var values = Values()
  for quantity, interval in @intervals { values[quantity] = interval.center() }
  values
}

// Returns readings with the same centers, and each uncertainty multiplied by the factor.
pub fn Readings.with_uncertainty_times(self, factor: Number) -> Readings {
  require factor.sign() >= 0
  claim result.is_scaling_of(self, factor.value())
  claim identical(result.inconsistencies, @inconsistencies)

  var intervals = Map<Text, Interval>()
  for quantity, interval in @intervals {
    intervals[quantity] = Interval.around(
      interval.center(),
      interval.uncertainty().mul(factor),
    ) catch _ {
      panic("the new uncertainty isn't negative")
    }
  }

  Readings { intervals, inconsistencies: @inconsistencies }
}
