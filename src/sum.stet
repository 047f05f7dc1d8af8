// Weighted sums of quantities, and the range that one can take.

part sum_lemmas

import ./fraction {
  Fraction, adding_distances, adding_keeps_order, distributing, negating_a_product, over_one_bottom,
  regrouping, scaling_a_distance, scaling_keeps_order, whole, zero_and_one,
}
import ./interval { Interval }
import ./number { Number }
import ./readings { Inconsistent, Readings, Unmeasured, Values }

// Each quantity has just one weight. If it could appear twice, `range` would let it take two values
// at once, and would find x - x uncertain.
pub type Sum { pub readonly weights: Map<Text, Number> }

Sum is Equal

pub Sum is Shown {
  fn text(self) -> Text {
    var text = ""
    for quantity, weight in @weights {
      text.add(sign_text(text.is_empty(), weight.sign() < 0))
      if weight.abs() != Number.from_int(1) { text.add("{weight.abs()} * ") }
      text.add(quantity)
    }

    if text.is_empty() { "0" } else { text }
  }
}

table sign_text(is_first: Bool, is_negative: Bool) -> Str {
  true  | false => ""
  true  | true  => "-"
  false | false => " + "
  false | true  => " - "
}

// What the sum comes to at these values.
pub spec fn Sum.at(self, values: Values) -> Fraction { total(@weights.entry_list(), values) }

pub spec fn total(terms: [MapEntry<Text, Number>], values: Values) -> Fraction {
  last = terms.last() else return whole(0)
  total(terms[..terms.size - 1], values).plus(last.value.value().times(value_of(last.key, values)))
}

// The 0 only makes this total, since nothing is assessed until all of its quantities have readings.
pub spec fn value_of(quantity: Str, values: Values) -> Fraction {
  if values.get(quantity) is some(number) { number.value() } else { whole(0) }
}

// What the sum comes to at the centers of the readings.
pub spec fn Sum.midpoint(self, readings: Readings) -> Fraction {
  total_midpoint(@weights.entry_list(), readings)
}

pub spec fn total_midpoint(terms: [MapEntry<Text, Number>], readings: Readings) -> Fraction {
  last = terms.last() else return whole(0)
  total_midpoint(terms[..terms.size - 1], readings)
    .plus(last.value.value().times(readings.midpoint(last.key)))
}

// The sum's uncertainty. Errors add up, whatever the signs of the weights.
pub spec fn Sum.radius(self, readings: Readings) -> Fraction {
  total_radius(@weights.entry_list(), readings)
}

pub spec fn total_radius(terms: [MapEntry<Text, Number>], readings: Readings) -> Fraction {
  last = terms.last() else return whole(0)
  total_radius(terms[..terms.size - 1], readings)
    .plus(last.value.value().abs().times(readings.radius(last.key)))
}

// Returns the sum of nothing, which is 0.
pub fn Sum.new() -> Sum {
  claim every values: Values { result.at(values) == whole(0) }

  Sum { weights: Map() }
}

pub fn Sum.of(quantity: Str, weight: Number = Number.from_int(1)) -> Sum {
  claim every values: Values {
    result.at(values) == weight.value().times(value_of(quantity, values))
  }

  prove every a: Fraction { whole(0).plus(a) == a } by { over_one_bottom([a]) }
  Sum().plus(quantity, weight)
}

pub fn Sum.plus(take self, quantity: Str, weight: Number = Number.from_int(1)) -> Sum {
  claim every values: Values {
    result.at(values)
      == (old self).at(values).plus(weight.value().times(value_of(quantity, values)))
  }

  @add(quantity, weight)
  self
}

pub fn Sum.add(edit self, quantity: Str, weight: Number) {
  claim every values: Values {
    @at(values) == (old self).at(values).plus(weight.value().times(value_of(quantity, values)))
  }

  spec terms = @weights.entry_list()
  at = @weights.position(quantity) else {
    @weights[quantity] = weight
    return
  }

  combined = @weights.value_at(at).add(weight)
  prove every values: Values {
    total(terms.with_item_at(at, MapEntry { key: terms[at].key, value: combined }), values)
      == total(terms, values).plus(weight.value().times(value_of(quantity, values)))
  } by {
    raising_a_weight(terms, at, weight, combined, values)
  }

  @weights[quantity] = combined
}

// Adds each of the other sum's terms, times the factor.
pub fn Sum.add_multiple(edit self, other: Sum, factor: Number) {
  claim every values: Values {
    @at(values) == (old self).at(values).plus(factor.value().times(other.at(values)))
  }

  proof zero_and_one(factor.value())
  terms = other.weights.entry_list()
  for done, term in terms {
    invariant every values: Values {
      @at(values) == (old self).at(values).plus(factor.value().times(total(terms[..done], values)))
    }

    @add(term.key, factor.mul(term.value))
    prove every values: Values {
      @at(values)
        == (old self).at(values).plus(factor.value().times(total(terms[..done + 1], values)))
    } by {
      scaling_the_last_term((old self).at(values), factor.value(), terms[..done + 1], values)
    }
  }
}

pub fn Sum.evaluate(self, values: Values) -> Number fails Unmeasured {
  claim succeeds == every quantity, _ in @weights { values.has(quantity) }
  claim if succeeds { result.value() == @at(values) }

  terms = @weights.entry_list()
  var so_far = Number.from_int(0)
  for done, term in terms {
    invariant so_far.value() == total(terms[..done], values)

    number = values.get(term.key) else fail Unmeasured { quantity: term.key }
    so_far = so_far.add(term.value.mul(number))
  }

  so_far
}

// Returns the lowest and the highest that the sum can be.
pub fn Sum.range(self, readings: Readings) -> Interval fails Unmeasured | Inconsistent {
  claim succeeds == every quantity, _ in @weights { readings.intervals.has(quantity) }
  claim if succeeds {
    every values: Values {
      if readings.allow(values) { result.contains(@at(values)) }
    }
  }

  claim if succeeds {
    result.midpoint() == @midpoint(readings) and result.radius() == @radius(readings)
  }

  terms = @weights.entry_list()
  var range = Interval.exactly(Number.from_int(0))
  for done, term in terms {
    invariant every values: Values {
      if readings.allow(values) { range.contains(total(terms[..done], values)) }
    }

    invariant range.midpoint() == total_midpoint(terms[..done], readings)
    invariant range.radius() == total_radius(terms[..done], readings)

    interval = readings.interval_of(term.key)
    range = range.add(interval.mul(term.value))
  }

  range
}
