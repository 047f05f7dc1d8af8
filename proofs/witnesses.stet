// Builds the values that the laws say exist. A proof can't make a Number or a Map, so these are
// ordinary functions, but the package never runs them.

part of proved

type End = low | high

// Returns the values that take a sum to one end of its range.
fn corner(sum: Sum, readings: Readings, end: End) -> Values {
  claim readings.allow(result)
  claim sum.at(result) == end_of(sum.midpoint(readings), sum.radius(readings), end)

  var values = Values()
  for quantity, interval in readings.intervals {
    invariant every each: Text {
      if _rest.has(each) {
        not values.has(each)
      } else {
        is_toward(end, each, value_of(each, sum.weights), readings, values)
      }
    }

    is_subtracted = sum.weights.get(quantity) is some(weight) and weight.sign() < 0
    values[quantity] = if is_subtracted == (end == :high) { interval.low } else { interval.high }
  }

  proof total_at_a_corner(sum.weights.entry_list(), readings, end, values)
  values
}

// Whether a quantity's value takes a term with this weight to that end.
spec fn is_toward(
  end: End,
  quantity: Str,
  weight: Fraction,
  readings: Readings,
  values: Values,
) -> Bool {
  interval = readings.intervals.get(quantity) else return not values.has(quantity)
  wanted = if weight.below(whole(0)) == (end == :high) { interval.low } else { interval.high }
  values.get(quantity) is some(number) and number.value() == wanted.value()
}

spec fn end_of(center: Fraction, uncertainty: Fraction, end: End) -> Fraction {
  if end == :high { center.plus(uncertainty) } else { center.minus(uncertainty) }
}

proof fn total_at_a_corner(
  terms: [MapEntry<Text, Number>],
  readings: Readings,
  end: End,
  values: Values,
) {
  require every term in terms {
    is_toward(end, term.key, term.value.value(), readings, values)
  }

  claim total(terms, values)
    == end_of(total_midpoint(terms, readings), total_radius(terms, readings), end)

  if terms.last() is some(last) {
    (rest, weight) = (terms[..terms.size - 1], last.value.value())
    total_at_a_corner(rest, readings, end, values)
    if readings.intervals.get(last.key) is some(interval) { multiplying_the_ends(interval, weight) }
    zero_and_one(weight)
    zero_and_one(weight.abs())
    over_one_bottom([
      total_midpoint(rest, readings),
      total_radius(rest, readings),
      weight.times(readings.midpoint(last.key)),
      weight.abs().times(readings.radius(last.key)),
    ])
  } else {
    over_one_bottom([])
  }
}
