// How a sum's total follows changes to its weights.

part of sum

proof fn raising_a_weight(
  terms: [MapEntry<Text, Number>],
  at: Int,
  rise: Number,
  raised: Number,
  values: Values,
) {
  require 0 <= at < terms.size
  require raised.value().equals(terms[at].value.value().plus(rise.value()))
  claim total(terms.with_item_at(at, MapEntry { key: terms[at].key, value: raised }), values)
    .equals(total(terms, values).plus(rise.value().times(value_of(terms[at].key, values))))

  last = terms.size - 1
  changed = terms.with_item_at(at, MapEntry { key: terms[at].key, value: raised })
  (weight, value) = (terms[last].value.value(), value_of(terms[last].key, values))
  (rest, share) = (total(terms[..last], values), weight.times(value))
  extra = rise.value().times(value_of(terms[at].key, values))
  regrouping(rest, share, extra)
  if at == last {
    multiplying_equals(raised.value(), weight.plus(rise.value()), value)
    distributing(value, weight, rise.value())
    adding_equals(rest, rest, raised.value().times(value), share.plus(extra))
  } else {
    raising_a_weight(terms[..last], at, rise, raised, values)
    adding_equals(total(changed[..last], values), rest.plus(extra), share, share)
  }
}

proof fn scaling_the_last_term(
  start: Fraction,
  so_far: Fraction,
  factor: Fraction,
  terms: [MapEntry<Text, Number>],
  scaled: Fraction,
  values: Values,
) {
  require terms.size > 0
  require so_far.equals(start.plus(factor.times(total(terms[..terms.size - 1], values))))
  require scaled.equals(factor.times(terms[terms.size - 1].value.value()))
  claim so_far.plus(scaled.times(value_of(terms[terms.size - 1].key, values)))
    .equals(start.plus(factor.times(total(terms, values))))

  last = terms.size - 1
  (weight, value) = (terms[last].value.value(), value_of(terms[last].key, values))
  (rest, share) = (total(terms[..last], values), weight.times(value))
  multiplying_equals(scaled, factor.times(weight), value)
  regrouping(factor, weight, value)
  adding_equals(so_far, start.plus(factor.times(rest)), scaled.times(value), factor.times(share))
  regrouping(start, factor.times(rest), factor.times(share))
  distributing(factor, rest, share)
  adding_equals(
    start,
    start,
    factor.times(rest.plus(share)),
    factor.times(rest).plus(factor.times(share)),
  )
}
