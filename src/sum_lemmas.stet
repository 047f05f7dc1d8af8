// How a sum's total follows changes to its weights.

part of sum

proof fn raising_a_weight(
  terms: [MapEntry<Text, Number>],
  at: Int,
  rise: Number,
  raised: Number,
  values: Values,
) {
  require 0 <= at < terms.size
  require raised.value() == terms[at].value.value().plus(rise.value())
  claim total(terms.with_item_at(at, MapEntry { key: terms[at].key, value: raised }), values)
    == total(terms, values).plus(rise.value().times(value_of(terms[at].key, values)))

  last = terms.size - 1
  (weight, value) = (terms[last].value.value(), value_of(terms[last].key, values))
  (rest, share) = (total(terms[..last], values), weight.times(value))
  extra = rise.value().times(value_of(terms[at].key, values))
  over_one_bottom([rest, share, extra])
  if at == last {
    distributing(value, weight, rise.value())
  } else {
    raising_a_weight(terms[..last], at, rise, raised, values)
  }
}

proof fn scaling_the_last_term(
  start: Fraction,
  factor: Fraction,
  terms: [MapEntry<Text, Number>],
  values: Values,
) {
  require terms.size > 0

  spec (rest, last) = (total(terms[..terms.size - 1], values), terms[terms.size - 1])
  spec share = factor.times(last.value.value()).times(value_of(last.key, values))
  claim start.plus(factor.times(rest)).plus(share) == start.plus(factor.times(total(terms, values)))

  regrouping(factor, last.value.value(), value_of(last.key, values))
  distributing(factor, rest, last.value.value().times(value_of(last.key, values)))
  over_one_bottom([start, factor.times(rest), share])
}
