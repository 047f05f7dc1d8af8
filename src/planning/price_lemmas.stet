// Why a lower price never means a higher cost.

part of price

// A cost's numerator, once it's written over the common denominator `unit`.
spec fn units_in(cost: Number, unit: Int) -> Int {
  opaque
  cost.numerator.value() * unit / cost.denominator.value()
}

// The price has a step for each unit of the cost, and at most a fee on top.
spec fn is_price_of(price: Int, cost: Number, unit: Int, step: Int, fee: Int) -> Bool {
  unit > 0
    and cost.value() == quotient(units_in(cost, unit), unit)
    and 0 <= price - units_in(cost, unit) * step <= fee
}

spec fn total_units(picks: [Int], methods: [Method], unit: Int) -> Int {
  picks.sum(at => if methods.get(at) is some(method) { units_in(method.cost, unit) } else { 0 })
}

proof fn counting_units(cost: Number, unit: Int, units: Int) {
  require unit > 0 and units * cost.denominator.value() == cost.numerator.value() * unit
  claim units == units_in(cost, unit) and cost.value() == quotient(units, unit)
  claim if whole(0).at_most(cost.value()) { units >= 0 }

  comparing_ratios(cost.numerator.value(), cost.denominator.value(), units, unit)
  comparing_ratios(0, 1, units, unit)
}

proof fn adding_up(
  picks: [Int],
  prices: [Integer],
  methods: [Method],
  unit: Int,
  step: Int,
  fee: Int,
) {
  require unit > 0 and prices.size == methods.size
  require every at, method in methods {
    is_price_of(prices[at].value(), method.cost, unit, step, fee)
  }

  require are_positions(picks, methods.size)
  claim cost_of(picked(picks, methods)) == quotient(total_units(picks, methods, unit), unit)
  claim 0 <= price_of(picks, prices) - total_units(picks, methods, unit) * step <= picks.size * fee

  if picks.last() is some(last) {
    rest = picks[..picks.size - 1]
    adding_up(rest, prices, methods, unit, step, fee)
    (before, added) = (total_units(rest, methods, unit), units_in(methods[last].cost, unit))
    prove total_units(picks, methods, unit) == before + added
    prove identical(picked(picks, methods), picked(rest, methods) + [methods[last]])
  }
}

proof fn a_step_outweighs_all_fees(
  prices: [Integer],
  methods: [Method],
  unit: Int,
  step: Int,
  fee: Int,
) {
  require unit > 0 and fee >= 0 and step > methods.size * fee and prices.size == methods.size
  require every at, method in methods {
    is_price_of(prices[at].value(), method.cost, unit, step, fee)
  }

  claim follow_costs(prices, methods)

  prove every one: [Int] {
    every other: [Int] { ranks_fairly(one, other, prices, methods) }
  } by {
    ranking_two(one, other, prices, methods, unit, step, fee)
  }
}

proof fn ranking_two(
  one: [Int],
  other: [Int],
  prices: [Integer],
  methods: [Method],
  unit: Int,
  step: Int,
  fee: Int,
) {
  require unit > 0 and fee >= 0 and step > methods.size * fee and prices.size == methods.size
  require every at, method in methods {
    is_price_of(prices[at].value(), method.cost, unit, step, fee)
  }

  claim ranks_fairly(one, other, prices, methods)

  if are_positions(one, methods.size) and is_selection(other, methods.size) {
    adding_up(one, prices, methods, unit, step, fee)
    adding_up(other, prices, methods, unit, step, fee)
    comparing_ratios(total_units(one, methods, unit), unit, total_units(other, methods, unit), unit)
  }
}

pub proof fn each_pick_is_paid_for(picks: [Int], prices: [Integer]) {
  require has_no_negatives(prices)
  claim price_of(picks, prices) >= 0
  claim every at, price in prices {
    if picks.has(at) { price.value() <= price_of(picks, prices) }
  }

  if picks.size > 0 { each_pick_is_paid_for(picks[..picks.size - 1], prices) }
}

pub proof fn taking_one_more(picks: [Int], taken: [Int], pick: Int, prices: [Integer]) {
  require has_no_negatives(prices)
  claim price_of(rest_of(picks, taken + [pick]), prices)
      + (if picks.has(pick) and not taken.has(pick) { price_of([pick], prices) } else { 0 })
    <= price_of(rest_of(picks, taken), prices)

  if picks.size > 0 {
    taking_one_more(picks[..picks.size - 1], taken, pick, prices)
  }
}

pub proof fn no_method_is_paid_for_twice(
  picks: [Int],
  one: [Int],
  other: [Int],
  prices: [Integer],
) {
  require has_no_negatives(prices) and every at in 0..prices.size { one.has(at) or other.has(at) }
  claim price_of(rest_of(picks, one), prices) + price_of(rest_of(picks, other), prices)
    <= price_of(picks, prices)

  if picks.size > 0 {
    no_method_is_paid_for_twice(picks[..picks.size - 1], one, other, prices)
  }
}
