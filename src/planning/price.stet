// Gives each method a whole number, so that of any two plans, the winner has the lower total. No
// two plans then tie, which spares the search from visiting all of the equally cheap ones.

part price_lemmas

import big { Integer }
import ../fraction { adding_ratios, canceling, comparing_ratios, quotient, whole }
import ../number { Number, common_denominator }
import ./choice { rest_of }
import ./method { Method, are_positions, cost_of, is_selection, picked }

pub spec fn price_of(picks: [Int], prices: [Integer]) -> Int {
  picks.sum(at => if prices.get(at) is some(price) { price.value() } else { 0 })
}

pub spec fn has_no_negatives(prices: [Integer]) -> Bool {
  every price in prices { price.value() >= 0 }
}

pub spec fn follow_costs(prices: [Integer], methods: [Method]) -> Bool {
  every one: [Int] {
    every other: [Int] { ranks_fairly(one, other, prices, methods) }
  }
}

// If one selection's price is no higher than the other's, then nor is its cost.
pub spec fn ranks_fairly(one: [Int], other: [Int], prices: [Integer], methods: [Method]) -> Bool {
  if are_positions(one, methods.size)
      and is_selection(other, methods.size)
      and price_of(one, prices) <= price_of(other, prices) {
    cost_of(picked(one, methods)).at_most(cost_of(picked(other, methods)))
  }
}

// A price has three parts, and each outweighs any total of those after it: the cost, a fee for
// being one more method, and a discount that halves with each place on the list.
pub fn prices_of(methods: [Method]) -> List<Integer> {
  proved require every method in methods { whole(0).at_most(method.cost.value()) }
  claim result.size == methods.size and has_no_negatives(result) and follow_costs(result, methods)

  fee = Integer.from_int(2).pow(methods.size)
  unit = common_denominator(methods.map(method => method.cost))
  step = fee.mul_int(methods.size + 1)

  var prices = List<Integer>()
  for at, method in methods {
    invariant prices.size == at and has_no_negatives(prices)
    invariant every earlier, price in prices {
      is_price_of(price.value(), methods[earlier].cost, unit.value(), step.value(), fee.value())
    }

    units = method.cost.numerator_over(unit)
    proof counting_units(method.cost, unit.value(), units.value())
    discount = fee.shr(at + 1)
    prices.push(units.mul(step).add(fee.sub(discount)))
  }

  proof a_step_outweighs_all_fees(prices, methods, unit.value(), step.value(), fee.value())
  prices
}

pub fn total_price(picks: [Int], prices: [Integer]) -> Integer {
  claim result.value() == price_of(picks, prices) and are_positions(picks, prices.size)

  var total = Integer.from_int(0)
  for at in picks { total = total.add(prices[at]) }
  total
}
