// The inner search, which finds the picks with the lowest price that meet some needs, by branch and
// bound. It never looks at the grades, so its steps are quick, but it only knows the needs that
// cheapest.stet has found so far.

part cover_lemmas

import big { Integer }
import ./choice { nothing_taken, rest_of }
import ./estimate { Estimate, estimate }
import ./need { Need, are_left_of, count_uses, meets_all, open_needs }
import ./price {
  each_pick_is_paid_for, has_no_negatives, no_method_is_paid_for_twice, price_of, taking_one_more,
  total_price,
}
import ./split { Split, split }

// Nothing that meets the needs is cheaper than what was found, or if that's none, than the budget.
pub spec fn is_cheapest(found: List<Int>?, needs: [Need], prices: [Integer], budget: Int) -> Bool {
  match found {
    some(picks) =>
      price_of(picks, prices) < budget and is_floor(price_of(picks, prices), needs, prices)
    none => is_floor(budget, needs, prices)
  }
}

pub spec fn is_floor(floor: Int, needs: [Need], prices: [Integer]) -> Bool {
  opaque
  every picks: [Int] {
    if meets_all(picks, needs) { floor <= price_of(picks, prices) }
  }
}

// Returns the cheapest methods that meet the needs, if their price is under the budget.
pub fn cheapest_cover(needs: [Need], prices: [Integer], budget: Integer) -> List<Int>? {
  proved require has_no_negatives(prices)
  claim is_cheapest(result, needs, prices, budget.value())

  estimated = try estimate(needs, prices, budget)
  guess = estimated.guess.keys()
  price = total_price(guess, prices)
  if price.compare(budget) >= 0 { return undercut(budget, estimated, needs, prices) }
  undercut(price, estimated, needs, prices) else guess
}

// The same, once there's an estimate.
fn undercut(
  budget: Integer,
  take estimated: Estimate,
  needs: [Need],
  prices: [Integer],
) -> List<Int>? {
  proved require has_no_negatives(prices) and estimated.is_true_of(needs, prices, budget.value())
  claim is_cheapest(result, needs, prices, budget.value())

  spare = budget.sub(estimated.floor)
  proof an_estimate_is_a_floor(estimated, needs, prices, budget.value())
  if spare.sign() <= 0 { return none }

  banned = too_dear(estimated.surcharges, spare)
  open = open_needs(needs, [], banned)
  proof banning_the_dearest(open, banned, estimated, needs, prices, budget.value())

  // Ties go by surcharge, and not by price, since a dear method whose price the estimate has used
  // up is likelier to be in the cheapest cover than a cheap one that it had no use for.
  pick = most_shared(open, take estimated.surcharges)
  if split(open, prices.size) is some(sides) { return separately(sides, open, prices, budget) }
  with_and_without(pick, open, prices, budget)
}

fn too_dear(surcharges: [Integer], spare: Integer) -> List<Int> {
  claim every at in result {
    0 <= at < surcharges.size and surcharges[at].value() >= spare.value()
  }

  List.filled_by(surcharges.size, at => Int(at)).filter(at => surcharges[at].compare(spare) >= 0)
}

// Returns the method that the most needs could use, or of several, the one whose tie-breaker is
// lowest. An estimate is only too low where a method's price is shared, so this is the one to
// decide on first.
pub fn most_shared(needs: [Need], tie_breakers: [Integer]) -> Int {
  uses = count_uses(needs, tie_breakers.size)
  var pick = 0
  for at, count in uses {
    if count > uses[pick]
        or (count == uses[pick] and tie_breakers[at].compare(tie_breakers[pick]) < 0) {
      pick = at
    }
  }

  pick
}

fn separately(sides: Split, needs: [Need], prices: [Integer], budget: Integer) -> List<Int>? {
  proved require has_no_negatives(prices) and sides.has_all(prices.size)
  claim is_cheapest(result, needs, prices, budget.value())

  // Each side has the needs that would be left by all of the other's methods.
  (few, many) = (open_needs(needs, sides.larger, []), open_needs(needs, sides.smaller, []))
  proof a_cover_pays_for_both_sides(sides, few, many, needs, prices)
  reserved = try floor_of(many, prices, budget)

  // allow(may-not-terminate): each side has fewer needs.
  first = try cheapest_cover(few, prices, budget.sub(reserved))
  second = try cheapest_cover(many, prices, budget.sub(total_price(first, prices)))
  first + second
}

fn floor_of(needs: [Need], prices: [Integer], budget: Integer) -> Integer? {
  proved require has_no_negatives(prices)
  claim is_floor(min((result else budget).value(), budget.value()), needs, prices)

  estimated = try estimate(needs, prices, budget)
  estimated.floor
}

// Finds the cheapest cover that has this method, and then tries to beat it with one that doesn't.
fn with_and_without(pick: Int, needs: [Need], prices: [Integer], budget: Integer) -> List<Int>? {
  proved require has_no_negatives(prices)
  claim is_cheapest(result, needs, prices, budget.value())

  (with_it, without_it) = (open_needs(needs, [pick], []), open_needs(needs, [], [pick]))
  proof a_cover_has_it_or_not(pick, with_it, without_it, needs, prices)

  // allow(may-not-terminate): each level has fewer methods.
  rest = cheapest_cover(with_it, prices, budget.sub(prices[pick]))
    else return cheapest_cover(without_it, prices, budget)
  picks = rest + [pick]
  cheapest_cover(without_it, prices, total_price(picks, prices)) else picks
}
