// Why the search passes over no cover that has a lower price.

part of cover

proof fn an_estimate_is_a_floor(
  estimated: Estimate,
  needs: [Need],
  prices: [Integer],
  budget: Int,
) {
  require estimated.is_true_of(needs, prices, budget)
  claim is_floor(min(estimated.floor.value(), budget), needs, prices)
}

proof fn banning_the_dearest(
  open: [Need],
  banned: [Int],
  estimated: Estimate,
  needs: [Need],
  prices: [Integer],
  budget: Int,
) {
  require estimated.is_true_of(needs, prices, budget) and are_left_of(open, needs, [], banned)
  require every at in banned {
    0 <= at < estimated.surcharges.size
      and estimated.surcharges[at].value() >= budget - estimated.floor.value()
  }

  claim every found: List<Int>? {
    if is_cheapest(found, open, prices, budget) { is_cheapest(found, needs, prices, budget) }
  }

  prove every plan: [Int] {
    if meets_all(plan, needs) and price_of(plan, prices) < budget { meets_all(plan, open) }
  } by {
    each_pick_is_paid_for(plan, estimated.surcharges)
  }
}

proof fn a_plan_has_it_or_not(
  pick: Int,
  with_it: [Need],
  without_it: [Need],
  needs: [Need],
  prices: [Integer],
) {
  require has_no_negatives(prices)
  require are_left_of(with_it, needs, [pick], []) and are_left_of(without_it, needs, [], [pick])
  claim every plan: [Int] {
    if meets_all(plan, needs) and not meets_all(plan, without_it) {
      meets_all(rest_of(plan, [pick]), with_it)
        and price_of(rest_of(plan, [pick]), prices) + price_of([pick], prices)
          <= price_of(plan, prices)
    }
  } by {
    nothing_picked(plan)

    // A plan that has the pick pays for it, on top of the rest.
    picking_one_more(plan, [], pick, prices)
  }
}

proof fn a_plan_pays_for_both_sides(
  sides: Split,
  few: [Need],
  many: [Need],
  needs: [Need],
  prices: [Integer],
) {
  require has_no_negatives(prices) and sides.has_all(prices.size)
  require are_left_of(few, needs, sides.larger, []) and are_left_of(many, needs, sides.smaller, [])
  claim every plan: [Int] {
    if meets_all(plan, needs) {
      meets_all(rest_of(plan, sides.larger), few)
        and meets_all(rest_of(plan, sides.smaller), many)
        and 0
          <= price_of(rest_of(plan, sides.larger), prices)
          <= price_of(plan, prices) - price_of(rest_of(plan, sides.smaller), prices)
    }
  } by {
    // This is all that the split has to get right. A poor one would only leave needs unmet.
    no_method_is_paid_for_twice(plan, sides.smaller, sides.larger, prices)
  }
}
