// Why the search passes over no cover that has a lower price.

part of cover

proof fn an_estimate_is_a_floor(
  estimated: Estimate,
  needs: [Need],
  prices: [Integer],
  budget: Int,
) {
  require estimated.is_true_of(needs, prices, budget)
  claim is_floor(min(estimated.floor.value(), budget), needs, prices)
}

proof fn banning_the_dearest(
  open: [Need],
  banned: [Int],
  estimated: Estimate,
  needs: [Need],
  prices: [Integer],
  budget: Int,
) {
  require estimated.is_true_of(needs, prices, budget) and are_left_of(open, needs, [], banned)
  require every at in banned {
    0 <= at < estimated.surcharges.size
      and estimated.surcharges[at].value() >= budget - estimated.floor.value()
  }

  claim every found: List<Int>? {
    if is_cheapest(found, open, prices, budget) { is_cheapest(found, needs, prices, budget) }
  }

  prove every picks: [Int] {
    if meets_all(picks, needs) and price_of(picks, prices) < budget { meets_all(picks, open) }
  } by {
    each_pick_is_paid_for(picks, estimated.surcharges)
  }
}

proof fn a_cover_has_it_or_not(
  pick: Int,
  with_it: [Need],
  without_it: [Need],
  needs: [Need],
  prices: [Integer],
) {
  require has_no_negatives(prices)
  require are_left_of(with_it, needs, [pick], []) and are_left_of(without_it, needs, [], [pick])
  claim every picks: [Int] {
    if meets_all(picks, needs) and not meets_all(picks, without_it) {
      meets_all(rest_of(picks, [pick]), with_it)
        and price_of(rest_of(picks, [pick]), prices) + price_of([pick], prices)
          <= price_of(picks, prices)
    }
  } by {
    nothing_taken(picks)

    // A cover that has the pick pays for it, on top of the rest.
    taking_one_more(picks, [], pick, prices)
  }
}

proof fn a_cover_pays_for_both_sides(
  sides: Split,
  few: [Need],
  many: [Need],
  needs: [Need],
  prices: [Integer],
) {
  require has_no_negatives(prices) and sides.has_all(prices.size)
  require are_left_of(few, needs, sides.larger, []) and are_left_of(many, needs, sides.smaller, [])
  claim every picks: [Int] {
    if meets_all(picks, needs) {
      meets_all(rest_of(picks, sides.larger), few)
        and meets_all(rest_of(picks, sides.smaller), many)
        and 0
          <= price_of(rest_of(picks, sides.larger), prices)
          <= price_of(picks, prices) - price_of(rest_of(picks, sides.smaller), prices)
    }
  } by {
    // This is all that the split has to get right. A poor one would only leave needs unmet.
    no_method_is_paid_for_twice(picks, sides.smaller, sides.larger, prices)
  }
}
