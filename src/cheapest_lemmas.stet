// Why the search passes over no plan that has a lower price.

part of cheapest

proof fn picking_one(
  price: Integer,
  picks: [Int],
  pick: Int,
  banned: [Bool],
  outlook: Outlook,
  prices: [Integer],
) {
  require is_unbeaten(price, picks + [pick], banned, outlook, prices)
  claim every more: [Int] {
    if completes(more, picks, banned, outlook) and more.has(pick) {
      price.value() <= price_of(picks, prices) + price_of(more, prices)
    }
  } by {
    moving_a_pick(more, picks, pick, banned, outlook, prices)
  }
}

proof fn moving_a_pick(
  more: [Int],
  picks: [Int],
  pick: Int,
  banned: [Bool],
  outlook: Outlook,
  prices: [Integer],
) {
  require completes(more, picks, banned, outlook) and more.has(pick)
  claim any rest: [Int] {
    completes(rest, picks + [pick], banned, outlook)
      and price_of(picks + [pick], prices) + price_of(rest, prices)
        == price_of(picks, prices) + price_of(more, prices)
  }

  if more.find(pick) is some(at) {
    rest = more.without(at)
    more_methods_never_hurt(outlook, picks + more, picks + [pick] + rest)
  }
}
