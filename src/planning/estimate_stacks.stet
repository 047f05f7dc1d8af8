// Finds the lowest price for a stack, a term at a time. Of the ways to measure the terms so far, it
// keeps only those that no other beats on both rise and price.

part of estimate

type Way { rise: Integer, price: Integer, picks: List<Int> }

fn Way.new() -> Way {
  Way { rise: Integer.from_int(0), price: Integer.from_int(0), picks: [] }
}

// Whether one of the ways has at most this rise, for at most this price.
spec fn offer(ways: [Way], rise: Int, price: Int) -> Bool {
  any way in ways { way.rise.value() <= rise and way.price.value() <= price }
}

// Returns a way to meet the stack, with a share of its methods' prices that any way has to pay, and
// takes that share off them. It's the cheapest way if no method measures several terms. It's
// none if no way is under the budget.
fn cheapest_way(stack: Stack, edit prices: List<Integer>, budget: Integer) -> Way? {
  proved require has_no_negatives(prices)
  claim has_no_negatives(prices)
  claim every picks: [Int] {
    if stack.is_met_by(picks) and price_of(picks, old prices) < budget.value() {
      result is some(way)
        and way.price.value() + price_of(picks, prices) <= price_of(picks, old prices)
    }
  }

  var uses = count_uses([:stack(stack)], prices.size)
  var ways: List<Way> = [Way()], shares = List.filled(prices.size, Integer.from_int(0))

  // The terms so far can rise this much even if the rest go unmeasured, so less is no better.
  var enough = stack.room.sub(highest_total(stack.terms))
  for done, term in stack.terms {
    invariant enough.value() == stack.room.value() - total_rise(stack.terms[done..], [])
    invariant every picks: [Int] {
      if stack.is_met_by(picks) and price_of(picks, old prices) < budget.value() {
        keep_up_with(
          ways,
          picks,
          stack,
          done,
          price_of(picks, old prices) - price_of(picks, prices),
        )
      }
    }

    spec (earlier, before) = (ways, prices)
    share_out(methods_for(term), prices, edit uses, edit shares)
    next = ways_to_measure(term, shares, edit prices)
    enough = enough.add(highest_rise(term))
    proof taking_the_next_term(stack.terms, done, [])
    ways = combined(ways, next, enough, stack.room, budget)
    prove every picks: [Int] {
      if stack.is_met_by(picks) and price_of(picks, old prices) < budget.value() {
        keep_up_with(
          ways,
          picks,
          stack,
          done + 1,
          price_of(picks, old prices) - price_of(picks, prices),
        )
      }
    } by {
      keeping_up(
        ways,
        earlier,
        next,
        picks,
        stack,
        done,
        price_of(picks, old prices) - price_of(picks, before),
        price_of(picks, before) - price_of(picks, prices),
        budget.value(),
      )
    }
  }

  cheapest_of(ways)
}

// Divides what's left of each method's price among the terms that it has yet to measure.
fn share_out(methods: [Int], prices: [Integer], edit uses: List<Int>, edit shares: List<Integer>) {
  for at in methods {
    shares[at] =
      prices[at].div_rounded(Integer.from_int(uses[at]), :floor) else panic("this term is a use")
    uses[at] -= 1
  }
}

fn cheapest_of(ways: [Way]) -> Way? {
  claim every way in ways {
    result is some(cheapest) and cheapest.price.value() <= way.price.value()
  }

  var cheapest = copy try ways.first()
  for way in ways {
    if way.price.compare(cheapest.price) < 0 { cheapest = way }
  }

  cheapest
}

// Returns a way to stop at each level, and takes the term's shares off the prices.
fn ways_to_measure(term: Term, shares: [Integer], edit prices: List<Integer>) -> List<Way> {
  proved require has_no_negatives(prices)
  claim has_no_negatives(prices)
  claim every picks: [Int] {
    offer(result, rise_left(term, picks), price_of(picks, old prices) - price_of(picks, prices))
  }

  var ways = List<Way>(), so_far = Way()
  for level in term {
    // A plan has either stopped at a level, or paid for ruling out each one so far.
    invariant every picks: [Int] {
      offer(ways, rise_left(term, picks), price_of(picks, old prices) - price_of(picks, prices))
        or so_far.price.value() <= price_of(picks, old prices) - price_of(picks, prices)
    }

    ways.push(Way { ..so_far, rise: level.rise })
    if level.ruled_out_by.is_empty() { return unbeaten(ways) }

    pick = cheapest_in(level.ruled_out_by, shares)
    take_share(edit prices, level.ruled_out_by, shares[pick].sub(so_far.price))
    (so_far.price, so_far.picks) = (shares[pick], [pick])
  }

  unbeaten(ways + [so_far])
}

spec fn are_combined(
  ways: [Way],
  earlier: [Way],
  next: [Way],
  enough: Int,
  room: Int,
  budget: Int,
) -> Bool {
  every one in next {
    every other in earlier {
      (rise, price) =
        (one.rise.value() + other.rise.value(), one.price.value() + other.price.value())
      rise > room or price >= budget or offer(ways, max(rise, enough), price)
    }
  }
}

fn combined(
  earlier: [Way],
  next: [Way],
  enough: Integer,
  room: Integer,
  budget: Integer,
) -> List<Way> {
  claim are_combined(result, earlier, next, enough.value(), room.value(), budget.value())

  var ways = List<Way>()
  for one in next {
    for other in earlier {
      (rise, price) = (one.rise.add(other.rise), one.price.add(other.price))
      if rise.compare(room) > 0 or price.compare(budget) >= 0 { continue }
      ways.push(Way {
        rise: if rise.compare(enough) < 0 { enough } else { rise },
        price,
        picks: one.picks + other.picks,
      })
    }
  }

  unbeaten(ways)
}

fn unbeaten(take ways: List<Way>) -> List<Way> {
  claim every way in old ways { offer(result, way.rise.value(), way.price.value()) }

  ways.sort_with((a, b) => (a.price.compare(b.price), a.rise.compare(b.rise)) < (0, 0))
  var kept = List<Way>()
  for way in take ways {
    if not (kept.last() is some(last) and last.is_as_good_as(way)) { kept.push(way) }
  }

  kept
}

fn Way.is_as_good_as(self, other: Way) -> Bool {
  @rise.compare(other.rise) <= 0 and @price.compare(other.price) <= 0
}
