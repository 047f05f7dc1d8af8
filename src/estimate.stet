// Finds a price that no set of methods can beat, if it meets some needs.

part estimate_lemmas

import big { Integer }
import ./method { are_positions }
import ./need { Need, meets, meets_all }
import ./price { has_no_negatives, price_of }

// Methods that meet some needs come to at least `floor`, plus the surcharge of each.
pub data Estimate { floor: Integer, surcharges: List<Integer> }

// Each need takes the same amount off the prices of all its methods, and a plan has to pay that at
// least once. So a method that meets many needs is shared among them, and isn't counted for each.
pub fn estimate(needs: [Need], prices: [Integer]) -> Estimate {
  proved require has_no_negatives(prices)
  claim has_no_negatives(result.surcharges)
  claim every picks: [Int] {
    if meets_all(picks, needs) {
      result.floor.value() + price_of(picks, result.surcharges) <= price_of(picks, prices)
    }
  }

  var floor = Integer.from_int(0), surcharges = copy prices
  for need in needs {
    // A share only moves to the floor, from the surcharge of a method that the plan has.
    invariant every picks: [Int] {
      if meets_all(picks, needs) {
        floor.value() + price_of(picks, surcharges) <= price_of(picks, prices)
      }
    }

    if need.any(at => surcharges[at].is_zero()) { continue }
    floor = floor.add(take_share(edit surcharges, need))
  }

  Estimate { floor, surcharges }
}

// Takes the least of a need's prices off each of them, and returns it.
fn take_share(edit prices: List<Integer>, need: Need) -> Integer {
  proved require has_no_negatives(prices)
  claim has_no_negatives(prices)
  claim every picks: [Int] {
    if meets(picks, need) {
      result.value() + price_of(picks, prices) <= price_of(picks, old prices)
    }
  } by {
    paying_a_share(picks, need, result.value(), old prices, prices)
  }

  before = need.map(at => prices[at])
  share = least(before)

  for done, at in need {
    invariant every each, price in old prices {
      prices[each].value() == price.value() - if need[..done].has(each) { share.value() } else { 0 }
    }

    prices[at] = before[done].sub(share)
  }

  share
}

fn least(prices: [Integer]) -> Integer {
  claim prices.has(result) and every price in prices { result.value() <= price.value() }

  var lowest = copy prices[0]
  for price in prices {
    if price.compare(lowest) < 0 { lowest = price }
  }

  lowest
}
