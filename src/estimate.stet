// Finds a price that no set of methods can beat, if it meets some needs.

part estimate_lemmas

import big { Integer }
import ./method { are_positions }
import ./need { Need, meets, meets_all }
import ./price { has_no_negatives, price_of }

// Methods that meet some needs come to at least `floor`, plus the surcharge of each. The guess
// meets them, and is often the cheapest way to.
pub data Estimate { floor: Integer, surcharges: List<Integer>, guess: List<Int> = [] }

pub spec fn Estimate.is_true_of(self, needs: [Need], prices: [Integer]) -> Bool {
  has_no_negatives(@surcharges) and every plan: [Int] {
    if meets_all(plan, needs) {
      @floor.value() + price_of(plan, @surcharges) <= price_of(plan, prices)
    }
  }
}

// Each need takes the same amount off the prices of all its methods, and a plan has to pay that at
// least once. So a method that meets many needs is shared among them, and isn't counted for each.
// Returns none if a need can't be met.
pub fn estimate(needs: [Need], prices: [Integer]) -> Estimate? {
  proved require has_no_negatives(prices)
  claim match result {
    some(found) => found.is_true_of(needs, prices)
    none => every plan: [Int] { not meets_all(plan, needs) }
  }

  var found = Estimate { floor: Integer.from_int(0), surcharges: prices }

  // A short need uses up fewer of the prices, and so leaves more for the others.
  var shortest_first = List.filled_by(needs.size, at => Int(at))
  shortest_first.sort_by_int(at => needs[at].size)
  for at in shortest_first {
    invariant found.is_true_of(needs, prices)

    if needs[at].is_empty() { return none }
    share = copy found.surcharges[cheapest_in(needs[at], found.surcharges)]
    take_share(edit found.surcharges, needs[at], share)
    found.floor = found.floor.add(share)
  }

  var guess = Set<Int>()
  for at in shortest_first {
    if not needs[at].any(each => guess.has(each)) {
      _ = guess.add(cheapest_in(needs[at], found.surcharges))
    }
  }

  found.guess = guess.keys()
  found
}

fn cheapest_in(need: Need, prices: [Integer]) -> Int {
  var lowest = need[0]
  for at in need {
    if prices[at].is_zero() { return at }
    if prices[at].compare(prices[lowest]) < 0 { lowest = at }
  }

  lowest
}

// Takes a share off the price of each of a need's methods.
fn take_share(edit prices: List<Integer>, need: Need, share: Integer) {
  require share.sign() >= 0
  proved require has_no_negatives(prices)
  claim has_no_negatives(prices)
  claim every plan: [Int] {
    price_of(plan, prices) + (if meets(plan, need) { share.value() } else { 0 })
      <= price_of(plan, old prices)
  } by {
    paying_a_share(plan, need, share.value(), old prices, prices)
  }

  if share.is_zero() { return }
  for at in need {
    prices[at] = prices[at].sub(share)
    if prices[at].negative { panic("a share is at most the least of its prices") }
  }
}
