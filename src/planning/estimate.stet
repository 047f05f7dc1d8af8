// Finds a price that no set of methods can beat, if it meets some needs.

part estimate_stacks, estimate_lemmas

import big { Integer }
import ./choice { Choice, is_met, meets }
import ./method { are_positions }
import ./need { Need, count_uses, meets_all }
import ./price { each_pick_is_paid_for, has_no_negatives, price_of }
import ./stack {
  Stack, Term, highest_rise, highest_total, methods_for, rise_left, taking_the_next_term,
  total_rise,
}

// Methods that meet some needs come to at least `floor`, plus the surcharge of each. The guess
// meets them, and is often the cheapest way to.
pub data Estimate { floor: Integer, surcharges: List<Integer>, guess: Set<Int> = Set() }

pub spec fn Estimate.is_true_of(self, needs: [Need], prices: [Integer], budget: Int) -> Bool {
  has_no_negatives(@surcharges) and every picks: [Int] {
    if meets_all(picks, needs) and price_of(picks, prices) < budget {
      @floor.value() + price_of(picks, @surcharges) <= price_of(picks, prices)
    }
  }
}

// Each need takes the same amount off the prices of all its methods, and a plan has to pay that at
// least once. So a method that meets many needs is shared among them, and isn't counted for each.
// Returns none if it finds that the needs can't be met for less than the budget.
pub fn estimate(needs: [Need], prices: [Integer], budget: Integer) -> Estimate? {
  proved require has_no_negatives(prices)
  claim match result {
    some(found) => found.is_true_of(needs, prices, budget.value())
    none => every picks: [Int] {
      not meets_all(picks, needs) or budget.value() <= price_of(picks, prices)
    }
  }

  var found = Estimate { floor: Integer.from_int(0), surcharges: prices }
  order = sharing_order(needs, prices, budget)
  for at in order {
    invariant found.is_true_of(needs, prices, budget.value())

    share = try found.take_share_for(needs[at], budget)
    if share.is_zero() { continue }
    found.floor = found.floor.add(share)
    if found.floor.compare(budget) >= 0 { return none }
  }

  // This waits for the stacks' methods, which may meet some of the choices too.
  for at in order {
    if needs[at] is :one_of(choice) and not is_met(choice, found.guess) {
      _ = found.guess.add(cheapest_in(choice, found.surcharges))
    }
  }

  found
}

// The choices whose methods have the fewest uses go first, since they leave the most for the
// others. A stack uses up its methods' prices, so the stacks come last, with the dearest first.
fn sharing_order(needs: [Need], prices: [Integer], budget: Integer) -> List<Int> {
  proved require has_no_negatives(prices)

  var choices = List<(Int, Int)>(), stacks = List<(Int, Integer)>()
  uses = count_uses(needs, prices.size)
  has_several = needs.count(need => need is :stack(_)) > 1
  for at, need in needs {
    match need {
      :one_of(choice) => choices.push((at, choice.sum(each => uses[each])))
      :stack(stack) => stacks.push(
        (at, if has_several { price_alone(stack, prices, budget) } else { Integer.from_int(0) })
      )
    }
  }

  choices.sort_by_int(each => each.1)
  stacks.sort_with((a, b) => a.1.compare(b.1) > 0)
  choices.map(each => each.0) + stacks.map(each => each.0)
}

fn price_alone(stack: Stack, take prices: List<Integer>, budget: Integer) -> Integer {
  proved require has_no_negatives(prices)

  cheapest_way(stack, edit prices, budget)?.price else budget
}

// Takes a need's share off the surcharges, and returns it, or none if the need can't be met.
fn Estimate.take_share_for(edit self, need: Need, budget: Integer) -> Integer? {
  proved require has_no_negatives(@surcharges)
  claim has_no_negatives(@surcharges) and @floor == old @floor
  claim every picks: [Int] {
    if need.is_met_by(picks)
        and @floor.value() + price_of(picks, old @surcharges) < budget.value() {
      result is some(share)
        and share.value() + price_of(picks, @surcharges) <= price_of(picks, old @surcharges)
    }
  }

  match need {
    :one_of(choice) => {
      if choice.is_empty() { return none }
      share = copy @surcharges[cheapest_in(choice, @surcharges)]
      take_share(edit @surcharges, choice, share)
      share
    }
    :stack(stack) => {
      if stack.is_met(@guess) { return Integer.from_int(0) }
      way = try cheapest_way(stack, edit @surcharges, budget.sub(@floor))
      @guess.extend(way.picks)
      way.price
    }
  }
}

fn cheapest_in(choice: Choice, prices: [Integer]) -> Int {
  var lowest = choice[0]
  for at in choice {
    if prices[at].is_zero() { return at }
    if prices[at].compare(prices[lowest]) < 0 { lowest = at }
  }

  lowest
}

// Takes a share off the price of each of a choice's methods.
fn take_share(edit prices: List<Integer>, choice: Choice, share: Integer) {
  require share.sign() >= 0
  proved require has_no_negatives(prices)
  claim has_no_negatives(prices)
  claim every picks: [Int] {
    price_of(picks, prices) + (if meets(picks, choice) { share.value() } else { 0 })
      <= price_of(picks, old prices)
  } by {
    paying_a_share(picks, choice, share.value(), old prices, prices)
  }

  if share.is_zero() { return }
  for at in choice {
    prices[at] = prices[at].sub(share)
    if prices[at].negative { panic("a share is at most the least of its prices") }
  }
}
