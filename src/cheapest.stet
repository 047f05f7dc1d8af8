// Finds the set of methods with the lowest price that reaches a goal, by branch and bound. Judging
// a set from its readings is slow, so that's left until it meets every need that's been found.

part cheapest_lemmas

import big { Integer }
import ./estimate { estimate }
import ./method { are_positions }
import ./need { Need, meets, meets_all }
import ./outlook { Outlook, a_plan_meets_every_need, more_methods_never_hurt }
import ./price { each_pick_is_paid_for, has_no_negatives, price_of, total_price }

// `best` has the positions of the cheapest methods so far that reach the goal.
type Progress { needs: List<Need>, best: List<Int>, best_price: Integer }

// Stands for the plans whose first method in a need is at this place. They add at least `floor` to
// the price.
type Branch { place: Int, floor: Integer }

spec fn Progress.is_true_of(self, outlook: Outlook, prices: [Integer]) -> Bool {
  outlook.is_reached_by(@best)
    and are_positions(@best, prices.size)
    and @best_price.value() == price_of(@best, prices)
    and every need in @needs { outlook.has_need(need) }
}

spec fn Branch.covers(self, more: [Int], need: [Int], prices: [Integer]) -> Bool {
  0 <= @place < need.size
    and more.has(need[@place])
    and not meets(more, need[..@place])
    and @floor.value() <= price_of(more, prices)
}

// Whether no way to complete the picks has a lower price than this.
spec fn is_unbeaten(
  price: Integer,
  picks: [Int],
  banned: [Bool],
  outlook: Outlook,
  prices: [Integer],
) -> Bool {
  opaque
  every more: [Int] {
    if completes(more, picks, banned, outlook) {
      price.value() <= price_of(picks, prices) + price_of(more, prices)
    }
  }
}

// Whether the picks would reach the goal with these further methods, of which none is banned.
spec fn completes(more: [Int], picks: [Int], banned: [Bool], outlook: Outlook) -> Bool {
  outlook.is_reached_by(picks + more) and avoids(more, banned)
}

spec fn avoids(picks: [Int], banned: [Bool]) -> Bool {
  every at in picks { 0 <= at < banned.size and not banned[at] }
}

// Returns the positions of the methods in order, or none if even all of them wouldn't do.
pub fn find_cheapest(outlook: Outlook, prices: [Integer]) -> List<Int>? {
  proved require has_no_negatives(prices) and prices.size == outlook.forecasts.size
  claim if result is some(picks) {
    are_positions(picks, prices.size) and outlook.is_reached_by(picks)
  }

  claim every other: [Int] {
    if are_positions(other, prices.size) and outlook.is_reached_by(other) {
      result is some(picks) and price_of(picks, prices) <= price_of(other, prices)
    }
  }

  all = outlook.every_method()

  // If any set of the methods would do, then so would all of them.
  prove every other: [Int] {
    if outlook.is_reached_by(other) { outlook.is_reached_by(all) }
  } by {
    more_methods_never_hurt(outlook, other, all)
  }

  if outlook.unmet_need(all) is not none { return none }

  var progress = Progress { needs: [], best: all, best_price: total_price(all, prices) }
  progress.explore([], List.filled(prices.size, false), outlook, prices)
  spec best = progress.best
  picks = progress.best.sorted()
  proof more_methods_never_hurt(outlook, best, picks)
  picks
}

// Tries the plans that have all of the picked methods, and none that's banned.
fn Progress.explore(edit self, picks: [Int], banned: [Bool], outlook: Outlook, prices: [Integer]) {
  proved require has_no_negatives(prices) and @is_true_of(outlook, prices)
  claim @is_true_of(outlook, prices) and @best_price.value() <= (old @best_price).value()
  claim is_unbeaten(@best_price, picks, banned, outlook, prices)

  spent = total_price(picks, prices)
  if @needs.all(need => is_met(need, picks)) {
    need = outlook.unmet_need(picks) else {
      if spent.compare(@best_price) < 0 { (@best, @best_price) = (picks, spent) }
      return
    }

    @needs.push(need)
  }

  open = open_needs(@needs, picks, banned)
  (need, branches) = branch_out(open, prices)
  prove every more: [Int] {
    if completes(more, picks, banned, outlook) { meets_all(more, open) }
  } by {
    a_plan_meets_every_need(picks + more, @needs, outlook)
  }

  for done, branch in branches {
    invariant every more: [Int] {
      every earlier in branches[..done] {
        if completes(more, picks, banned, outlook) and earlier.covers(more, need, prices) {
          @best_price.value() <= spent.value() + price_of(more, prices)
        }
      }
    }

    if spent.add(branch.floor).compare(@best_price) >= 0 { continue }

    (pick, narrower) = (need[branch.place], with_banned(copy banned, need[..branch.place]))

    // allow(may-not-terminate): each level picks one more of the methods.
    @explore(picks + [pick], narrower, outlook, prices)
    proof picking_one(@best_price, picks, pick, narrower, outlook, prices)
  }
}

fn is_met(need: Need, picks: [Int]) -> Bool {
  claim result == meets(picks, need)

  need.any(at => picks.has(at))
}

// Returns the needs that the picks don't meet, without their banned methods, and the shortest
// first.
fn open_needs(needs: [Need], picks: [Int], banned: [Bool]) -> List<Need> {
  claim every more: [Int] {
    if meets_all(picks + more, needs) and avoids(more, banned) { meets_all(more, result) }
  }

  var open = List<Need>()
  for need in needs {
    if not is_met(need, picks) { open.push(need.filter(at => not banned[at])) }
  }

  open.sort_by_int(need => need.size)
  open
}

// Returns the first need and the ways to meet it, with the likeliest first. Of two with one floor,
// that's the dearer method, since it has to be meeting more of the other needs.
fn branch_out(needs: [Need], prices: [Integer]) -> (Need, List<Branch>) {
  proved require has_no_negatives(prices)
  claim every more: [Int] {
    if meets_all(more, needs) {
      any branch in result.1 { branch.covers(more, result.0, prices) }
    }
  }

  need = needs[0]
  if need.is_empty() { return (need, []) }

  estimated = estimate(needs, prices)
  var branches = List.filled_by(need.size, place => Branch {
    place,
    floor: estimated.floor.add(estimated.surcharges[need[place]]),
  })

  prove every more: [Int] {
    if meets_all(more, needs) {
      any branch in branches { branch.covers(more, need, prices) }
    }
  } by {
    prove need.find_where(at => more.has(at)) is some(place)
      and branches[place].covers(more, need, prices)
  }

  branches.sort_with((a, b) => {
    (a.floor.compare(b.floor), prices[need[b.place]].compare(prices[need[a.place]])) < (0, 0)
  })

  (need, branches)
}

fn with_banned(take banned: List<Bool>, more: [Int]) -> List<Bool> {
  claim every picks: [Int] {
    if avoids(picks, old banned) and not meets(picks, more) { avoids(picks, result) }
  }

  for at in more { banned[at] = true }
  banned
}
