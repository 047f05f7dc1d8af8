// Finds the set of methods with the lowest price that reaches a goal. Judging a set from its
// readings is slow, so that's only done for the cheapest set that meets every need found so far.
import big { Integer }
import ./choice { meets, nothing_picked, rest_of }
import ./cover { cheapest_cover, most_shared }
import ./method { are_positions }
import ./need { Need, meets_all, open_needs }
import ./need_finder { NeedFinder }
import ./outlook { Outlook, more_methods_never_hurt }
import ./price { has_no_negatives, picking_one_more, price_of, total_price }

// `best` has the positions of the cheapest methods so far that reach the goal.
type Progress {
  needs: List<Need> = [],
  finder: NeedFinder = NeedFinder(),
  best: List<Int>,
  best_price: Integer,
}

spec fn Progress.is_true_of(self, outlook: Outlook, prices: [Integer]) -> Bool {
  outlook.is_reached_by(@best)
    and are_positions(@best, prices.size)
    and @best_price.value() == price_of(@best, prices)
    and every need in @needs { outlook.has_need(need) }
}

// Whether no way to complete the picks has a lower price than this.
spec fn is_unbeaten(
  price: Integer,
  picks: [Int],
  banned: [Int],
  outlook: Outlook,
  prices: [Integer],
) -> Bool {
  opaque
  every plan: [Int] {
    if outlook.is_reached_by(plan) and not meets(rest_of(plan, picks), banned) {
      price.value() <= price_of(picks, prices) + price_of(rest_of(plan, picks), prices)
    }
  }
}

// Returns the positions of the methods in order, or none if even all of them wouldn't do.
pub fn find_cheapest(outlook: Outlook, prices: [Integer]) -> List<Int>? {
  proved require has_no_negatives(prices) and prices.size == outlook.forecasts.size
  claim if result is some(picks) {
    are_positions(picks, prices.size) and outlook.is_reached_by(picks)
  }

  claim every other: [Int] {
    if are_positions(other, prices.size) and outlook.is_reached_by(other) {
      result is some(picks) and price_of(picks, prices) <= price_of(other, prices)
    }
  }

  all = outlook.every_method()

  // If any set of the methods would do, then so would all of them.
  prove every other: [Int] {
    if outlook.is_reached_by(other) { outlook.is_reached_by(all) }
  }

  if outlook.goal.find_miss(outlook.after(all)) is not none { return none }

  var progress = Progress { best: all, best_price: total_price(all, prices) }
  progress.explore([], [], outlook, prices)
  spec best = progress.best
  picks = progress.best.sorted()
  proof more_methods_never_hurt(outlook, best, picks)
  picks
}

// Tries the plans that have all of the picked methods, and none that's banned.
fn Progress.explore(edit self, picks: [Int], banned: [Int], outlook: Outlook, prices: [Integer]) {
  proved require has_no_negatives(prices) and @is_true_of(outlook, prices)
  claim @is_true_of(outlook, prices) and @best_price.value() <= (old @best_price).value()
  claim is_unbeaten(@best_price, picks, banned, outlook, prices)

  prove every plan: [Int] {
    if outlook.is_reached_by(plan) { meets_all(plan, @needs) }
  }

  budget = @best_price.sub(total_price(picks, prices))
  rest = cheapest_cover(open_needs(@needs, picks, banned), prices, budget) else return
  if @try_out(picks + rest, outlook, prices) { return }

  // There may be thousands more needs to find, so each new search gets only part of the plans.
  pick = most_shared(open_needs(@needs, picks, banned), prices)

  // allow(may-not-terminate): each level picks or bans one more of the methods.
  @explore(picks + [pick], banned, outlook, prices)
  spec with_it = @best_price
  @explore(picks, banned + [pick], outlook, prices)
  proof a_plan_has_it_or_not(with_it, @best_price, picks, banned, pick, outlook, prices)
}

proof fn a_plan_has_it_or_not(
  with_it: Integer,
  price: Integer,
  picks: [Int],
  banned: [Int],
  pick: Int,
  outlook: Outlook,
  prices: [Integer],
) {
  require has_no_negatives(prices) and price.value() <= with_it.value()
  require is_unbeaten(with_it, picks + [pick], banned, outlook, prices)
  require is_unbeaten(price, picks, banned + [pick], outlook, prices)
  claim is_unbeaten(price, picks, banned, outlook, prices)

  prove every plan: [Int] {
    if outlook.is_reached_by(plan) and not meets(rest_of(plan, picks), banned) {
      price.value() <= price_of(picks, prices) + price_of(rest_of(plan, picks), prices)
    }
  } by {
    picking_one_more(plan, picks, pick, prices)
  }
}

// Returns whether the picks reach the goal. If they don't, it adds methods until they do, and keeps
// the needs that it finds on the way.
fn Progress.try_out(edit self, picks: [Int], outlook: Outlook, prices: [Integer]) -> Bool {
  proved require has_no_negatives(prices) and @is_true_of(outlook, prices)
  claim @is_true_of(outlook, prices) and @best_price.value() <= (old @best_price).value()
  claim if result { @best_price.value() <= price_of(picks, prices) }

  var plan = copy picks
  while @finder.unmet_need(plan, outlook) is some(need) {
    plan = topped_up(plan, need, prices)
    @needs.push(need)
  }

  price = total_price(plan, prices)
  if price.compare(@best_price) < 0 { (@best, @best_price) = (plan, price) }
  plan == picks
}

// Adds a need's methods to the picks, with the cheapest first, until they meet it.
fn topped_up(picks: [Int], need: Need, prices: [Integer]) -> List<Int> {
  var useful = List<Int>(), picked = Set.of(picks)
  need.for_each_use(at => useful.push(at))
  useful.sort_with((a, b) => prices[a].compare(prices[b]) < 0)
  useful.dedup()
  for at in useful {
    if need.is_met(picked) { break }
    _ = picked.add(at)
  }

  picked.keys()
}
