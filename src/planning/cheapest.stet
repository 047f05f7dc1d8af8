// The outer search, which finds the picks with the lowest price that reach a goal. Judging picks
// from their readings is slow, so it only judges the cheapest that meet every need found so far,
// and learns more needs if those fall short. The inner search, in cover.stet, finds those picks.
import big { Integer }
import ./choice { meets, nothing_taken, rest_of }
import ./cover { cheapest_cover, most_shared }
import ./method { are_positions }
import ./need { Need, meets_all, open_needs }
import ./need_finder { NeedFinder }
import ./outlook { Outlook, more_methods_never_hurt }
import ./price { has_no_negatives, price_of, taking_one_more, total_price }

// `best` has the positions of the cheapest methods so far that reach the goal.
type Progress {
  needs: List<Need> = [],
  finder: NeedFinder = NeedFinder(),
  best: List<Int>,
  best_price: Integer,
}

spec fn Progress.is_true_of(self, outlook: Outlook, prices: [Integer]) -> Bool {
  outlook.is_reached_by(@best)
    and are_positions(@best, prices.size)
    and @best_price.value() == price_of(@best, prices)
    and every need in @needs { outlook.has_need(need) }
}

// Whether no way to add to the taken methods, without a banned one, has a lower price than this.
spec fn is_unbeaten(
  price: Integer,
  taken: [Int],
  banned: [Int],
  outlook: Outlook,
  prices: [Integer],
) -> Bool {
  opaque
  every picks: [Int] {
    if outlook.is_reached_by(picks) and not meets(rest_of(picks, taken), banned) {
      price.value() <= price_of(taken, prices) + price_of(rest_of(picks, taken), prices)
    }
  }
}

// Returns the positions of the methods in order, or none if even all of them wouldn't do.
pub fn find_cheapest(outlook: Outlook, prices: [Integer]) -> List<Int>? {
  proved require has_no_negatives(prices) and prices.size == outlook.forecasts.size
  claim if result is some(picks) {
    are_positions(picks, prices.size) and outlook.is_reached_by(picks)
  }

  claim every other: [Int] {
    if are_positions(other, prices.size) and outlook.is_reached_by(other) {
      result is some(picks) and price_of(picks, prices) <= price_of(other, prices)
    }
  }

  all = outlook.every_method()

  // If any set of the methods would do, then so would all of them.
  prove every other: [Int] {
    if outlook.is_reached_by(other) { outlook.is_reached_by(all) }
  }

  if outlook.goal.find_miss(outlook.after(all)) is not none { return none }

  var progress = Progress { best: all, best_price: total_price(all, prices) }
  progress.explore([], [], outlook, prices)
  spec best = progress.best
  picks = progress.best.sorted()
  proof more_methods_never_hurt(outlook, best, picks)
  picks
}

// Tries the picks that have all of the taken methods, and none that's banned.
fn Progress.explore(edit self, taken: [Int], banned: [Int], outlook: Outlook, prices: [Integer]) {
  proved require has_no_negatives(prices) and @is_true_of(outlook, prices)
  claim @is_true_of(outlook, prices) and @best_price.value() <= (old @best_price).value()
  claim is_unbeaten(@best_price, taken, banned, outlook, prices)

  prove every picks: [Int] {
    if outlook.is_reached_by(picks) { meets_all(picks, @needs) }
  }

  budget = @best_price.sub(total_price(taken, prices))
  rest = cheapest_cover(open_needs(@needs, taken, banned), prices, budget) else return
  if @try_out(taken + rest, outlook, prices) { return }

  // Just asking for another cover would reach the same answer. But there may be thousands more
  // needs to find, and the inner search would start from scratch for each. Branching here leaves it
  // fewer methods to decide on each time.
  pick = most_shared(open_needs(@needs, taken, banned), prices)

  // allow(may-not-terminate): each level takes or bans one more of the methods.
  @explore(taken + [pick], banned, outlook, prices)
  spec with_it = @best_price
  @explore(taken, banned + [pick], outlook, prices)
  proof neither_branch_beats_it(with_it, @best_price, taken, banned, pick, outlook, prices)
}

proof fn neither_branch_beats_it(
  with_it: Integer,
  price: Integer,
  taken: [Int],
  banned: [Int],
  pick: Int,
  outlook: Outlook,
  prices: [Integer],
) {
  require has_no_negatives(prices) and price.value() <= with_it.value()
  require is_unbeaten(with_it, taken + [pick], banned, outlook, prices)
  require is_unbeaten(price, taken, banned + [pick], outlook, prices)
  claim is_unbeaten(price, taken, banned, outlook, prices)

  prove every picks: [Int] {
    if outlook.is_reached_by(picks) and not meets(rest_of(picks, taken), banned) {
      price.value() <= price_of(taken, prices) + price_of(rest_of(picks, taken), prices)
    }
  } by {
    taking_one_more(picks, taken, pick, prices)
  }
}

// Returns whether the picks reach the goal. If they don't, it adds methods until they do, and keeps
// the needs that it finds on the way.
fn Progress.try_out(edit self, picks: [Int], outlook: Outlook, prices: [Integer]) -> Bool {
  proved require has_no_negatives(prices) and @is_true_of(outlook, prices)
  claim @is_true_of(outlook, prices) and @best_price.value() <= (old @best_price).value()
  claim if result { @best_price.value() <= price_of(picks, prices) }

  var fuller = copy picks
  while @finder.unmet_need(fuller, outlook) is some(need) {
    fuller = topped_up(fuller, need, prices)
    @needs.push(need)
  }

  price = total_price(fuller, prices)
  if price.compare(@best_price) < 0 { (@best, @best_price) = (fuller, price) }
  fuller == picks
}

// Adds a need's methods to the picks, with the cheapest first, until they meet it.
fn topped_up(picks: [Int], need: Need, prices: [Integer]) -> List<Int> {
  var useful = List<Int>(), picked = Set.of(picks)
  need.for_each_use(at => useful.push(at))
  useful.sort_with((a, b) => prices[a].compare(prices[b]) < 0)
  useful.dedup()
  for at in useful {
    if need.is_met(picked) { break }
    _ = picked.add(at)
  }

  picked.keys()
}
