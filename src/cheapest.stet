// Finds the set of methods with the lowest price that reaches a goal, by branch and bound. Judging
// a set from its readings is slow, so that's left until it meets every need that's been found.
import big { Integer }
import ./need { Need, Outlook }
import ./price { estimate, total_price }

// `best` has the positions of the cheapest methods so far that reach the goal.
type Progress { needs: List<Need>, best: List<Int>, best_price: Integer }

// Stands for the plans whose first method in a need is at this place. They add at least `floor` to
// the price.
type Branch { place: Int, floor: Integer }

// Returns the positions of the methods in order, or none if even all of them wouldn't do.
pub fn find_cheapest(outlook: Outlook, prices: [Integer]) -> List<Int>? {
  all = outlook.every_method()
  if outlook.unmet_need(all) is not none { return none }

  var progress = Progress { needs: [], best: all, best_price: total_price(all, prices) }
  progress.explore([], List.filled(prices.size, false), outlook, prices)
  progress.best.sorted()
}

// Tries the plans that have all of the picked methods, and none that's banned.
fn Progress.explore(edit self, picks: [Int], banned: [Bool], outlook: Outlook, prices: [Integer]) {
  spent = total_price(picks, prices)
  if @needs.all(need => is_met(need, picks)) {
    need = outlook.unmet_need(picks) else {
      if spent.compare(@best_price) < 0 { (@best, @best_price) = (picks, spent) }
      return
    }

    @needs.push(need)
  }

  (need, branches) = branch_out(open_needs(@needs, picks, banned), prices)
  for branch in branches {
    if spent.add(branch.floor).compare(@best_price) >= 0 { continue }

    // allow(may-not-terminate): each level picks one more of the methods.
    @explore(
      picks + [need[branch.place]],
      with_banned(copy banned, need[..branch.place]),
      outlook,
      prices,
    )
  }
}

fn is_met(need: Need, picks: [Int]) -> Bool { need.any(at => picks.has(at)) }

// Returns the needs that the picks don't meet, without their banned methods, and the shortest
// first.
fn open_needs(needs: [Need], picks: [Int], banned: [Bool]) -> List<Need> {
  var open = List<Need>()
  for need in needs {
    if not is_met(need, picks) { open.push(need.filter(at => not banned[at])) }
  }

  open.sort_by_int(need => need.size)
  open
}

// Returns the first need and the ways to meet it, with the likeliest first. Of two with one floor,
// that's the dearer method, since it has to be meeting more of the other needs.
fn branch_out(needs: [Need], prices: [Integer]) -> (Need, List<Branch>) {
  need = needs[0]
  if need.is_empty() { return (need, []) }

  estimated = estimate(needs, prices)
  var branches = List.filled_by(need.size, place => Branch {
    place,
    floor: estimated.floor.add(estimated.surcharges[need[place]]),
  })

  branches.sort_with((a, b) => {
    (a.floor.compare(b.floor), prices[need[b.place]].compare(prices[need[a.place]])) < (0, 0)
  })

  (need, branches)
}

fn with_banned(take banned: List<Bool>, more: [Int]) -> List<Bool> {
  for at in more { banned[at] = true }
  banned
}
