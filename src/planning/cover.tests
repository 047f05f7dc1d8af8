import random
import ../shorthand { integers, needs_of }

test "a cover has to be under the budget" {
  needs = needs_of([[0, 1], [0, 2], [1, 2]])
  prices = integers([3, 4, 5])
  expect cheapest_cover(needs, prices, Integer.from_int(8))?.sorted() == [0, 1]
  expect cheapest_cover(needs, prices, Integer.from_int(7)) is none
}

test "a cover meets its needs, and costs the least of all sets that do" (seed: u32) {
  var rng = random.new(seed)
  costs = List.filled_by(9, _ => rng.below(4) + 3)
  choices = List.filled_by(rng.below(14), _ => List.filled_by(rng.below(2) + 2, _ => rng.below(9)))
  sets = List.filled_by(
    512,
    bits => List.filled_by(9, at => Int(at)).filter(at => ((bits >> at) & 1) == 1),
  )
  covers = sets.filter(set => choices.all(choice => choice.any(at => set.has(at))))

  needs = needs_of(choices.map(choice => Set.of(choice).keys()))
  found =
    cheapest_cover(needs, integers(costs), Integer.from_int(99)) else panic("all nine would do")
  expect covers.has(found.sorted())
  expect covers.all(cover => cover.sum(at => costs[at]) >= found.sum(at => costs[at]))
}
