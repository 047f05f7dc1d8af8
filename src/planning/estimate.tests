import ../shorthand { integers, needs_of }
import ./stack { Level }

fn estimated(needs: [Need], prices: [Int], budget: Int = 99) -> Estimate? {
  require prices.all(price => price >= 0)

  estimate(needs, integers(prices), Integer.from_int(budget))
}

test "a method that meets several needs is paid for once" {
  (shared, floor, surcharge) = each((9, 5, 4), (4, 4, 0))
  found = estimated(needs_of([[0, 2], [1, 2]]), [2, 3, shared]) else panic("both can be met")
  expect found.floor.to_int() == floor and found.surcharges[2].to_int() == surcharge
}

// Each term has one level.
fn stack_of(terms: [(Int, Choice)], room: Int) -> Need {
  :stack(Stack {
    terms: terms.map(((rise, ruled_out_by)) => [
      Level { rise: Integer.from_int(rise), ruled_out_by },
    ]),
    room: Integer.from_int(room),
  })
}

test "a stack's estimate is exact if each method measures one term" {
  found = estimated([stack_of([(6, [0]), (5, [1]), (5, [2])], 6)], [5, 4, 4])
    else panic("any two would do")
  expect found.floor.to_int() == 8 and found.guess == Set.of([1, 2])
}

test "there's no estimate if a need can't be met" {
  expect estimated(needs_of([[0], []]), [1]) is none
  expect estimated([stack_of([(1, [0]), (2, [])], 1)], [1]) is none
}

test "there's no estimate if the floor would reach the budget" {
  needs = needs_of([[0]]) + [stack_of([(1, [1]), (1, [2])], 1)]
  expect estimated(needs, [1, 2, 3], budget: 3) is none
  expect estimated(needs, [1, 2, 3], budget: 4) is not none
}
