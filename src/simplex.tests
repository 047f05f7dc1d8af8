import ./consequence { consequence_of }
import ./shorthand { SmallLimit, SmallReadings, limits_of, measured }

// Checks the evidence for the answer too.
fn can_all_hold(limits: [Limit], readings: Readings) -> Bool {
  match propose(limits, readings) {
    :example(values) => {
      for quantity, number in values { expect readings.intervals[quantity].has(number) }
      for limit in limits { expect limit.is_met(values) }
      true
    }
    :conflict(multipliers) => {
      expect consequence_of(limits, multipliers).standing(readings) == :excluded
      false
    }
  }
}

fn can_hold_in_square(limits: Str) -> Bool {
  can_all_hold(limits_of(limits), measured("x 0 1, y 0 1"))
}

expect can_hold_in_square("x > 0.3, x < 0.3000000000000000000000001")
expect not can_hold_in_square("x + y >= 1.5, x + -1 y >= 0.6")

test "limits that meet at one point hold there, unless one is strict" {
  expect can_hold_in_square("3 x >= 1, 7 y >= 1, 21 x + 21 y <= 10")
  expect not can_hold_in_square("3 x >= 1, 7 y >= 1, 21 x + 21 y < 10")
}

test "every answer comes with sound evidence" (limits: List<SmallLimit>, readings: SmallReadings) {
  // Keeping just the limits that fit makes the region ever smaller, and the search harder.
  var kept = List<Limit>()
  for limit in limits {
    kept.push(limit.build())
    if not can_all_hold(kept, readings.build()) { _ = kept.pop() }
  }
}
