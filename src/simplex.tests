import random
import ./consequence { consequence_of }
import ./drawn { draw_limit, draw_number, draw_readings, draw_values }
import ./shorthand { SmallLimit, SmallReadings, limits_of, measured }

fn can_all_hold(limits: [Limit], readings: Readings) -> Bool {
  is_example(propose(limits, readings), limits, readings)
}

// Checks the evidence for the answer too.
fn is_example(proposal: Proposal, limits: [Limit], readings: Readings) -> Bool {
  match proposal {
    :example(values) => {
      expect_example(values, limits, readings)
      true
    }
    :conflict(multipliers) => {
      expect consequence_of(limits, multipliers).standing(readings) == :excluded
      false
    }
  }
}

fn expect_example(values: Values, limits: [Limit], readings: Readings) {
  for quantity, number in values { expect readings.intervals[quantity].has(number) }
  for limit in limits { expect limit.is_met(values) }
}

fn can_hold_in_square(limits: Str) -> Bool {
  can_all_hold(limits_of(limits), measured("x 0 1, y 0 1"))
}

expect can_hold_in_square("x > 0.3, x < 0.3000000000000000000000001")
expect not can_hold_in_square("x + y >= 1.5, x + -1 y >= 0.6")

test "limits that meet at one point hold there, unless one is strict" {
  expect can_hold_in_square("3 x >= 1, 7 y >= 1, 21 x + 21 y <= 10")
  expect not can_hold_in_square("3 x >= 1, 7 y >= 1, 21 x + 21 y < 10")
}

test "every answer comes with sound evidence" (limits: List<SmallLimit>, readings: SmallReadings) {
  // Keeping just the limits that fit makes the region ever smaller, and the search harder.
  var kept = List<Limit>()
  for limit in limits {
    kept.push(limit.build())
    if not can_all_hold(kept, readings.build()) { _ = kept.pop() }
  }
}

test "the evidence is sound for decimals and fractions, on up to ten quantities" (seed: u32) {
  var rng = random.new(seed), kept = List<Limit>()
  readings = draw_readings(edit rng, rng.below(10) + 1)
  tied = draw_values(edit rng, readings)
  for _ in 0..readings.intervals.size + 6 {
    kept.push(draw_limit(edit rng, readings, tied))
    if not can_all_hold(kept, readings) { _ = kept.pop() }
  }
}

// Draws limits that some values within the readings meet.
fn draw_possible_limits(edit rng: random.Rng, readings: Readings) -> List<Limit> {
  hidden = draw_values(edit rng, readings)
  List.filled_by(rng.below(readings.intervals.size + 6) + 1, _ => {
    limit = draw_limit(edit rng, readings, hidden)
    if limit.is_met(hidden) { limit } else { limit.negated() }
  })
}

test "a planted example is found, and so is a planted conflict" (seed: u32) {
  var rng = random.new(seed)
  readings = draw_readings(edit rng, rng.below(10) + 1)
  limits = draw_possible_limits(edit rng, readings)
  expect can_all_hold(limits, readings)

  implied = consequence_of(limits, limits.map(_ => draw_number(edit rng).abs()))
  expect can_all_hold(limits + [implied], readings)
  expect not can_all_hold(limits + [implied.negated()], readings)
}

// Scattered costs almost never stall, and with none, every step does.
fn propose_without_costs(limits: [Limit], readings: Readings) -> Proposal {
  var tableau = Tableau(limits)
  for edit variable in tableau.variables { variable.cost = Number("0") }
  multipliers = tableau.solve(limits, readings) else return :example(tableau.values())
  :conflict(multipliers)
}

test "a search that keeps stalling still ends with the right answer" (seed: u32) {
  var rng = random.new(seed)
  readings = draw_readings(edit rng, rng.below(10) + 1)
  limits = draw_possible_limits(edit rng, readings)
  expect is_example(propose_without_costs(limits, readings), limits, readings)

  implied = consequence_of(limits, limits.map(_ => draw_number(edit rng).abs()))
  conflicting = limits + [implied.negated()]
  expect not is_example(propose_without_costs(conflicting, readings), conflicting, readings)
}

test "the tightest limit on a sum is the one that counts" {
  sum = each("x", "2 x", "x + 0 y", "x + y")
  expect can_hold_in_square("{sum} <= 0.9, {sum} <= 0.5, {sum} >= 0.5, {sum} > 0.1")
  expect not can_hold_in_square("{sum} <= 0.5, {sum} < 0.5, {sum} <= 0.5, {sum} >= 0.5")
  expect not can_hold_in_square("{sum} >= 0.1, {sum} >= 0.6, y <= 1, {sum} <= 0.5")
}

test "limits can hold at their least factor, and not below it" (seed: u32) {
  var rng = random.new(seed)
  readings = draw_readings(edit rng, rng.below(10) + 1)
  limits = draw_possible_limits(edit rng, readings).filter(limit => not limit.relation.is_strict)
  least = least_factor(limits, readings)
  just_enough = readings.with_uncertainty_times(least.factor)
  expect can_all_hold(limits, just_enough)
  expect_example(least.example, limits, just_enough)

  just_below = readings.with_uncertainty_times(least.factor.mul(Number("0.999999999999")))
  expect can_all_hold(limits, just_below) == (least.factor.sign() == 0)
  if least.factor.sign() > 0 {
    expect consequence_of(limits, least.multipliers).standing(just_below) == :excluded
  }
}
