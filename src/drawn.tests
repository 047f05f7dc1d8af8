// Draws cases like real ones, with decimals and fractions, and limits that name only some of the
// quantities, in any order. Such numbers never tie by chance, so ties are planted.
import random { Rng }
import ./grade { Grade }
import ./interval { Interval }
import ./limit { Limit, Relation }
import ./number { Number }
import ./readings { Readings, Values }
import ./scale { Scale }
import ./sum { Sum }

pub fn draw_number(edit rng: Rng) -> Number {
  Number(match rng.below(8) {
    0..=1 => "{rng.below(7) - 3}"
    2..=4 => "{rng.below(20_001) - 10_000}e-{rng.below(5)}"
    5..=6 => "{rng.below(201) - 100}/{rng.below(99) + 1}"
    else => "{rng.below(199) - 99}e{rng.below(41) - 20}"
  })
}

// Some of these readings are exact.
pub fn draw_readings(edit rng: Rng, quantities: Size) -> Readings {
  var readings = Readings()
  for n in 0..quantities {
    low = draw_number(edit rng)
    width = if rng.below(8) == 0 { Number("0") } else { draw_number(edit rng).abs() }
    readings.add("q{n}", Interval(low, low.add(width)))
  }

  readings
}

// Each value is at an end of its interval, at its center or somewhere between.
pub fn draw_values(edit rng: Rng, readings: Readings) -> Values {
  var values = Values()
  for quantity, interval in readings.intervals {
    share = Number(if rng.below(2) == 0 { "{rng.below(3)}/2" } else { "{rng.below(97)}/97" })
    values[quantity] = interval.low.add(interval.high.sub(interval.low).mul(share))
  }

  values
}

// Half of these limits have the tied values right on their bound.
pub fn draw_limit(edit rng: Rng, readings: Readings, tied: Values) -> Limit {
  var sum = Sum()
  for _ in 0..=rng.below(2 * readings.intervals.size) {
    sum.add("q{rng.below(readings.intervals.size)}", draw_number(edit rng))
  }

  on_bound = if rng.below(2) == 0 { tied } else { draw_values(edit rng, readings) }
  Limit(sum, Relation.all[rng.below(4)], sum.evaluate(on_bound))
}

pub fn draw_scale(edit rng: Rng, readings: Readings, tied: Values) -> Scale {
  Scale(List.filled_by(rng.below(4) + 1, at => Grade {
    name: "{at}",
    limits: List.filled_by(rng.below(4) + 1, _ => draw_limit(edit rng, readings, tied)),
  }))
}
