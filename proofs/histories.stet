// The readings after any series of calls, by a caller who carries on past each failure.

part of proved

pub type Step = measure(Text, Interval) | discard(Text)

// Whether the value is in each reading of the quantity that no later step discards. The order of
// those readings plays no part.
pub spec fn is_shared(steps: [Step], quantity: Str, value: Fraction) -> Bool {
  last = steps.last() else return true
  so_far = is_shared(steps[..steps.size - 1], quantity, value)
  match last {
    :measure(each, reading) => so_far and (each != quantity or reading.contains(value))
    :discard(each) => so_far or each == quantity
  }
}

// Whether the readings leave this value open for the quantity.
pub spec fn leaves_open(readings: Readings, quantity: Str, value: Fraction) -> Bool {
  match readings.intervals.get(quantity) {
    some(interval) => interval.contains(value)
    none => not readings.inconsistencies.has(quantity)
  }
}

fn replay(steps: [Step]) -> Readings {
  claim every quantity: Text {
    every value: Fraction {
      leaves_open(result, quantity, value) == is_shared(steps, quantity, value)
    }
  }

  var readings = Readings()
  for done, step in steps {
    invariant every quantity: Text {
      every value: Fraction {
        leaves_open(readings, quantity, value) == is_shared(steps[..done], quantity, value)
      }
    }

    match step {
      :measure(quantity, reading) => readings.add(quantity, reading) catch _ {}
      :discard(quantity) => readings.discard(quantity)
    }
  }

  readings
}
