// Finds what a set of methods still lacks. Any values that miss the goal have to be ruled out, so
// every plan needs one of the methods that would do that.
import ./goal { Goal }
import ./method { Method, follow }
import ./number { Number }
import ./readings { Readings, Values }

// The positions of some methods, of which every plan has at least one.
pub type Need = List<Int>

// There's a forecast for each method. `by_cost` has their positions, with the cheapest first.
pub type Outlook { goal: Goal, present: Readings, forecasts: List<Readings>, by_cost: List<Int> }

pub fn Outlook.new(take goal: Goal, present: Readings, methods: [Method]) -> Outlook {
  var by_cost = List.filled_by(methods.size, at => Int(at))
  by_cost.sort_with((a, b) => methods[a].cost.compare(methods[b].cost) < 0)
  Outlook { goal, present, forecasts: methods.map(method => method.forecast(present)), by_cost }
}

// Returns the position of each method.
pub fn Outlook.every_method(self) -> List<Int> { List.filled_by(@forecasts.size, at => Int(at)) }

// Returns the readings that the methods at these positions would leave.
pub fn Outlook.after(self, picks: [Int]) -> Readings { follow(picks, @forecasts, @present) }

// Returns a need that has none of these methods, or none if they're enough to reach the goal.
pub fn Outlook.unmet_need(self, picks: [Int]) -> Need? {
  miss = try @goal.find_miss(@after(picks))
  @ruling_out(@hardened(miss))
}

// Moves a miss toward the centers while it's still a miss, so that only the dearer methods rule it
// out. That makes for fewer needs, and shorter ones.
fn Outlook.hardened(self, take miss: Values) -> Values {
  for at in @by_cost {
    if @forecasts[at].has(miss) { continue }
    nearer = nearest_within(@forecasts[at], copy miss)
    if not @goal.is_met(nearer) { miss = nearer }
  }

  if not @present.has(miss) { panic("moving toward the centers stays within the readings") }
  miss
}

fn nearest_within(readings: Readings, take values: Values) -> Values {
  for quantity, interval in readings.intervals {
    values[quantity] = values[quantity].max(interval.low).min(interval.high)
  }

  values
}

// Returns the methods that would rule out these values, by quantity and with the finest first. The
// search bans those ahead of the one that it picks, so it never picks twice for one quantity.
fn Outlook.ruling_out(self, values: Values) -> Need {
  var found = List<(Text, Number, Int)>()
  for at, forecast in @forecasts {
    for quantity, interval in forecast.intervals {
      if not interval.has(values[quantity]) { found.push((quantity, interval.high, at)) }
    }
  }

  found.sort_with((a, b) => if a.0 == b.0 { a.1.compare(b.1) < 0 } else { a.0 < b.0 })
  Set.of(found.map(each => each.2)).keys()
}
