// What any picks among the methods would leave of the readings, and whether that reaches the goal.
import ../readings { Readings, Values }
import ./choice { Choice }
import ./goal { Goal }
import ./method { Method, are_left_by, follow }
import ./need { Need }

// There's a forecast for each method. `by_cost` has their positions, with the cheapest first.
pub type Outlook {
  pub readonly goal: Goal,
  pub readonly present: Readings,
  pub readonly forecasts: List<Readings>,
  by_cost: List<Int>,
}

// Whether all the values that the methods at these positions would leave meet the goal.
pub spec fn Outlook.is_reached_by(self, picks: [Int]) -> Bool {
  opaque
  every values: Values {
    if are_left_by(values, picks, @forecasts, @present) { @goal.holds(values) }
  }
}

pub spec fn Outlook.has_need(self, need: Need) -> Bool {
  opaque
  every picks: [Int] {
    if @is_reached_by(picks) { need.is_met_by(picks) }
  }
}

pub spec fn Outlook.is_about(self, goal: Goal, present: Readings, methods: [Method]) -> Bool {
  identical(@goal, goal)
    and identical(@present, present)
    and @forecasts.size == methods.size
    and every at, method in methods {
      every values: Values {
        @forecasts[at].allow(values) == method.allows(values, present)
      }
    }
}

pub fn Outlook.new(take goal: Goal, present: Readings, methods: [Method]) -> Outlook {
  claim result.is_about(old goal, present, methods)

  var by_cost = List.filled_by(methods.size, at => Int(at))
  by_cost.sort_with((a, b) => methods[a].cost.compare(methods[b].cost) < 0)
  Outlook { goal, present, forecasts: methods.map(method => method.forecast(present)), by_cost }
}

// Returns the position of each method.
pub fn Outlook.every_method(self) -> List<Int> {
  claim every at in 0..@forecasts.size { result.has(at) }

  List.filled_by(@forecasts.size, at => Int(at))
}

// Returns the readings that the methods at these positions would leave.
pub fn Outlook.after(self, picks: [Int]) -> Readings { follow(picks, @forecasts, @present) }

// Returns values that miss the goal and are hard to rule out, or none if the picks reach the goal.
pub fn Outlook.hard_miss(self, picks: [Int]) -> Values? {
  claim (result is none) == @is_reached_by(picks)
  claim if result is some(miss) { @present.allow(miss) and not @goal.holds(miss) }

  @hardened(try @goal.find_miss(@after(picks)))
}

// Moves a miss toward the centers while it's still a miss, so that only the dearer methods rule it
// out. That makes for fewer needs, and shorter ones.
fn Outlook.hardened(self, take miss: Values) -> Values {
  proved require not @goal.holds(miss)
  claim @present.allow(result) and not @goal.holds(result)

  for at in @by_cost {
    if @forecasts[at].has(miss) { continue }
    nearer = nearest_within(@forecasts[at], copy miss)
    if not @goal.is_met(nearer) { miss = nearer }
  }

  if not @present.has(miss) { panic("moving toward the centers stays within the readings") }
  miss
}

fn nearest_within(readings: Readings, take values: Values) -> Values {
  for quantity, interval in readings.intervals {
    values[quantity] = values[quantity].max(interval.low).min(interval.high)
  }

  values
}

// Returns the methods that would rule out these values.
pub fn Outlook.ruling_out(self, values: Values) -> Choice {
  claim every at, forecast in @forecasts { forecast.allow(values) or result.has(at) }

  @every_method().filter(at => not @forecasts[at].has(values))
}

pub proof fn more_methods_never_hurt(outlook: Outlook, fewer: [Int], more: [Int]) {
  spec has_them_all = every at in 0..outlook.forecasts.size {
    if fewer.has(at) { more.has(at) }
  }

  claim if has_them_all and outlook.is_reached_by(fewer) { outlook.is_reached_by(more) }
}
