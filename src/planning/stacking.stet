// Turns a limit on a sum into a stack that every plan has to meet.
//
// Start at the centers, and raise each term in turn as far as a plan lets it go. If the sum crosses
// its bound, it first lands within one stride of it. So if all such values miss the goal, no plan
// can let it cross.

part stacking_lemmas

import big { Integer }
import ../consequence { consequence_of }
import ../fraction {
  Fraction, adding_keeps_order, adding_ratios, canceling, comparing_ratios, distributing,
  negating_a_product, over_one_bottom, quotient,
}
import ../interval { Interval }
import ../limit { Limit }
import ../number { Number, common_denominator }
import ../readings { Readings, Values }
import ../search { all_met }
import ../sum { Sum, total, value_of }
import ./choice { Choice, meets }
import ./method { are_left_by }
import ./outlook { Outlook }
import ./stack { Level, Stack, Term, merged, rise_left, total_rise }

const hair = Number("1e-9")

// A level, before its rise is made a whole number. `end` is the quantity's value there.
type Step { end: Number, rise: Number, ruled_out_by: Choice }

spec fn Step.is_true_of(
  self,
  quantity: Str,
  weight: Number,
  slope: Readings,
  outlook: Outlook,
) -> Bool {
  @rise.value() == weight.value().times(@end.value().minus(outlook.present.midpoint(quantity)))
    and is_open_unless(@ruled_out_by, quantity, @end, slope, outlook)
}

// Nothing but these methods would rule out this value of the quantity.
spec fn is_open_unless(
  methods: [Int],
  quantity: Str,
  value: Number,
  slope: Readings,
  outlook: Outlook,
) -> Bool {
  opaque
  permits(slope, quantity, value)
    and permits(outlook.present, quantity, value)
    and every at, forecast in outlook.forecasts {
      methods.has(at) or permits(forecast, quantity, value)
    }
}

spec fn permits(readings: Readings, quantity: Str, value: Number) -> Bool {
  if readings.intervals.get(quantity) is some(interval) { interval.contains(value.value()) }
}

// Returns none if a plan might reach the goal without making this limit certain. To rule out a
// grade, it only has to be certain within that grade's tolerances, so pass its limits as `within`.
pub fn stack_for(given: Limit, within: [Limit], outlook: Outlook) -> Stack? {
  require given.has_readings(outlook.present)
  claim if result is some(stack) { outlook.has_need(:stack(stack)) }

  // This is the same limit, written as an upper one.
  limit = consequence_of([given], [Number.from_int(1)])
  centers = outlook.present.centers()
  if not all_met([limit], centers) { return none }

  slope = rising_from_centers(limit.sum, within, outlook.present)
  check_centers(centers, slope, outlook)
  entries = limit.sum.weights.entry_list()
  steps = entries.map(entry => steps_for(entry.key, entry.value, slope, outlook))
  rises = all_rises(steps)
  stride = largest(rises)
  within_a_stride = Limit(limit.sum, :at_most, limit.bound.add(stride))
  if outlook.goal.can_be_met([limit.negated(), within_a_stride], slope) { return none }

  margin = limit.margin(limit.sum.evaluate(centers) catch _ { panic("each quantity has a center") })
  unit = common_denominator(rises + [margin])
  (terms, units) = (steps.map(term => levels_from(term, unit)), margin.numerator_over(unit))
  stack = Stack {
    terms: merged(terms),
    room: units.sub_int(if limit.relation.is_strict { 1 } else { 0 }),
  }

  spec climb = Climb {
    outlook,
    limit,
    centers,
    slope,
    stride: stride.value(),
    unit: unit.value(),
    terms,
  }

  proof steps_make_a_climb(climb, steps)
  proof every_plan_has_room(climb, stack, units.value())
  stack
}

fn check_centers(centers: Values, slope: Readings, outlook: Outlook) {
  claim slope.allow(centers) and outlook.present.allow(centers)
  claim every forecast in outlook.forecasts { forecast.allow(centers) }

  are_allowed = slope.has(centers)
    and outlook.present.has(centers)
    and outlook.forecasts.all(each => each.has(centers))
  if not are_allowed { panic("nothing rules out the centers") }
}

// Returns the part of each reading that's between its center and the end that raises the sum.
fn rising_from_centers(sum: Sum, within: [Limit], present: Readings) -> Readings {
  var slope = Readings()
  for quantity, interval in present.intervals {
    center = interval.center()
    var end = copy center
    if sum.weights.get(quantity) is some(weight) and weight.sign() != 0 {
      end = raising_end(interval, weight)
      for limit in within { end = held_within(limit, quantity, center, end) }
    }

    slope.add(quantity, Interval(center.min(end), center.max(end))) catch _ {
      panic("each quantity gets one interval, whose ends are in order")
    }
  }

  slope
}

// Moves an end back, if this is a limit on its quantity alone that it breaks and the center meets.
fn held_within(limit: Limit, quantity: Str, center: Number, take end: Number) -> Number {
  weight = limit.sum.weights.get(quantity) else return end
  is_crossed = limit.accepts(weight.mul(center)) and not limit.accepts(weight.mul(end))
  if limit.sum.weights.size > 1 or not is_crossed { return end }

  bound = limit.bound.div(weight) else panic("a limit that's crossed has a weight")

  // Stopping short only makes the stack ask a little less, and choices make up for that.
  if limit.relation.is_strict { bound.add(center.sub(bound).mul(hair)) } else { bound }
}

fn raising_end(interval: Interval, weight: Number) -> Number {
  if weight.sign() > 0 { interval.high } else { interval.low }
}

// Returns a step for the quantity as it is, and for each finer uncertainty that a method gives it.
fn steps_for(quantity: Str, weight: Number, slope: Readings, outlook: Outlook) -> List<Step> {
  claim outlook.present.intervals.has(quantity)
  claim every step in result { step.is_true_of(quantity, weight, slope, outlook) }

  (reach, present) = (slope.intervals[quantity], outlook.present.intervals[quantity])
  narrowed =
    outlook.forecasts.filter_map(each => reach.intersection(try each.intervals.get(quantity)))
  var ends = ([reach] + narrowed).map(interval => raising_end(interval, weight))
  ends.sort_with((a, b) => a.compare(b) * weight.sign() > 0)
  ends.dedup()
  if not ends.all(end => reach.has(end) and present.has(end)) {
    panic("the slope is within the readings")
  }

  ends.map(end => Step {
    end,
    rise: weight.mul(end.sub(present.center())),
    ruled_out_by: ruling_out(quantity, end, outlook),
  })
}

fn ruling_out(quantity: Str, value: Number, outlook: Outlook) -> Choice {
  claim every at, forecast in outlook.forecasts {
    result.has(at) or permits(forecast, quantity, value)
  }

  outlook.every_method().filter(at => {
    outlook.forecasts[at].intervals.get(quantity) is some(interval) and not interval.has(value)
  })
}

fn all_rises(terms: [List<Step>]) -> List<Number> {
  claim every term in terms {
    every step in term { result.has(step.rise) }
  }

  var rises = List<Number>()
  for term in terms {
    for step in term { rises.push(step.rise) }
  }

  rises
}

fn largest(rises: [Number]) -> Number {
  claim every rise in rises { rise.value().at_most(result.value()) }

  var most = Number.from_int(0)
  for rise in rises { most = most.max(rise) }
  most
}

spec fn are_levels_from(term: [Level], steps: [Step], unit: Int) -> Bool {
  unit > 0 and term.size == steps.size and every at, level in term {
    level.ruled_out_by == steps[at].ruled_out_by
      and quotient(level.rise.value(), unit) == steps[at].rise.value()
  }
}

fn levels_from(steps: [Step], unit: Integer) -> Term {
  proved require unit.value() > 0
  claim are_levels_from(result, steps, unit.value())

  steps.map(step => Level { rise: step.rise.numerator_over(unit), ruled_out_by: step.ruled_out_by })
}
