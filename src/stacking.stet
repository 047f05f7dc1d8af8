// Turns a limit on a sum into a stack that every plan has to meet.
//
// Start at the centers, and raise each term in turn as far as a plan lets it go. If the sum crosses
// its bound, it first lands within one stride of it. So if all such values miss the goal, no plan
// can let it cross.
import big { Integer }
import ./choice { Choice }
import ./consequence { consequence_of }
import ./interval { Interval }
import ./limit { Limit }
import ./number { Number, common_denominator }
import ./outlook { Outlook }
import ./readings { Readings }
import ./search { all_met }
import ./stack { Level, Stack, Term, merged }
import ./sum { Sum }

const hair = Number("1e-9")

// A level, before its rise is made a whole number.
type Step { rise: Number, ruled_out_by: Choice }

// Returns none if a plan might reach the goal without making this limit certain. To rule out a
// grade, it only has to be certain within that grade's tolerances, so pass its limits as `within`.
pub fn stack_for(given: Limit, within: [Limit], outlook: Outlook) -> Stack? {
  claim if result is some(stack) { outlook.has_need(:stack(stack)) }

  // This is the same limit, written as an upper one.
  limit = consequence_of([given], [Number.from_int(1)])
  centers = outlook.present.centers()
  if not all_met([limit], centers) { return none }

  slope = rising_from_centers(limit.sum, within, outlook.present)
  steps =
    limit.sum.weights.entry_list().map(term => steps_for(term.key, term.value, slope, outlook))
  rises = steps.flat_map(term => term.map(step => step.rise))
  within_a_stride = Limit(limit.sum, :at_most, limit.bound.add(largest(rises)))
  if outlook.goal.can_be_met([limit.negated(), within_a_stride], slope) { return none }

  margin = limit.margin(limit.sum.evaluate(centers) catch _ { panic("each quantity has a center") })
  unit = common_denominator(rises + [margin])
  Stack {
    terms: merged(steps.map(term => levels_from(term, unit))),
    room: margin.numerator_over(unit).sub_int(if limit.relation.is_strict { 1 } else { 0 }),
  }
}

// Returns the part of each reading that's between its center and the end that raises the sum.
fn rising_from_centers(sum: Sum, within: [Limit], present: Readings) -> Readings {
  var slope = Readings()
  for quantity, interval in present.intervals {
    center = interval.center()
    var end = copy center
    if sum.weights.get(quantity) is some(weight) and weight.sign() != 0 {
      end = raising_end(interval, weight)
      for limit in within { end = held_within(limit, quantity, center, end) }
    }

    slope.add(quantity, Interval(center.min(end), center.max(end))) catch _ {
      panic("each quantity gets one interval, whose ends are in order")
    }
  }

  slope
}

// Moves an end back, if this is a limit on its quantity alone that it breaks and the center meets.
fn held_within(limit: Limit, quantity: Str, center: Number, take end: Number) -> Number {
  weight = limit.sum.weights.get(quantity) else return end
  is_crossed = limit.accepts(weight.mul(center)) and not limit.accepts(weight.mul(end))
  if limit.sum.weights.size > 1 or not is_crossed { return end }

  bound = limit.bound.div(weight) else panic("a limit that's crossed has a weight")

  // Stopping short only makes the stack ask a little less, and choices make up for that.
  if limit.relation.is_strict { bound.add(center.sub(bound).mul(hair)) } else { bound }
}

fn raising_end(interval: Interval, weight: Number) -> Number {
  if weight.sign() > 0 { interval.high } else { interval.low }
}

// Returns a step for the quantity as it is, and for each finer uncertainty that a method gives it.
fn steps_for(quantity: Str, weight: Number, slope: Readings, outlook: Outlook) -> List<Step> {
  (reach, center) = (slope.intervals[quantity], outlook.present.intervals[quantity].center())
  narrowed =
    outlook.forecasts.filter_map(each => reach.intersection(try each.intervals.get(quantity)))
  var ends = ([reach] + narrowed).map(interval => raising_end(interval, weight))
  ends.sort_with((a, b) => a.compare(b) * weight.sign() > 0)
  ends.dedup()
  ends.map(end => Step {
    rise: weight.mul(end.sub(center)),
    ruled_out_by: ruling_out(quantity, end, outlook),
  })
}

fn ruling_out(quantity: Str, value: Number, outlook: Outlook) -> Choice {
  outlook.every_method().filter(at => {
    outlook.forecasts[at].intervals.get(quantity) is some(interval) and not interval.has(value)
  })
}

fn largest(rises: [Number]) -> Number {
  var most = Number.from_int(0)
  for rise in rises { most = most.max(rise) }
  most
}

fn levels_from(steps: [Step], unit: Integer) -> Term {
  steps.map(step => Level { rise: step.rise.numerator_over(unit), ruled_out_by: step.ruled_out_by })
}
