// Turns a limit on a sum into a stack that every plan has to meet.
//
// Start at the centers, and raise each term in turn as far as a plan lets it go. If the sum crosses
// its bound, it first lands within one stride of it. So if all such values miss the goal, no plan
// can let it cross.
import big { Integer }
import ./choice { Choice }
import ./consequence { consequence_of }
import ./interval { Interval }
import ./limit { Limit }
import ./number { Number, common_denominator }
import ./outlook { Outlook }
import ./readings { Readings }
import ./search { all_met }
import ./stack { Level, Stack, Term, merged }
import ./sum { Sum }

// A level, before its rise is made a whole number.
type Step { rise: Number, ruled_out_by: Choice }

// Returns none if a plan might reach the goal without making this limit certain.
pub fn stack_for(given: Limit, outlook: Outlook) -> Stack? {
  claim if result is some(stack) { outlook.has_need(:stack(stack)) }

  // This is the same limit, written as an upper one.
  limit = consequence_of([given], [Number.from_int(1)])
  centers = outlook.present.centers()
  if not all_met([limit], centers) { return none }

  slope = rising_from_centers(limit.sum, outlook.present)
  steps =
    limit.sum.weights.entry_list().map(term => steps_for(term.key, term.value, slope, outlook))
  rises = steps.flat_map(term => term.map(step => step.rise))
  within_a_stride = Limit(limit.sum, :at_most, limit.bound.add(largest(rises)))
  if outlook.goal.can_be_met([limit.negated(), within_a_stride], slope) { return none }

  margin = limit.margin(limit.sum.evaluate(centers) catch _ { panic("each quantity has a center") })
  unit = common_denominator(rises + [margin])
  Stack {
    terms: merged(steps.map(term => levels_from(term, unit))),
    room: margin.numerator_over(unit).sub_int(if limit.relation.is_strict { 1 } else { 0 }),
  }
}

// Returns the part of each reading that's between its center and the end that raises the sum.
fn rising_from_centers(sum: Sum, present: Readings) -> Readings {
  var slope = Readings()
  for quantity, interval in present.intervals {
    center = interval.center()
    end = raising_end(interval, sum.weights.get(quantity) else Number.from_int(0))
    slope.add(quantity, Interval(center.min(end), center.max(end))) catch _ {
      panic("each quantity gets one interval, whose ends are in order")
    }
  }

  slope
}

fn raising_end(interval: Interval, weight: Number) -> Number {
  match weight.sign() {
    0 => interval.center()
    1 => interval.high
    else => interval.low
  }
}

// Returns a step for the quantity as it is, and for each finer uncertainty that a method gives it.
fn steps_for(quantity: Str, weight: Number, slope: Readings, outlook: Outlook) -> List<Step> {
  (reach, center) = (slope.intervals[quantity], outlook.present.intervals[quantity].center())
  narrowed =
    outlook.forecasts.filter_map(each => reach.intersection(try each.intervals.get(quantity)))
  var ends = ([reach] + narrowed).map(interval => raising_end(interval, weight))
  ends.sort_with((a, b) => a.compare(b) * weight.sign() > 0)
  ends.dedup()
  ends.map(end => Step {
    rise: weight.mul(end.sub(center)),
    ruled_out_by: ruling_out(quantity, end, outlook),
  })
}

fn ruling_out(quantity: Str, value: Number, outlook: Outlook) -> Choice {
  outlook.every_method().filter(at => {
    outlook.forecasts[at].intervals.get(quantity) is some(interval) and not interval.has(value)
  })
}

fn largest(rises: [Number]) -> Number {
  var most = Number.from_int(0)
  for rise in rises { most = most.max(rise) }
  most
}

fn levels_from(steps: [Step], unit: Integer) -> Term {
  steps.map(step => Level { rise: step.rise.numerator_over(unit), ruled_out_by: step.ruled_out_by })
}
