// Turns a limit on a sum into a stack that every plan has to meet.
//
// Start at the centers, and raise each term in turn as far as a plan lets it go. If the sum crosses
// its bound, it first lands within one stride of it. So if all such values miss the goal, no plan
// can let it cross.

part stacking_lemmas

import big { Integer }
import ../consequence { consequence_of }
import ../fraction {
  Fraction, adding_keeps_order, adding_ratios, canceling, comparing_ratios, distributing,
  negating_a_product, over_one_bottom, quotient,
}
import ../interval { Interval }
import ../limit { Limit }
import ../number { Number, common_denominator }
import ../readings { Readings, Values }
import ../search { all_met }
import ../sum { Sum, total, value_of }
import ./choice { Choice, meets }
import ./goal { Goal }
import ./method { are_left_by }
import ./outlook { Outlook }
import ./stack { Level, Stack, Term, merged, rise_left, total_rise }

// A term can't reach a strict tolerance, so it stops short by this share of the way there. Any
// share would be sound, since the stack then asks a little less, and choices make up for that. This
// one seldom leaves them anything to do, and adds only nine digits to the stack's numbers.
const shortfall = Number("1e-9")

// The way from the centers, which meet an upper limit, toward its bound.
type Slope {
  limit: Limit,
  centers: Values,
  // The part of each reading that's between its center and the end that raises the sum.
  readings: Readings,
  // The levels of each of the sum's terms, with their exact rises.
  terms: List<List<Level<Number>>>,
  // The most that any one term can rise.
  stride: Number,
}

// Returns none if a plan might reach the goal without making this limit certain. To rule out a
// grade, it only has to be certain within that grade's tolerances, so pass its limits as `within`.
pub fn stack_for(limit: Limit, within: [Limit], outlook: Outlook) -> Stack? {
  require limit.has_readings(outlook.present)
  claim if result is some(stack) { outlook.has_need(:stack(stack)) }

  as_upper = consequence_of([limit], [Number.from_int(1)])
  slope = try slope_toward(as_upper, within, outlook)
  if slope.may_be_crossed(outlook.goal) { return none }
  slope.to_stack()
}

// Whether some values that are past the bound, by at most a stride, meet the goal.
fn Slope.may_be_crossed(self, goal: Goal) -> Bool {
  claim result or @has_no_way_across(goal)

  within_a_stride = Limit(@limit.sum, :at_most, @limit.bound.add(@stride))
  goal.can_be_met([@limit.negated(), within_a_stride], @readings)
}

// Counts the rises and the margin in a unit that makes them all whole.
fn Slope.to_stack(self) -> Stack {
  claim every outlook: Outlook {
    if @is_true_of(outlook) and @has_no_way_across(outlook.goal) {
      outlook.has_need(:stack(result))
    }
  }

  start = @limit.sum.evaluate(@centers) catch _ { panic("each quantity has a center") }
  margin = @limit.margin(start)
  unit = common_denominator(all_rises(@terms) + [margin])
  (terms, units) = (@terms.map(term => counted_in(unit, term)), margin.numerator_over(unit))
  stack = Stack {
    terms: merged(terms),
    room: units.sub_int(if @limit.relation.is_strict { 1 } else { 0 }),
  }

  prove every outlook: Outlook {
    if @is_true_of(outlook) and @has_no_way_across(outlook.goal) { outlook.has_need(:stack(stack)) }
  } by {
    climb = Climb { outlook, slope: self, unit: unit.value(), terms }
    a_slope_makes_a_climb(climb)
    every_plan_has_room(climb, stack, units.value())
  }

  stack
}

fn all_rises(terms: [List<Level<Number>>]) -> List<Number> {
  terms.flat_map(term => term.map(level => level.rise))
}

fn counted_in(unit: Integer, term: [Level<Number>]) -> Term {
  proved require unit.value() > 0
  claim is_counted_from(result, term, unit.value())

  term.map(level => Level {
    rise: level.rise.numerator_over(unit),
    ruled_out_by: level.ruled_out_by,
  })
}

// Returns none if the centers miss the limit.
fn slope_toward(take limit: Limit, within: [Limit], outlook: Outlook) -> Slope? {
  proved require limit.relation.is_upper
  claim if result is some(slope) { slope.is_true_of(outlook) }

  centers = outlook.present.centers()
  if not all_met([limit], centers) { return none }

  readings = rising_from_centers(limit.sum, within, outlook.present)
  check_centers(centers, readings, outlook)
  entries = limit.sum.weights.entry_list()
  terms = entries.map(entry => levels_for(entry.key, entry.value, readings, outlook))
  stride = largest_rise(terms)
  Slope { limit, centers, readings, terms, stride }
}

fn check_centers(centers: Values, rising: Readings, outlook: Outlook) {
  claim rising.allow(centers) and outlook.present.allow(centers)
  claim every forecast in outlook.forecasts { forecast.allow(centers) }

  are_allowed = rising.has(centers)
    and outlook.present.has(centers)
    and outlook.forecasts.all(each => each.has(centers))
  if not are_allowed { panic("nothing rules out the centers") }
}

fn rising_from_centers(sum: Sum, within: [Limit], present: Readings) -> Readings {
  var rising = Readings()
  for quantity, interval in present.intervals {
    center = interval.center()
    var end = copy center
    if sum.weights.get(quantity) is some(weight) and weight.sign() != 0 {
      end = raising_end(interval, weight)
      for limit in within { end = held_within(limit, quantity, center, end) }
    }

    rising.add(quantity, Interval(center.min(end), center.max(end))) catch _ {
      panic("each quantity gets one interval, whose ends are in order")
    }
  }

  rising
}

// Moves an end back, if this is a limit on its quantity alone that it breaks and the center meets.
fn held_within(limit: Limit, quantity: Str, center: Number, take end: Number) -> Number {
  weight = limit.sum.weights.get(quantity) else return end
  is_crossed = limit.accepts(weight.mul(center)) and not limit.accepts(weight.mul(end))
  if limit.sum.weights.size > 1 or not is_crossed { return end }

  bound = limit.bound.div(weight) else panic("a limit that's crossed has a weight")
  if limit.relation.is_strict { bound.add(center.sub(bound).mul(shortfall)) } else { bound }
}

fn raising_end(interval: Interval, weight: Number) -> Number {
  if weight.sign() > 0 { interval.high } else { interval.low }
}

// Returns a level for the quantity as it is, and for each finer uncertainty that a method gives it.
fn levels_for(
  quantity: Str,
  weight: Number,
  rising: Readings,
  outlook: Outlook,
) -> List<Level<Number>> {
  claim outlook.present.intervals.has(quantity)
  claim are_levels_of(result, quantity, weight, rising, outlook)

  (reach, present) = (rising.intervals[quantity], outlook.present.intervals[quantity])
  narrowed =
    outlook.forecasts.filter_map(each => reach.intersection(try each.intervals.get(quantity)))
  var ends = ([reach] + narrowed).map(interval => raising_end(interval, weight))
  ends.sort_with((a, b) => a.compare(b) * weight.sign() > 0)
  ends.dedup()
  if not ends.all(end => reach.has(end) and present.has(end)) {
    panic("the slope is within the readings")
  }

  levels = ends.map(end => Level {
    rise: weight.mul(end.sub(present.center())),
    ruled_out_by: methods_too_fine_for(quantity, end, outlook),
  })

  prove every at, level in levels {
    is_level_at(ends[at], level, quantity, weight, rising, outlook)
  }

  levels
}

// Returns the methods that would leave this value of the quantity outside its reading.
fn methods_too_fine_for(quantity: Str, value: Number, outlook: Outlook) -> Choice {
  claim every at, forecast in outlook.forecasts {
    result.has(at) or permits(forecast, quantity, value)
  }

  outlook.every_method().filter(at => {
    outlook.forecasts[at].intervals.get(quantity) is some(interval) and not interval.has(value)
  })
}

fn largest_rise(terms: [List<Level<Number>>]) -> Number {
  claim every term in terms {
    every level in term { level.rise.value().at_most(result.value()) }
  }

  var most = Number.from_int(0)
  for term in terms {
    for level in term { most = most.max(level.rise) }
  }

  most
}
