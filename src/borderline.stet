// The limits that the readings leave open, and how near the readings are to settling each.

part borderline_lemmas

import ./fraction {
  Fraction, commuting, distributing, negating_a_product, over_one_bottom, scaling_keeps_order,
  whole, zero_and_one,
}
import ./interval { Interval, lies_around_its_midpoint }
import ./limit { Limit, splitting_past_the_margin }
import ./number { BadPlaces, Number }
import ./precision { Precision, precision_up_to }
import ./readings { Readings }
import ./sum { keeping_the_centers, radius_is_not_negative, remeasuring, value_of }

// Each precision supposes that the readings keep their centers.
pub data Borderline {
  grade: Text,
  limit: Limit,
  // The values that the limit's sum can take.
  range: Interval,
  // From the center of the range to the bound. It's negative if the center is on the wrong side.
  margin: Number,
  // The uncertainty of the sum that would settle this limit.
  needed: Precision,
  // The quantities that could settle it alone, and the uncertainty that each would need.
  needed_alone: Map<Text, Precision>,
}

pub Borderline is Shown {
  fn text(self) -> Text { @worded("{@margin}", "{@range.uncertainty()}") }
}

// The limit's own weights and bound come from a standard, so they aren't rounded.
pub fn Borderline.rounded_text(self, places: Int) -> Text fails BadPlaces {
  claim succeeds == (0 <= places <= 100)

  @worded(@margin.rounded_text(places), @range.uncertainty().rounded_text(places))
}

fn Borderline.worded(self, margin: Str, uncertainty: Str) -> Text {
  "{@grade}: {@limit} has a margin of {margin}, give or take {uncertainty}"
}

pub spec fn Borderline.is_true_of(self, readings: Readings) -> Bool {
  opaque
  center = @limit.sum.midpoint(readings)
  @range.is_around(center, @limit.sum.radius(readings))
    and @margin.value() == @limit.margin_at(center)
    and is_needed(@needed, @limit, readings)
    and every quantity: Text {
      is_needed_alone(@needed_alone.get(quantity), quantity, @limit, readings)
    }
}

// The precision can be met, and readings with the same centers settle the limit exactly when its
// sum's uncertainty meets it.
pub spec fn is_needed(needed: Precision, limit: Limit, readings: Readings) -> Bool {
  needed.admits(whole(0)) and every finer: Readings {
    if finer.has_centers_of(readings) {
      needed.admits(limit.sum.radius(finer)) != limit.is_open(finer)
    }
  }
}

// The same for one quantity's uncertainty, where none means that no uncertainty would do.
pub spec fn is_needed_alone(
  needed: Precision?,
  quantity: Str,
  limit: Limit,
  readings: Readings,
) -> Bool {
  opaque
  (if needed is some(asked) { asked.admits(whole(0)) }) and every finer: Readings {
    if finer.remeasures(readings, quantity) {
      (needed is some(asked) and asked.admits(finer.radius(quantity))) != limit.is_open(finer)
    }
  }
}

pub fn describe(grade: Str, limit: Limit, readings: Readings) -> Borderline {
  require limit.has_readings(readings)
  proved require limit.is_open(readings)
  claim result.grade == grade and identical(result.limit, limit)
  claim result.is_true_of(readings)

  range = limit.sum.range(readings) catch _ { panic("each quantity has a reading") }
  proof lies_around_its_midpoint(range)
  margin = limit.margin(range.center())

  // The range may end on the bound only if the bound gets the same answer as the center.
  may_touch = limit.accepts(limit.bound) == limit.accepts(range.center())
  needed = precision_up_to(margin.abs(), may_touch)
  proof settling_the_sum(needed, limit, readings)

  excess = range.uncertainty().sub(margin.abs())
  proof an_open_limit_has_an_excess(needed, limit, readings)
  var needed_alone = Map<Text, Precision>()
  for quantity, weight in limit.sum.weights {
    invariant every each: Text {
      if limit.sum.weights.has(each) and not _rest.has(each) {
        is_needed_alone(needed_alone.get(each), each, limit, readings)
      } else {
        not needed_alone.has(each)
      }
    }

    alone =
      precision_to_shed(excess, weight.abs(), readings.intervals[quantity].uncertainty(), may_touch)
    proof settling_by_one_quantity(alone, quantity, needed, limit, readings)
    if alone is some(asked) { needed_alone[quantity] = asked }
  }

  prove every each: Text {
    if not limit.sum.weights.has(each) { is_needed_alone(none, each, limit, readings) }
  } by {
    another_quantity_settles_nothing(each, limit, readings)
  }

  Borderline { grade, limit, range, margin, needed, needed_alone }
}

// Returns the uncertainty that a quantity needs if its term is to take the whole excess off a sum's
// uncertainty, or none if even an exact value wouldn't.
fn precision_to_shed(
  excess: Number,
  weight: Number,
  uncertainty: Number,
  may_touch: Bool,
) -> Precision? {
  proved require whole(0).at_most(weight.value())
  proved require not covers(whole(0), excess.value(), may_touch)
  claim sheds(result, excess.value(), weight.value(), uncertainty.value(), may_touch)

  cut = excess.div(weight) else {
    proof no_weight_sheds_nothing(excess.value(), uncertainty.value(), may_touch)
    return none
  }

  left = uncertainty.sub(cut)
  proof cutting_an_uncertainty(cut.value(), weight.value(), uncertainty.value(), may_touch)
  if left.sign() > 0 or (left.sign() == 0 and may_touch) {
    precision_up_to(left, may_touch)
  } else {
    none
  }
}
