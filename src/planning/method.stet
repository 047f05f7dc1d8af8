// The ways that a lab can measure, and the readings that they'd give.
import ../fraction { Fraction, over_one_bottom, whole }
import ../interval { Interval }
import ../number { Number }
import ../readings { Readings, Values }

// For its one cost, a method measures each of these quantities to that uncertainty.
pub data Method { name: Text, cost: Number, uncertainties: Map<Text, Number> = Map() }

pub fn Method.new(name: Str, take cost: Number) -> Method { Method { name, cost } }

// Adds an uncertainty that the method gives for a quantity. Of two for one quantity, the finer
// counts. A negative one is the lowest, so it stays for planning to refuse.
pub fn Method.measuring(take self, quantity: Str, take uncertainty: Number) -> Method {
  // Every uncertainty counts, both to a plan and to a refusal, so their order can't matter.
  claim every present: Readings {
    every values: Values {
      result.allows(values, present)
        == ((old self).allows(values, present)
          and is_near_center(values, quantity, old uncertainty, present))
    }
  }

  claim result.has_no_negatives()
    == ((old self).has_no_negatives() and whole(0).at_most((old uncertainty).value()))
  claim result.name == old @name and result.cost == old @cost

  earlier = @uncertainties.get(quantity) else uncertainty
  finer = earlier.min(uncertainty)
  proof the_finer_implies_the_coarser(finer.value(), earlier.value())
  proof the_finer_implies_the_coarser(finer.value(), uncertainty.value())
  @uncertainties[quantity] = finer
  self
}

proof fn the_finer_implies_the_coarser(finer: Fraction, coarser: Fraction) {
  require finer.at_most(coarser)
  claim every value: Fraction {
    every center: Fraction {
      if value.is_within(finer, of: center) { value.is_within(coarser, of: center) }
    }
  } by {
    over_one_bottom([value, center, finer, coarser])
  }
}

pub data BadMethod { name: Text, flaw: MethodFlaw }

// A negative uncertainty comes with the name of its quantity.
pub type MethodFlaw = repeated_name | negative_cost | negative_uncertainty(Text)

BadMethod is Shown {
  fn text(self) -> Text {
    match @flaw {
      :repeated_name => "two methods are named {@name}"
      :negative_cost => "the method {@name} has a negative cost"
      :negative_uncertainty(quantity) =>
        "the method {@name} gives {quantity} a negative uncertainty"
    }
  }
}

pub spec fn Method.has_no_negatives(self) -> Bool {
  whole(0).at_most(@cost.value())
    and every _, uncertainty in @uncertainties { whole(0).at_most(uncertainty.value()) }
}

pub spec fn have_no_flaws(methods: [Method]) -> Bool {
  every at, method in methods {
    method.has_no_negatives() and every earlier in 0..at { methods[earlier].name != method.name }
  }
}

// Any set of the methods can be given as a selection of their positions.
pub spec fn is_selection(picks: [Int], count: Int) -> Bool {
  picks.size <= count and are_positions(picks, count)
}

pub spec fn are_positions(picks: [Int], count: Int) -> Bool {
  every at in picks { 0 <= at < count }
}

pub spec fn picked(picks: [Int], methods: [Method]) -> [Method] {
  require are_positions(picks, methods.size)

  picks.map(at => methods[at])
}

pub spec fn cost_of(methods: [Method]) -> Fraction {
  last = methods.last() else return whole(0)
  cost_of(methods[..methods.size - 1]).plus(last.cost.value())
}

// Whether these values are within each of the method's uncertainties of the present centers.
pub spec fn Method.allows(self, values: Values, present: Readings) -> Bool {
  every quantity, uncertainty in @uncertainties {
    is_near_center(values, quantity, uncertainty, present)
  }
}

pub spec fn is_near_center(
  values: Values,
  quantity: Str,
  uncertainty: Number,
  present: Readings,
) -> Bool {
  interval = present.intervals.get(quantity) else return true
  values.get(quantity) is some(number)
    and number.value().is_within(uncertainty.value(), of: interval.midpoint())
}

// Whether these could still be the true values after following the methods.
pub spec fn are_left(values: Values, methods: [Method], present: Readings) -> Bool {
  present.allow(values) and every method in methods { method.allows(values, present) }
}

// The same, for the forecasts at some positions.
pub spec fn are_left_by(
  values: Values,
  picks: [Int],
  forecasts: [Readings],
  present: Readings,
) -> Bool {
  present.allow(values) and every at, forecast in forecasts {
    if picks.has(at) { forecast.allow(values) }
  }
}

// Fails with the first method that has a flaw.
pub fn check_methods(methods: [Method]) fails BadMethod {
  claim succeeds == have_no_flaws(methods)

  var names = Set<Text>()
  for method in methods {
    name = method.name
    if not names.add(name) { fail BadMethod { name, flaw: :repeated_name } }
    if method.cost.sign() < 0 { fail BadMethod { name, flaw: :negative_cost } }
    for quantity, uncertainty in method.uncertainties {
      if uncertainty.sign() < 0 {
        fail BadMethod { name, flaw: :negative_uncertainty(quantity) }
      }
    }
  }
}

// Returns what the method would read, if it found the same centers as the present readings. A
// quantity that's unmeasured or inconsistent has no center, and is left out.
pub fn Method.forecast(self, present: Readings) -> Readings {
  claim every values: Values { result.allow(values) == @allows(values, present) }

  var forecast = Readings()
  for quantity, uncertainty in @uncertainties {
    invariant every values: Values {
      forecast.allow(values) == every each, given in @uncertainties {
        _rest.has(each) or is_near_center(values, each, given, present)
      }
    }

    interval = present.intervals.get(quantity) else continue
    forecast.add(quantity, Interval.around(interval.center(), uncertainty)) catch _ {
      panic("a method has one uncertainty for each quantity, which isn't negative")
    }
  }

  forecast
}

// Returns the readings after adding the forecasts at these positions. They have the same centers,
// so each quantity is left with the least of its uncertainties.
pub fn follow(picks: [Int], forecasts: [Readings], present: Readings) -> Readings {
  claim every values: Values {
    result.allow(values) == are_left_by(values, picks, forecasts, present)
  }

  var narrowed = copy present
  for done, at in picks {
    invariant every values: Values {
      narrowed.allow(values) == are_left_by(values, picks[..done], forecasts, present)
    }

    add_forecast(edit narrowed, forecasts[at])
  }

  narrowed
}

fn add_forecast(edit readings: Readings, forecast: Readings) {
  claim every values: Values {
    readings.allow(values) == ((old readings).allow(values) and forecast.allow(values))
  }

  for quantity, interval in forecast.intervals {
    readings.add(quantity, interval) catch _ { panic("readings with one center overlap") }
  }
}
