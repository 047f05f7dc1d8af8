// The ways that a lab can measure, and the readings that they'd give.
import ./interval { Interval }
import ./number { Number }
import ./readings { Readings }

// For its one cost, a method measures each of these quantities to that uncertainty.
pub data Method { name: Text, cost: Number, uncertainties: Map<Text, Number> = Map() }

pub fn Method.new(name: Str, take cost: Number) -> Method { Method { name, cost } }

// Sets the uncertainty that the method gives for a quantity.
pub fn Method.measuring(take self, quantity: Str, take uncertainty: Number) -> Method {
  @uncertainties[quantity] = uncertainty
  self
}

pub data BadMethod { name: Text, flaw: MethodFlaw }

// A negative uncertainty comes with the name of its quantity.
pub type MethodFlaw = repeated_name | negative_cost | negative_uncertainty(Text)

BadMethod is Shown {
  fn text(self) -> Text {
    match @flaw {
      :repeated_name => "two methods are named {@name}"
      :negative_cost => "the method {@name} has a negative cost"
      :negative_uncertainty(quantity) =>
        "the method {@name} gives {quantity} a negative uncertainty"
    }
  }
}

// Fails with the first method that has a flaw.
pub fn check_methods(methods: [Method]) fails BadMethod {
  var names = Set<Text>()
  for method in methods {
    name = method.name
    if not names.add(name) { fail BadMethod { name, flaw: :repeated_name } }
    if method.cost.sign() < 0 { fail BadMethod { name, flaw: :negative_cost } }
    for quantity, uncertainty in method.uncertainties {
      if uncertainty.sign() < 0 {
        fail BadMethod { name, flaw: :negative_uncertainty(quantity) }
      }
    }
  }
}

// Returns what the method would read, if it found the same centers as the present readings. A
// quantity that's unmeasured or inconsistent has no center, and is left out.
pub fn Method.forecast(self, present: Readings) -> Readings {
  var forecast = Readings()
  for quantity, uncertainty in @uncertainties {
    interval = present.intervals.get(quantity) else continue
    forecast.add(quantity, Interval.around(interval.center(), uncertainty)) catch _ {
      panic("a method has one uncertainty for each quantity, which isn't negative")
    }
  }

  forecast
}

// Returns the readings after adding the forecasts at these positions. They have the same centers,
// so each quantity is left with the least of its uncertainties.
pub fn follow(picks: [Int], forecasts: [Readings], present: Readings) -> Readings {
  var narrowed = copy present
  for at in picks {
    for quantity, interval in forecasts[at].intervals {
      narrowed.add(quantity, interval) catch _ { panic("readings with one center overlap") }
    }
  }

  narrowed
}
