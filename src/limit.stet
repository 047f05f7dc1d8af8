// A limit on a weighted sum, and whether the readings meet it.
import ./fraction { Fraction, over_one_bottom, whole }
import ./interval { lies_around_its_midpoint }
import ./number { Number }
import ./readings { Inconsistent, Readings, Unmeasured, Values }
import ./sum { Sum }

pub table Relation | symbol: Str | is_upper: Bool | is_strict: Bool {
  under            | "<"         | true           | true
  at_most          | "<="        | true           | false
  at_least         | ">="        | false          | false
  over             | ">"         | false          | true
}

// A limit prints as its formula, after its name if it has one.
pub data Limit { sum: Sum, relation: Relation, bound: Number, name: Text = "" }

pub Limit is Shown {
  fn text(self) -> Text {
    formula = "{@sum} {@relation.symbol} {@bound}"
    if @name.is_empty() { formula } else { "{@name} ({formula})" }
  }
}

// Whether something holds for all, only some or none of the values that the readings allow.
pub type Standing = certain | possible | excluded

pub spec fn Limit.holds(self, values: Values) -> Bool { @holds_at(@sum.at(values)) }

// Whether the limit holds if its sum comes to this amount.
pub spec fn Limit.holds_at(self, amount: Fraction) -> Bool {
  bound = @bound.value()
  match @relation {
    :under => not bound.at_most(amount)
    :at_most => amount.at_most(bound)
    :at_least => bound.at_most(amount)
    :over => not amount.at_most(bound)
  }
}

// Whether the limit holds at just one end of the center, give or take the uncertainty.
pub spec fn Limit.splits(self, center: Fraction, uncertainty: Fraction) -> Bool {
  @holds_at(center.minus(uncertainty)) != @holds_at(center.plus(uncertainty))
}

// proved.stet shows that this is true exactly when the limit could go either way.
pub spec fn Limit.is_open(self, readings: Readings) -> Bool {
  @splits(@sum.midpoint(readings), @sum.radius(readings))
}

pub spec fn all_hold(limits: [Limit], values: Values) -> Bool {
  every limit in limits { limit.holds(values) }
}

pub fn Limit.new(take sum: Sum, relation: Relation, take bound: Number, name: Str = "") -> Limit {
  Limit { sum, relation, bound, name }
}

// Whether each quantity that the limit names has been measured, and is consistent.
pub fn Limit.has_readings(self, readings: Readings) -> Bool {
  @sum.weights.all((quantity, _) => readings.intervals.has(quantity))
}

pub fn Limit.is_met(self, values: Values) -> Bool fails Unmeasured {
  claim succeeds == every quantity, _ in @sum.weights { values.has(quantity) }
  claim if succeeds { result == @holds(values) }

  @accepts(@sum.evaluate(values))
}

pub fn Limit.standing(self, readings: Readings) -> Standing fails Unmeasured | Inconsistent {
  claim succeeds == every quantity, _ in @sum.weights { readings.intervals.has(quantity) }
  claim if succeeds and result != :possible {
    every values: Values {
      if readings.allow(values) { @holds(values) == (result == :certain) }
    }
  }

  claim if succeeds { (result == :possible) == @is_open(readings) }

  range = @sum.range(readings)
  proof lies_around_its_midpoint(range)
  match (@accepts(range.low), @accepts(range.high)) {
    (true, true) => :certain
    (false, false) => :excluded
    else => :possible
  }
}

// Returns the limit that holds just where this one doesn't.
pub fn Limit.negated(self) -> Limit {
  claim every values: Values { result.holds(values) != @holds(values) }

  Limit(@sum, opposite(@relation), @bound)
}

table opposite(relation: Relation) -> Relation {
  :under    => :at_least
  :at_most  => :over
  :at_least => :under
  :over     => :at_most
}

// How far a value of the sum is from the bound. It's negative if the value is on the wrong side.
pub fn Limit.margin(self, amount: Number) -> Number {
  claim result.value() == @margin_at(amount.value())

  if @relation.is_upper { @bound.sub(amount) } else { amount.sub(@bound) }
}

pub spec fn Limit.margin_at(self, amount: Fraction) -> Fraction {
  match @relation {
    :under | :at_most => @bound.value().minus(amount)
    :at_least | :over => amount.minus(@bound.value())
  }
}

// Whether the limit is met if its sum has this value.
pub fn Limit.accepts(self, amount: Number) -> Bool {
  claim result == @holds_at(amount.value())

  order = amount.compare(@bound)
  if order == 0 { not @relation.is_strict } else { (order < 0) == @relation.is_upper }
}

pub proof fn a_margin_has_the_right_sign(limit: Limit, amount: Fraction) {
  claim if whole(0).below(limit.margin_at(amount)) { limit.holds_at(amount) }
  claim if limit.margin_at(amount).below(whole(0)) { not limit.holds_at(amount) }

  over_one_bottom([amount, limit.bound.value()])
}

pub proof fn splitting_past_the_margin(limit: Limit, center: Fraction, uncertainty: Fraction) {
  spec distance = limit.margin_at(center).abs()

  require whole(0).at_most(uncertainty)

  claim limit.splits(center, uncertainty)
    == if uncertainty == distance {
      limit.holds_at(limit.bound.value()) != limit.holds_at(center)
    } else {
      distance.below(uncertainty)
    }

  over_one_bottom([center, uncertainty, limit.bound.value()])
}
