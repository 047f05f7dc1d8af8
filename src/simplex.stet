// Looks for values that meet several limits at once, by the dual simplex method in exact
// arithmetic. Nothing here is proved, so a proposal comes with the evidence for a caller to check.
//
// There's a variable for each quantity, and for each sum of several. Readings and limits are bounds
// on those, so a limit on one quantity needs no row. A strict limit has to be met with some room to
// spare, called epsilon, which counts as smaller than any positive number until the search ends.
import big { Integer }
import random
import ./amount { Amount }
import ./consequence { consequence_of }
import ./equation { Equation }
import ./limit { Limit }
import ./number { Number }
import ./readings { Readings, Values }

// An example has values for the quantities that the limits name. A conflict has a multiplier for
// each limit, such that their consequence is excluded.
pub type Proposal = example(Values) | conflict(List<Number>)

// The least factor on the uncertainties at which some limits can hold together. The example meets
// them at that factor. Unless it's 0, the multipliers are a conflict at every smaller one.
pub data LeastFactor { factor: Number, example: Values, multipliers: List<Number> }

table Side | sign: Int {
  low      | -1
  high     | 1
}

// `limit` is the position of the limit that set this bound, or none if a reading did.
type Bound { amount: Amount, limit: Int? = none }

// `side` is where the variable rests, or none if it's basic. The search minimizes the sum of each
// variable times its cost, which only serves to keep it from wandering. No cost is negative on the
// low side, or positive on the high one.
type Variable {
  low: Bound? = none,
  high: Bound? = none,
  value: Amount = Amount(),
  side: Side? = none,
  cost: Number = Number.from_int(0),
}

// A limit's sum is this variable times the weight.
type Term { variable: Int, weight: Number }

// An equation that's solved for its basic variable, which is in no other row and has a negative
// coefficient. `shortfall` is roughly how far the others have to move to bring it within its
// bounds, and is none if it's within them.
type Row { basic: Int, equation: Equation, shortfall: F64? = none }

// The quantities are the first variables, and there's a term for each limit.
type Tableau {
  quantities: Map<Text, Int> = Map(),
  variables: List<Variable> = [],
  terms: List<Term> = [],
  rows: List<Row> = [],
}

pub fn propose(limits: [Limit], readings: Readings) -> Proposal {
  require limits.all(limit => limit.has_readings(readings))

  var tableau = Tableau(limits)
  multipliers = tableau.solve(limits, readings) else return :example(tableau.values())
  :conflict(multipliers)
}

// The limits have to be able to hold together at some factor, and none may be strict.
pub fn least_factor(limits: [Limit], readings: Readings) -> LeastFactor {
  require limits.all(limit => limit.has_readings(readings))

  var tableau = Tableau(limits), factor = Number.from_int(0), multipliers = List<Number>()

  // Each conflict shows how far the factor has to rise, and can't come up again.
  while tableau.solve(limits, readings.with_uncertainty_times(factor)) is some(conflict) {
    consequence = consequence_of(limits, conflict)
    range = consequence.sum.range(readings) catch _ { panic("each quantity has a reading") }
    factor = divided(consequence.margin(range.center()).neg(), range.uncertainty())
    multipliers = conflict
  }

  example = tableau.values()
  LeastFactor { factor, example, multipliers }
}

fn Tableau.new(limits: [Limit]) -> Tableau {
  var tableau = Tableau {}, rng = random.new(0)
  for limit in limits {
    for quantity, weight in limit.sum.weights {
      if tableau.quantities.has(quantity) { continue }

      // A quantity starts at the end that suits the first limit to name it. Equal costs would tie,
      // and ties make for slow steps, so they're scattered.
      side: Side = if (weight.sign() > 0) == limit.relation.is_upper { :low } else { :high }
      cost = Number.from_int(-side.sign * (rng.below(1 << 20) + 1))
      tableau.quantities[quantity] = tableau.variables.size
      tableau.variables.push(Variable { side, cost })
    }
  }

  // The two limits of a tolerance usually come together, and can share a variable.
  for at, limit in limits {
    is_repeat = at > 0 and limit.sum == limits[at - 1].sum
    term = if is_repeat { copy tableau.terms[at - 1] } else { tableau.add_sum(limit.sum.weights) }
    tableau.terms.push(term)
  }

  tableau
}

// Adds a variable and a row for a sum, unless it's a multiple of one quantity.
fn Tableau.add_sum(edit self, weights: Map<Text, Number>) -> Term {
  var terms = List<(Int, Number)>()
  for quantity, weight in weights {
    if weight.sign() != 0 { terms.push((@quantities[quantity], weight)) }
  }

  if terms is [(variable, weight)] { return Term { variable, weight } }

  basic = @variables.size
  terms.push((basic, Number.from_int(-1)))
  @variables.push(Variable {})
  @rows.push(Row { basic, equation: Equation(terms) })
  Term { variable: basic, weight: Number.from_int(1) }
}

// Brings every variable within its bounds, or else returns the multipliers of a conflict.
fn Tableau.solve(edit self, limits: [Limit], readings: Readings) -> List<Number>? {
  @set_bounds(limits, readings)
  if @most_crossed() is some(variable) {
    one = Number.from_int(1)
    return @multipliers([(variable, :low, one), (variable, :high, one)])
  }

  var moves = Map<Int, Amount>()
  for at, variable in @variables {
    if variable.side is some(side) { moves[at] = variable.way_to(side) }
  }

  @apply(moves)
  for edit row in @rows { row.measure(@variables) }

  // Each step raises the total cost, unless it stalls. After one that does, both choices take the
  // lowest variable that will do, so that no state recurs (Bland's rule).
  var is_stalled = false
  while @row_to_repair(is_stalled) is some(at) {
    side = @variables[@rows[at].basic].broken_side() else panic("this row is out of bounds")
    helpers = @helpers(at, side)
    if helpers.is_empty() { return @conflict(at, side) }
    is_stalled = @repair(at, side, helpers[..if is_stalled { 1 } else { helpers.size }])
  }

  none
}

fn Tableau.set_bounds(edit self, limits: [Limit], readings: Readings) {
  for quantity, at in @quantities {
    interval = readings.intervals[quantity]
    @variables[at].low = Bound { amount: Amount(interval.low) }
    @variables[at].high = Bound { amount: Amount(interval.high) }
  }

  for at, limit in limits {
    term = @terms[at]
    side: Side = if limit.relation.is_upper == (term.weight.sign() > 0) { :high } else { :low }
    spare = Number.from_int(if limit.relation.is_strict { -side.sign } else { 0 })
    amount = Amount(divided(limit.bound, term.weight), epsilons: spare)
    @variables[term.variable].tighten(side, Bound { amount, limit: at })
  }
}

// Returns the variable whose low bound is furthest above its high one, if any is.
fn Tableau.most_crossed(self) -> Int? {
  var worst: Int? = none, widest = Amount()
  for at, variable in @variables {
    if variable.low is some(low) and variable.high is some(high) {
      gap = low.amount.sub(high.amount)
      if gap.compare(widest) > 0 { (worst, widest) = (at, gap) }
    }
  }

  worst
}

// Returns the row that's furthest out of bounds, or after a stall, the one with the lowest
// variable.
fn Tableau.row_to_repair(self, is_stalled: Bool) -> Int? {
  var best: Int? = none, highest = 0.0
  for at, row in @rows {
    shortfall = row.shortfall else continue
    urgency = if is_stalled { F64(-row.basic) } else { shortfall }
    if best is none or urgency > highest { (best, highest) = (at, urgency) }
  }

  best
}

// Returns the variables that could bring a row back from this side, with the cheapest first.
fn Tableau.helpers(self, at: Int, broken: Side) -> List<Int> {
  var priced = List<(Number, Int)>()
  for variable, coefficient in @rows[at].equation.coefficients {
    side = @variables[variable].side else continue
    if side.sign * coefficient.sign() == broken.sign {
      priced.push((divided(@variables[variable].cost, whole(coefficient)).abs(), variable))
    }
  }

  priced.sort_with((a, b) => (a.0.compare(b.0), a.1) < (0, b.1))
  priced.map(each => each.1)
}

// Brings a row's basic variable to its bound. Helpers cross to their other bounds while that's too
// little, which is far cheaper than a pivot, and the next one becomes basic. Returns whether the
// step stalled, which it does if that one has no cost.
fn Tableau.repair(edit self, at: Int, broken: Side, helpers: [Int]) -> Bool {
  row = @rows[at]
  var left = @variables[row.basic].way_to(broken).mul(row.scale())
  var moves = Map<Int, Amount>()
  for helper in helpers[..helpers.size - 1] {
    edit variable = @variables[helper]
    far = variable.far_side() else break
    way = variable.way_to(far)
    rest = left.sub(way.mul(row.coefficient(helper)))
    if rest.sign() != left.sign() { break }
    (moves[helper], variable.side, left) = (way, far, rest)
  }

  entering = helpers[moves.size]
  moves[entering] = left.div(row.coefficient(entering))
  is_stalled = @variables[entering].cost.sign() == 0
  @apply(moves)
  @pivot(at, entering, broken)
  is_stalled
}

// Adds an amount to each of some variables that aren't basic, and keeps the rows true.
fn Tableau.apply(edit self, moves: Map<Int, Amount>) {
  for variable, amount in moves {
    @variables[variable].value = @variables[variable].value.add(amount)
  }

  for edit row in @rows {
    change = row.change_from(moves) else continue
    edit basic = @variables[row.basic]
    basic.value = basic.value.add(change)
    row.measure(@variables)
  }
}

// Solves a row for another variable, and removes that variable from the other rows and the costs.
fn Tableau.pivot(edit self, at: Int, entering: Int, broken: Side) {
  @variables[@rows[at].basic].side = broken
  @variables[entering].side = none
  @rows[at].basic = entering
  if not @rows[at].equation.get(entering).negative { @rows[at].equation.negate() }

  solved = copy @rows[at]
  price = divided(@variables[entering].cost, solved.scale())
  for variable, coefficient in solved.equation.coefficients {
    @variables[variable].cost = @variables[variable].cost.add(price.mul(whole(coefficient)))
  }

  for edit row in @rows {
    if not row.equation.coefficients.has(entering) { continue }
    if row.basic != entering { row.equation.eliminate(entering, solved.equation) }
    row.measure(@variables)
  }
}

// A row that nothing can help is a contradiction among the bounds of its variables.
fn Tableau.conflict(self, at: Int, broken: Side) -> List<Number> {
  @multipliers(@rows[at].equation.coefficients.map((variable, coefficient) => {
    (variable, @variables[variable].side else broken, whole(coefficient))
  }))
}

fn Tableau.multipliers(self, bounds: [(Int, Side, Number)]) -> List<Number> {
  var multipliers = List.filled(@terms.size, Number.from_int(0))
  for (variable, side, coefficient) in bounds {
    limit = @variables[variable].bound(side)?.limit else continue
    multipliers[limit] = divided(coefficient, @terms[limit].weight).abs()
  }

  multipliers
}

fn Tableau.values(self) -> Values {
  var epsilon = Number.from_int(1)
  for variable in @variables {
    if variable.low is some(low) { epsilon = variable.value.sub(low.amount).cap(epsilon) }
    if variable.high is some(high) { epsilon = high.amount.sub(variable.value).cap(epsilon) }
  }

  var values = Values()
  for quantity, at in @quantities { values[quantity] = @variables[at].value.at(epsilon) }
  values
}

fn Variable.bound(self, side: Side) -> read Bound? {
  match side {
    :low => @low
    :high => @high
  }
}

fn Variable.tighten(edit self, side: Side, take bound: Bound) {
  edit current = if side == :low { @low } else { @high }
  if current is some(known) and bound.amount.compare(known.amount) != -side.sign { return }
  current = bound
}

fn Variable.way_to(self, side: Side) -> Amount {
  bound = @bound(side) else panic("there's a bound on this side")
  bound.amount.sub(@value)
}

// The side that it isn't resting on, if there's a bound there.
fn Variable.far_side(self) -> Side? {
  far: Side = if @side == :low { :high } else { :low }
  if @bound(far) is none { none } else { far }
}

fn Variable.broken_side(self) -> Side? {
  for side in Side.all {
    if @bound(side) is some(bound) and @value.compare(bound.amount) == side.sign { return side }
  }

  none
}

// Returns what these moves add to the basic variable, or none if the row has none of their
// variables.
fn Row.change_from(self, moves: Map<Int, Amount>) -> Amount? {
  // Either may be very long, so the shorter is looked up in the other.
  coefficients = @equation.coefficients
  moved = if moves.size < coefficients.size {
    shared_keys(moves, coefficients)
  } else {
    shared_keys(coefficients, moves)
  }

  if moved.is_empty() { return none }

  var change = Amount()
  for variable in moved {
    change = change.add(moves[variable].mul(@coefficient(variable)))
  }

  change.div(@scale())
}

fn shared_keys<A, B>(few: Map<Int, A>, many: Map<Int, B>) -> List<Int> {
  few.filter_map((key, _) => if many.has(key) { key } else { none })
}

// Sets the shortfall. It only chooses among rows that would all do, so floats are good enough.
fn Row.measure(edit self, variables: [Variable]) {
  basic = variables[@basic]
  side = basic.broken_side() else {
    @shortfall = none
    return
  }

  var total = Integer.from_int(0)
  for _, coefficient in @equation.coefficients { total = total.add(coefficient.abs()) }
  distance = basic.way_to(side).constant.abs().to_float() else F64.max_value()
  @shortfall = distance * (@equation.get(@basic).neg().divide_to_float(total) else 1.0)
}

fn Row.coefficient(self, variable: Int) -> Number { whole(@equation.get(variable)) }

fn Row.scale(self) -> Number { @coefficient(@basic).neg() }

fn whole(integer: Integer) -> Number {
  Number.from_ratio(integer, Integer.from_int(1)) else panic("1 isn't 0")
}

fn divided(dividend: Number, divisor: Number) -> Number {
  dividend.div(divisor) else panic("the divisor isn't 0")
}
