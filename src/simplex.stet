// Looks for values that meet several limits at once, by the simplex method in exact arithmetic.
// Nothing here is proved, so a proposal comes with the evidence for a caller to check.
//
// Each limit has a variable for its slack, which mustn't be negative. Each quantity has one for its
// position in its interval, from 0 to 2 * factor, where the factor multiplies every uncertainty. A
// strict limit has to be met with some room to spare, called epsilon, which counts as smaller than
// any positive number until the search ends.
import big { Integer }
import ./equation { Equation }
import ./limit { Limit }
import ./number { Number }
import ./readings { Readings, Values }

// An example has values for the quantities that the limits name. A conflict has a multiplier for
// each limit, such that their consequence is excluded.
pub type Proposal = example(Values) | conflict(List<Number>)

// The least factor on the uncertainties at which some limits can hold together. The example meets
// them at that factor. Unless it's 0, the multipliers are a conflict at every smaller one.
pub data LeastFactor { factor: Number, example: Values, multipliers: List<Number> }

// In an equation, these unknowns stand for constants. The slacks are numbered from 0, and the
// positions follow them.
const one = -1
const factor = -2
const epsilon = -3

// A quantity's value is center + step * (position - factor). The step is its uncertainty, which is
// negated if positions start at the high end.
type Axis { center: Number, step: Number }

// An equation that's solved for its basic variable, which is in no other row and has a negative
// coefficient. The variables that aren't basic in any row are 0.
type Row { basic: Int, equation: Equation }

type Tableau { factor: Number, rows: List<Row> = [], axes: Map<Text, Axis> = Map() }

// An amount of `constant + epsilons * epsilon`.
type Room { constant: Integer, epsilons: Integer }

pub fn propose(limits: [Limit], readings: Readings) -> Proposal {
  require limits.all(limit => limit.has_readings(readings))

  var tableau = Tableau(limits, readings, Number.from_int(1))
  stuck = tableau.repair() else return :example(tableau.values())
  :conflict(tableau.multipliers(stuck))
}

// The limits have to be able to hold together at some factor, and none may be strict.
pub fn least_factor(limits: [Limit], readings: Readings) -> LeastFactor {
  require limits.all(limit => limit.has_readings(readings))

  var tableau = Tableau(limits, readings, Number.from_int(0)), multipliers = List<Number>()

  // Each row that gets stuck shows how far the factor has to rise, and can't get stuck again.
  while tableau.repair() is some(stuck) {
    equation = tableau.rows[stuck].equation
    tableau.factor = ratio(equation.get(one).neg(), equation.get(factor))
    multipliers = tableau.multipliers(stuck)
  }

  example = tableau.values()
  LeastFactor { factor: tableau.factor, example, multipliers }
}

fn Tableau.new(limits: [Limit], readings: Readings, take first_factor: Number) -> Tableau {
  var tableau = Tableau { factor: first_factor }
  for limit in limits { tableau.add_row(limit, readings, limits.size) }
  tableau
}

// Brings every variable into its range, or else returns a row for which that can't be done.
fn Tableau.repair(edit self) -> Int? {
  // Both choices take the lowest variable that will do, so that no state recurs (Bland's rule).
  while @first_row_out_of_range() is some(at) {
    if @is_above_range(@rows[at]) { @reverse_axis(at) }
    entering = @rows[at].first_variable_that_helps() else return at
    @pivot(at, entering)
  }

  none
}

fn Tableau.add_row(edit self, limit: Limit, readings: Readings, first_position: Int) {
  direction = Number.from_int(if limit.relation.is_upper { -1 } else { 1 })
  slack = @rows.size
  var terms: List<(Int, Number)> = [(slack, Number.from_int(-1))]
  var at_centers = limit.bound.mul(direction).neg(), per_factor = Number.from_int(0)
  for quantity, weight in limit.sum.weights {
    gain = weight.mul(direction)

    // A quantity starts at the end that suits the first limit to name it.
    interval = readings.intervals[quantity]
    step = if gain.sign() > 0 { interval.uncertainty().neg() } else { interval.uncertainty() }
    at = @axes.position_or_insert(quantity, Axis { center: interval.center(), step })

    axis = @axes.value_at(at)
    at_centers = at_centers.add(gain.mul(axis.center))
    per_factor = per_factor.sub(gain.mul(axis.step))
    terms.push((first_position + at, gain.mul(axis.step)))
  }

  terms.extend([(one, at_centers), (factor, per_factor)])
  if limit.relation.is_strict { terms.push((epsilon, Number.from_int(-1))) }
  @rows.push(Row { basic: slack, equation: Equation(terms) })
}

fn Tableau.first_row_out_of_range(self) -> Int? {
  var first: Int? = none
  for at, row in @rows {
    if first is some(best) and @rows[best].basic < row.basic { continue }
    if @room_below(row).is_negative() or @is_above_range(row) { first = at }
  }

  first
}

fn Tableau.is_position(self, variable: Int) -> Bool { variable >= @rows.size }

fn Tableau.is_above_range(self, row: Row) -> Bool {
  @is_position(row.basic) and @room_above(row).is_negative()
}

// Measures a row's position from the other end, so that one that was too high is negative.
fn Tableau.reverse_axis(edit self, at: Int) {
  edit axis = @axes.value_at(@rows[at].basic - @rows.size)
  axis.step = axis.step.neg()

  edit row = @rows[at]
  scale = row.scale()
  row.equation.negate()
  row.equation.set(row.basic, scale.neg())
  row.equation.set(factor, row.equation.get(factor).add(scale.mul_int(2)))
}

// Solves a row for another variable, and removes that variable from the other rows.
fn Tableau.pivot(edit self, at: Int, entering: Int) {
  @rows[at].basic = entering
  @rows[at].equation.negate()
  solved = copy @rows[at].equation
  for edit row in @rows {
    if row.basic != entering { row.equation.eliminate(entering, solved) }
  }
}

// A row that nothing can raise to 0 is a contradiction, and its slacks show which limits made it.
fn Tableau.multipliers(self, at: Int) -> List<Number> {
  List.filled_by(@rows.size, slack => ratio(@rows[at].equation.get(slack), Integer.from_int(-1)))
}

fn Tableau.values(self) -> Values {
  spare = @largest_epsilon()
  var values = Values()
  for quantity, axis in @axes { values[quantity] = axis.center.sub(axis.step.mul(@factor)) }
  for row in @rows {
    if not @is_position(row.basic) { continue }
    (room, scale) = (@room_below(row), row.scale().mul(@factor.denominator))
    position = ratio(room.constant, scale).add(ratio(room.epsilons, scale).mul(spare))
    at = row.basic - @rows.size
    edit value = values.value_at(at)
    value = value.add(@axes.value_at(at).step.mul(position))
  }

  values
}

// Returns the largest epsilon, up to 1, that keeps every variable in its range.
fn Tableau.largest_epsilon(self) -> Number {
  var largest = Number.from_int(1)
  for row in @rows {
    largest = @room_below(row).cap(largest)
    if @is_position(row.basic) { largest = @room_above(row).cap(largest) }
  }

  largest
}

// How far a row's basic variable is above 0, times the row's scale and the factor's denominator.
fn Tableau.room_below(self, row: Row) -> Room {
  fixed = row.equation.get(one).mul(@factor.denominator)
  Room {
    constant: fixed.add(row.equation.get(factor).mul(@factor.numerator)),
    epsilons: row.equation.get(epsilon).mul(@factor.denominator),
  }
}

// How far it is below 2 * factor, in the same units.
fn Tableau.room_above(self, row: Row) -> Room {
  (below, width) = (@room_below(row), row.scale().mul(@factor.numerator).mul_int(2))
  Room { constant: width.sub(below.constant), epsilons: below.epsilons.neg() }
}

fn Row.first_variable_that_helps(self) -> Int? {
  @equation.coefficients
    .filter_map((unknown, coefficient) => if unknown >= 0 and not coefficient.negative {
      unknown
    } else {
      none
    })
    .min()
}

fn Row.scale(self) -> Integer { @equation.get(@basic).neg() }

fn Room.is_negative(self) -> Bool {
  if @constant.is_zero() { @epsilons.negative } else { @constant.negative }
}

// Lowers a value for epsilon, if it would make this room negative.
fn Room.cap(self, wanted: Number) -> Number {
  if @epsilons.negative { wanted.min(ratio(@constant, @epsilons.neg())) } else { wanted }
}

fn ratio(numerator: Integer, denominator: Integer) -> Number {
  Number.from_ratio(numerator, denominator) else panic("the denominator isn't 0")
}
