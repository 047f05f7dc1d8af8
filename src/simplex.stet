// Looks for values that meet several limits at once, by the simplex method in exact arithmetic.
// Nothing here is proved. It only proposes an answer, with the evidence for a caller to check.
//
// Each limit has a variable for its slack, which mustn't be negative, and each quantity has one for
// its position in its interval, from 0 to 1. A strict limit has to be met with some room to spare,
// called epsilon, which counts as smaller than any positive number until the search ends.
import big { Integer }
import ./equation { Equation }
import ./limit { Limit }
import ./number { Number }
import ./readings { Readings, Values }

// An example has values for the quantities that the limits name. A conflict has a multiplier for
// each limit, such that their consequence is excluded.
pub type Proposal = example(Values) | conflict(List<Number>)

// In an equation, these two unknowns stand for constants. The slacks are numbered from 0, and the
// positions follow them.
const one = -1
const epsilon = -2

// A quantity's value is start + span * position. The span is negative if it starts at the high end.
type Axis { start: Number, span: Number }

// An equation that's solved for its basic variable, which is in no other row and has a negative
// coefficient. The variables that aren't basic in any row are 0.
type Row { basic: Int, equation: Equation }

type Tableau { rows: List<Row> = [], axes: Map<Text, Axis> = Map() }

// An amount of `constant + epsilons * epsilon`.
type Room { constant: Integer, epsilons: Integer }

// Each quantity that the limits name has to have a reading.
pub fn propose(limits: [Limit], readings: Readings) -> Proposal {
  var tableau = Tableau {}
  for limit in limits { tableau.add_row(limit, readings, limits.size) }

  // Both choices take the lowest variable that will do, so that no state recurs (Bland's rule).
  loop {
    at = tableau.first_row_out_of_range() else return :example(tableau.values())
    if tableau.is_above_range(tableau.rows[at]) { tableau.reverse_axis(at) }
    entering =
      tableau.rows[at].first_variable_that_helps() else return :conflict(tableau.multipliers(at))
    tableau.pivot(at, entering)
  }
}

fn Tableau.add_row(edit self, limit: Limit, readings: Readings, first_position: Int) {
  direction = Number.from_int(if limit.relation.is_upper { -1 } else { 1 })
  slack = @rows.size
  var terms: List<(Int, Number)> = [(slack, Number.from_int(-1))]
  var constant = limit.bound.mul(direction).neg()
  for quantity, weight in limit.sum.weights {
    gain = weight.mul(direction)

    // A quantity starts at the end that suits the first limit to name it.
    interval = readings.intervals[quantity]
    (start, end) = if gain.sign() > 0 {
      (interval.high, interval.low)
    } else {
      (interval.low, interval.high)
    }

    at = @axes.position_or_insert(quantity, Axis { start, span: end.sub(start) })
    axis = @axes.value_at(at)
    constant = constant.add(gain.mul(axis.start))
    terms.push((first_position + at, gain.mul(axis.span)))
  }

  terms.push((one, constant))
  if limit.relation.is_strict { terms.push((epsilon, Number.from_int(-1))) }
  @rows.push(Row { basic: slack, equation: Equation(terms) })
}

fn Tableau.first_row_out_of_range(self) -> Int? {
  var first: Int? = none
  for at, row in @rows {
    if first is some(best) and @rows[best].basic < row.basic { continue }
    if row.room_below().is_negative() or @is_above_range(row) { first = at }
  }

  first
}

fn Tableau.is_position(self, variable: Int) -> Bool { variable >= @rows.size }

fn Tableau.is_above_range(self, row: Row) -> Bool {
  @is_position(row.basic) and row.room_above().is_negative()
}

// Measures a row's position from the other end, so that one that was above 1 is below 0.
fn Tableau.reverse_axis(edit self, at: Int) {
  edit axis = @axes.value_at(@rows[at].basic - @rows.size)
  axis = Axis { start: axis.start.add(axis.span), span: axis.span.neg() }

  edit row = @rows[at]
  (room, scale) = (row.room_above(), row.scale())
  row.equation.negate()
  row.equation.set(row.basic, scale.neg())
  row.equation.set(one, room.constant)
}

// Solves a row for another variable, and removes that variable from the other rows.
fn Tableau.pivot(edit self, at: Int, entering: Int) {
  @rows[at].basic = entering
  @rows[at].equation.negate()
  solved = copy @rows[at].equation
  for edit row in @rows {
    if row.basic != entering { row.equation.eliminate(entering, solved) }
  }
}

// A row that nothing can raise to 0 is a contradiction, and its slacks show which limits made it.
fn Tableau.multipliers(self, at: Int) -> List<Number> {
  List.filled_by(@rows.size, slack => ratio(@rows[at].equation.get(slack), Integer.from_int(-1)))
}

fn Tableau.values(self) -> Values {
  spare = @largest_epsilon()
  var values = Values()
  for quantity, axis in @axes { values[quantity] = axis.start }
  for row in @rows {
    if not @is_position(row.basic) { continue }
    (at, room) = (row.basic - @rows.size, row.room_below())
    position = ratio(room.constant, row.scale()).add(ratio(room.epsilons, row.scale()).mul(spare))
    axis = @axes.value_at(at)
    values[@axes.key_at(at)] = axis.start.add(axis.span.mul(position))
  }

  values
}

// Returns the largest epsilon, up to 1, that keeps every variable in its range.
fn Tableau.largest_epsilon(self) -> Number {
  var largest = Number.from_int(1)
  for row in @rows {
    largest = row.room_below().cap(largest)
    if @is_position(row.basic) { largest = row.room_above().cap(largest) }
  }

  largest
}

fn Row.first_variable_that_helps(self) -> Int? {
  @equation.coefficients
    .filter_map((unknown, coefficient) => if unknown >= 0 and not coefficient.negative {
      unknown
    } else {
      none
    })
    .min()
}

fn Row.scale(self) -> Integer { @equation.get(@basic).neg() }

// How far the basic variable is above 0, times the row's scale.
fn Row.room_below(self) -> Room {
  Room { constant: @equation.get(one), epsilons: @equation.get(epsilon) }
}

// How far the basic variable is below 1, times the row's scale.
fn Row.room_above(self) -> Room {
  Room { constant: @scale().sub(@equation.get(one)), epsilons: @equation.get(epsilon).neg() }
}

fn Room.is_negative(self) -> Bool {
  if @constant.is_zero() { @epsilons.negative } else { @constant.negative }
}

// Lowers a value for epsilon, if it would make this room negative.
fn Room.cap(self, wanted: Number) -> Number {
  if @epsilons.negative { wanted.min(ratio(@constant, @epsilons.neg())) } else { wanted }
}

fn ratio(numerator: Integer, denominator: Integer) -> Number {
  Number.from_ratio(numerator, denominator) else panic("the denominator isn't 0")
}
