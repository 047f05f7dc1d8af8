// Linear equations with whole coefficients, which are the rows of the simplex method.
import big { Integer, Nat }
import ./number { Number, common_denominator, exact_quotient }

// Says that the sum of each unknown times its coefficient is 0. Unknowns are numbered, and those
// whose coefficient is 0 are left out.
pub type Equation { pub readonly coefficients: Map<Int, Integer> }

// Multiplies through by whatever makes the coefficients whole.
pub fn Equation.new(terms: [(Int, Number)]) -> Equation {
  scale = common_denominator(terms.map(((_, number)) => number))
  var equation = Equation { coefficients: Map() }
  for (unknown, number) in terms { equation.set(unknown, number.numerator_over(scale)) }
  equation
}

pub fn Equation.get(self, unknown: Int) -> Integer {
  @coefficients.get(unknown) else Integer.from_int(0)
}

pub fn Equation.set(edit self, unknown: Int, take coefficient: Integer) {
  if coefficient.is_zero() {
    _ = @coefficients.swap_remove(unknown)
  } else {
    @coefficients[unknown] = coefficient
  }
}

pub fn Equation.negate(edit self) {
  for _, edit coefficient in @coefficients { coefficient = coefficient.neg() }
}

// Removes an unknown by adding a multiple of the other equation, in which its coefficient has to be
// negative. Unknowns that the other equation lacks keep their signs.
pub fn Equation.eliminate(edit self, unknown: Int, other: Equation) {
  (own_factor, other_factor) = (other.get(unknown).neg(), @get(unknown))
  for _, edit coefficient in @coefficients { coefficient = coefficient.mul(own_factor) }
  for each, coefficient in other.coefficients {
    @set(each, @get(each).add(coefficient.mul(other_factor)))
  }

  // Without this, the coefficients would double in length at each step.
  var common = Nat.zero()
  for _, coefficient in @coefficients { common = coefficient.magnitude.gcd(common) }
  factor = common.to_integer()
  for _, edit coefficient in @coefficients { coefficient = exact_quotient(coefficient, factor) }
}
