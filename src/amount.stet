// Numbers that may be a hair above or below another, which is how the solver keeps strict limits.
import ./number { Number }

// This is `constant + epsilons * epsilon`, where epsilon is smaller than any positive number.
pub data Amount { constant: Number, epsilons: Number }

pub fn Amount.new(
  take constant: Number = Number.from_int(0),
  take epsilons: Number = Number.from_int(0),
) -> Amount {
  Amount { constant, epsilons }
}

pub fn Amount.add(self, other: Amount) -> Amount {
  Amount(@constant.add(other.constant), @epsilons.add(other.epsilons))
}

pub fn Amount.sub(self, other: Amount) -> Amount {
  Amount(@constant.sub(other.constant), @epsilons.sub(other.epsilons))
}

pub fn Amount.mul(self, factor: Number) -> Amount {
  Amount(@constant.mul(factor), @epsilons.mul(factor))
}

pub fn Amount.div(self, divisor: Number) -> Amount {
  @mul(Number.from_int(1).div(divisor) else panic("the divisor isn't 0"))
}

// Returns -1, 0 or 1, as a Number's does.
pub fn Amount.compare(self, other: Amount) -> Int {
  order = @constant.compare(other.constant)
  if order != 0 { order } else { @epsilons.compare(other.epsilons) }
}

pub fn Amount.sign(self) -> Int { @compare(Amount()) }

// Returns what this comes to if epsilon has a real value.
pub fn Amount.at(self, epsilon: Number) -> Number { @constant.add(@epsilons.mul(epsilon)) }

// Lowers a value for epsilon, if it would make this amount negative.
pub fn Amount.cap(self, epsilon: Number) -> Number {
  if @epsilons.sign() >= 0 { return epsilon }
  epsilon.min(@constant.div(@epsilons.neg()) else panic("a negative number isn't 0"))
}
