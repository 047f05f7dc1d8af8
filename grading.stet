// Grades things from measurements that have error ranges.

pub module

import ./src/fraction
import ./src/number

pub type Number = number.Number
pub type BadNumber = number.BadNumber

// Only claims use this. It's the value of a Number.
pub type Fraction = fraction.Fraction
