// Grades things from measurements that have error ranges, in exact arithmetic.
//
// Build a `Scale` from grades and their limits, add each measurement to some `Readings`, and call
// `scale.assess(readings)`. The `Assessment` says which grades are certain, possible or excluded,
// and gives the verdict, the borderline limits and the precision that would settle them. Given
// some `Method`s, it plans the cheapest measurements that would settle the verdict. For a report,
// numbers, borderline limits and precisions have a `rounded_text`.

pub module

import ./src/assessment
import ./src/borderline
import ./src/fraction
import ./src/grade
import ./src/interval
import ./src/limit
import ./src/number
import ./src/outcomes
import ./src/planning/method
import ./src/planning/plan
import ./src/precision
import ./src/readings
import ./src/scale
import ./src/sum

pub type Number = number.Number
pub type BadNumber = number.BadNumber
pub type BadPlaces = number.BadPlaces

pub type Interval = interval.Interval
pub type EmptyInterval = interval.EmptyInterval
pub type Readings = readings.Readings
pub type Inconsistent = readings.Inconsistent
pub type Unmeasured = readings.Unmeasured
pub type Values = readings.Values

pub type Sum = sum.Sum
pub type Limit = limit.Limit
pub type Relation = limit.Relation
pub type Grade = grade.Grade
pub type Scale = scale.Scale
pub type DuplicateGrade = scale.DuplicateGrade

pub type Assessment = assessment.Assessment
pub type Finding = assessment.Finding
pub type Standing = limit.Standing
pub type Policy = assessment.Policy
pub type Outcomes = outcomes.Outcomes
pub type Borderline = borderline.Borderline
pub type Precision = precision.Precision

pub type Method = method.Method
pub type BadMethod = method.BadMethod
pub type MethodFlaw = method.MethodFlaw
pub type PlanAnswer = plan.PlanAnswer
pub type Plan = plan.Plan
pub type Conclusion = plan.Conclusion
pub type UnknownGrade = plan.UnknownGrade

// Only claims use this. It's the value of a Number.
pub type Fraction = fraction.Fraction
