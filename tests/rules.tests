// Tries the package's rules on generated scales, through the names that a user sees.
import grading { Grade, Relation, Scale, Standing }
import random
import ../src/drawn { draw_readings, draw_scale, draw_values }
import ../src/shorthand { SmallLimit, SmallReadings }
import ./advice { expect_true_advice }
import ./model { can_happen }

// The model's time is exponential in these sizes.
type Limits = List<SmallLimit> where it.size <= 3
type Grades = List<Limits> where it.size <= 3

fn scale_of(grades: [List<SmallLimit>]) -> Scale {
  var built = List<Grade>()
  for at, limits in grades {
    built.push(Grade { name: "{at}", limits: limits.map(limit => limit.build()) })
  }

  Scale(built)
}

fn expect_same_as_model(grades: [List<SmallLimit>], readings: SmallReadings) {
  var standings = List<Standing>(), outcomes = List<Text>()
  for at, limits in grades {
    (may_pass, may_fail) = (can_happen(limits, [], readings), can_happen([], [limits], readings))
    standings.push(if not may_pass { :excluded } else if may_fail { :possible } else { :certain })
    if can_happen(limits, grades[..at], readings) { outcomes.push("{at}") }
  }

  may_miss_all = can_happen([], grades, readings)
  worst = if may_miss_all { none } else { outcomes.last() }

  assessment = scale_of(grades).assess(readings.build())
  expect assessment.findings.map(finding => finding.standing) == standings
  expect assessment.verdict(:cautious) == worst
  expect "{assessment.rank(:cautious)}" == (worst else "{grades.size}")
  expect assessment.verdict(:lenient)
    == standings.find_where(each => each != :excluded).map(at => "{at}")

  found = scale_of(grades).outcomes(readings.build())
  expect found.grades == outcomes and found.may_miss_all == may_miss_all
}

fn expect_borderline_as_in_model(limits: List<SmallLimit>, readings: SmallReadings) {
  open = if can_happen(limits, [], readings) {
    limits.filter(limit => can_happen([], [[limit]], readings))
  } else {
    []
  }

  borderline = scale_of([limits]).assess(readings.build()).borderline()
  expect borderline.map(each => each.limit) == open.map(limit => limit.build())
}

fn expect_rules(grades: [List<SmallLimit>], readings: SmallReadings) {
  expect_same_as_model(grades, readings)
  expect_true_advice(scale_of(grades), readings.build())
  for limits in grades { expect_borderline_as_in_model(limits, readings) }
}

test "the rules hold at ties, zeros and empty lists" (grades: Grades, readings: SmallReadings) {
  expect_rules(grades.map(limits => copy limits[..]), readings)
}

test "the advice for a limit on its own is just enough" (limit: SmallLimit, ends: SmallReadings) {
  expect_true_advice(scale_of([[limit]]), ends.build())
}

// Generated values lean toward 0, so few of those cases leave several grades open.
test "the rules hold on scales that are mostly undecided" {
  var rng = random.new(each(0..300)), grades = List<List<SmallLimit>>()
  for _ in 0..3 { grades.push(List.filled_by(3, _ => random_limit(edit rng))) }
  var readings = SmallReadings { ends: [(0, 0); 3] }
  for edit ends in readings.ends { ends = (-rng.below(4), rng.below(4)) }
  expect_rules(grades, readings)
}

// Grades of one limit each are wide enough that a few of them often leave no value out.
test "the rules hold on scales whose open grades cover the readings between them" {
  var rng = random.new(each(0..300))
  grades = List.filled_by(5, _ => List.filled_by(1, _ => random_limit(edit rng)))
  expect_rules(grades, SmallReadings { ends: [(-1, 1), (-1, 1), (0, rng.below(2))] })
}

fn random_limit(edit rng: random.Rng) -> SmallLimit {
  SmallLimit {
    weights: [rng.below(7) - 3, rng.below(7) - 3, rng.below(7) - 3],
    relation: Relation.all[rng.below(4)],
    bound: rng.below(7) - 3,
  }
}

test "the rules hold for decimals and fractions, on up to six quantities" (seed: u32) {
  var rng = random.new(seed)
  readings = draw_readings(edit rng, rng.below(6) + 1)
  truth = draw_values(edit rng, readings)
  scale = draw_scale(edit rng, readings, truth)
  for finding in scale.assess(readings).findings {
    is_met = finding.grade.limits.all(limit => limit.is_met(truth))
    expect finding.standing != if is_met { :excluded } else { :certain }
  }

  outcomes = scale.outcomes(readings)
  match scale.grades.first_where(grade => grade.limits.all(limit => limit.is_met(truth))) {
    some(earned) => expect outcomes.grades.has(earned.name)
    none => expect outcomes.may_miss_all
  }

  expect_true_advice(scale, readings)
}
