// Compares plans with a slow model that tries every set of the methods. It narrows the readings
// itself, and judges each set by its possible outcomes.
import grading {
  Conclusion, Grade, Interval, Limit, Method, Number, Plan, PlanAnswer, Readings, Relation, Scale,
  Sum,
}
import random { Rng }
import ../src/drawn { draw_number, draw_readings, draw_scale, draw_values }
import ../src/shorthand { measured }

fn model_answer(scale: Scale, readings: Readings, methods: [Method], target: Int?) -> PlanAnswer {
  var best: Plan? = none
  for subset in subsets_of(methods) {
    var cost = Number("0")
    for method in subset { cost = cost.add(method.cost) }
    if best is some(plan) and (cost.compare(plan.cost), subset.size) >= (0, plan.methods.size) {
      continue
    }

    conclusion = conclusion_from(scale, followed(readings, subset), target) else continue
    best = Plan { methods: subset, cost, conclusion }
  }

  plan = best else return :no_plan(scale.assess(followed(readings, methods)).borderline())
  :plan(plan)
}

// Of any two, the first has the earliest method that only one of them has.
fn subsets_of(methods: [Method]) -> List<List<Method>> {
  first = methods.first() else return [[]]
  rest = subsets_of(methods[1..])
  rest.map(subset => [first] + subset) + rest
}

fn followed(readings: Readings, methods: [Method]) -> Readings {
  var after = Readings()
  for quantity, interval in readings.intervals {
    var least = interval.uncertainty()
    for method in methods {
      if method.uncertainties.get(quantity) is some(given) { least = least.min(given) }
    }

    after.add(quantity, Interval.around(interval.center(), least))
  }

  after
}

fn conclusion_from(scale: Scale, readings: Readings, target: Int?) -> Conclusion? {
  outcomes = scale.outcomes(readings)
  var all = outcomes.grades.map(name => conclusion_for(name, scale, target))
  if outcomes.may_miss_all {
    all.push(if target is none { :no_grade } else { :misses_target })
  }

  if all.all(each => each == all[0]) { all[0] } else { none }
}

fn conclusion_for(outcome: Str, scale: Scale, target: Int?) -> Conclusion {
  rank = target else return :grade(outcome)
  is_earned = scale.grades[..rank + 1].any(grade => grade.name == outcome)
  if is_earned { :earns_target } else { :misses_target }
}

fn expect_same_as_model(edit rng: Rng, scale: Scale, readings: Readings, methods: [Method]) {
  (assessment, target) = (scale.assess(readings), rng.below(scale.grades.size))
  expect assessment.plan(methods) == model_answer(scale, readings, methods, none)
  expect assessment.plan(methods, target: scale.grades[target].name)
    == model_answer(scale, readings, methods, target)
}

fn draw_one_of<T: Copy>(edit rng: Rng, choices: [T]) -> T { choices[rng.below(choices.size)] }

// Each uncertainty is a few sixths of the present one, and may be 0 or coarser than that.
fn draw_methods(edit rng: Rng, costs: [Number], readings: Readings) -> List<Method> {
  var methods = List<Method>()
  for at, cost in costs {
    var method = Method("m{at}", cost)
    for _ in 0..=rng.below(2) {
      quantity = draw_one_of(edit rng, readings.intervals.keys())
      sixths = draw_one_of(edit rng, [0, 1, 1, 2, 2, 3, 4, 7])
      share = Number("{sixths}/6")
      method = method.measuring(quantity, readings.intervals[quantity].uncertainty().mul(share))
    }

    methods.push(method)
  }

  methods
}

// The costs are small whole numbers, so they often tie.
fn draw_costs(edit rng: Rng, count: Size, most: Size) -> List<Number> {
  List.filled_by(count, _ => Number.from_int(rng.below(most + 1)))
}

fn draw_sum(edit rng: Rng, quantities: [Text], weights: [Int]) -> Sum {
  var sum = Sum()
  for quantity in quantities {
    sum.add(quantity, Number.from_int(draw_one_of(edit rng, weights)))
  }

  sum
}

fn draw_short_limit(edit rng: Rng) -> Limit {
  sum = draw_sum(edit rng, ["x", "y", "z"], [-1, 0, 1])
  relation = draw_one_of(edit rng, Relation.all)
  Limit(sum, relation, Number.from_int(rng.below(15) - 7))
}

test "plans are the model's where costs tie and ranges end on bounds" {
  var rng = random.new(each(0..200))
  grades = List.filled_by(3, at => Grade {
    name: "{at}",
    limits: List.filled_by(rng.below(2) + 1, _ => draw_short_limit(edit rng)),
  })

  readings = measured("x -6 6, y -6 6, z -5 7")
  costs = draw_costs(edit rng, 6, most: 2)
  methods = draw_methods(edit rng, costs, readings)
  expect_same_as_model(edit rng, Scale(grades), readings, methods)
}

test "plans are the model's for decimals and fractions" (seed: u32) {
  var rng = random.new(seed)
  readings = draw_readings(edit rng, rng.below(4) + 1)
  tied = draw_values(edit rng, readings.with_uncertainty_times(Number("1/3")))
  scale = draw_scale(edit rng, readings, tied)
  costs = List.filled_by(rng.below(6), _ => draw_number(edit rng).abs())
  methods = draw_methods(edit rng, costs, readings)
  expect_same_as_model(edit rng, scale, readings, methods)
}

// One in four is a tolerance on one quantity. The rest bound one of the sums, 10 to 25 from zero.
fn draw_long_limit(edit rng: Rng, quantities: [Text], sums: [Sum]) -> Limit {
  relation = draw_one_of(edit rng, Relation.all)
  if rng.below(4) == 0 {
    quantity = draw_one_of(edit rng, quantities)
    return Limit(Sum.of(quantity), relation, Number.from_int(rng.below(11) - 5))
  }

  sum = draw_one_of(edit rng, sums)
  side = draw_one_of(edit rng, [-1, 1])
  Limit(sum, relation, Number.from_int(side * (rng.below(16) + 10)))
}

test "plans are the model's for long sums, which grades may share or mix with tolerances" {
  var rng = random.new(each(0..150))
  readings = measured("a -6 6, b -6 6, c -6 6, d -6 6, e -5 7")
  quantities = readings.intervals.keys()
  sums = List.filled_by(2, _ => draw_sum(edit rng, quantities, [-1, 0, 1, 1, 2]))
  grades = List.filled_by(rng.below(3) + 1, at => Grade {
    name: "{at}",
    limits: List.filled_by(rng.below(3) + 1, _ => draw_long_limit(edit rng, quantities, sums)),
  })

  costs = draw_costs(edit rng, 7, most: 3)
  methods = draw_methods(edit rng, costs, readings)
  expect_same_as_model(edit rng, Scale(grades), readings, methods)
}
