// Assesses scales that are far larger than one that's written by hand, and prints each one's time.
import grading { Grade, Interval, Limit, Number, Readings, Scale, Sum }
import random
import ./support/timing { check_answer, timed }
import ./support/undecided { check_undecided }

fn main() {
  one_long_sum(10_000)
  mean_within_a_band(50_000)
  many_tolerances(20_000)
  moving_totals(1000)
  shared_tolerances(2000)
  many_bins(100)
  bins_and_scrap(1000)
  many_nested_grades(100)
  tangled_limits(30)
}

fn tolerances(count: Size) -> List<Limit> {
  var limits = List<Limit>()
  for n in 0..count {
    limits.push(Limit(Sum.of("q{n}"), :over, Number("-0.5")))
    limits.push(Limit(Sum.of("q{n}"), :under, Number("0.25")))
  }

  limits
}

fn many_tolerances(count: Size) {
  run("{count} tolerances", [Grade { name: "pass", limits: tolerances(count) }], around_zero(count))
}

// The two grades differ only in their last limit.
fn shared_tolerances(count: Size) {
  grades = List.filled_by(2, n => Grade {
    name: "{n}",
    limits: tolerances(count) + [Limit(Sum.of("q{count}"), :under, Number("{n}/2"))],
  })

  run("2 grades that share {count} tolerances", grades, around_zero(count + 1))
}

fn one_long_sum(count: Size) {
  var sum = Sum()
  for n in 0..count { sum.add("q{n}", Number("{n}e-2")) }
  grade = Grade { name: "pass", limits: [Limit(sum, :under, Number("7"))] }
  run("a sum of {count}", [grade], around_zero(count))
}

fn mean_within_a_band(count: Size) {
  var mean = Sum()
  for n in 0..count { mean.add("q{n}", Number("1/{count}")) }
  limits = [Limit(mean, :at_least, Number("0.1")), Limit(mean, :at_most, Number("0.2"))]
  run("a mean of {count}", [Grade { name: "pass", limits }], around_zero(count))
}

// The total of each ten quantities in a row has to be within a band.
fn moving_totals(count: Size) {
  var limits = List<Limit>()
  for first in 0..=count - 10 {
    var total = Sum()
    for n in first..first + 10 { total.add("q{n}", Number("1")) }
    limits.push(Limit(total, :at_least, Number("0.1")))
    limits.push(Limit(total, :at_most, Number("0.2")))
  }

  run("moving totals of {count}", [Grade { name: "pass", limits }], around_zero(count))
}

fn many_bins(count: Size) {
  grades = List.filled_by(count, n => {
    from = Limit(Sum.of("q0"), :at_least, Number("{2 * n - count}/{2 * count}"))
    to = Limit(Sum.of("q0"), :under, Number("{2 * n + 2 - count}/{2 * count}"))
    Grade { name: "{n}", limits: [from, to] }
  })

  run("{count} bins", grades, around_zero(1))
}

// The bins cover the reading between them, so the cautious verdict has to rule out scrap. It's
// required to do that for 1,000 bins within 10 s.
fn bins_and_scrap(count: Size) {
  bins = List.filled_by(count, n => {
    from = Limit(Sum.of("x"), :at_least, Number.from_int(n))
    to = Limit(Sum.of("x"), :under, Number.from_int(n + 1))
    Grade { name: "b{n}", limits: [from, to] }
  })

  (title, scale) = ("{count} bins and scrap", Scale(bins + [Grade { name: "scrap" }]))
  var readings = Readings()
  readings.add("x", Interval(Number("0.5"), Number("{count - 1}.5")))

  verdict = timed(title, 10s, () => scale.assess(readings).verdict(:cautious))
  check_answer(title, verdict == "b{count - 1}")
}

fn many_nested_grades(count: Size) {
  grades = List.filled_by(count, n => {
    limits = List.filled_by(5, q => Limit(Sum.of("q{q}"), :under, Number("{n}/{count}")))
    Grade { name: "{n}", limits }
  })

  run("{count} nested grades", grades, around_zero(5))
}

// Every limit names every quantity, and is only just met at one hidden point.
fn tangled_limits(count: Size) {
  var rng = random.new(1), limits = List<Limit>()
  hidden = List.filled_by(count, _ => rng.below(199) - 99)
  for _ in 0..2 * count {
    var sum = Sum(), total = 0
    for n, hundredths in hidden {
      weight = rng.below(199) - 99
      sum.add("q{n}", Number.from_int(weight))
      total += weight * hundredths
    }

    limits.push(Limit(sum, :under, Number("{total + 1}e-2")))
  }

  run(
    "{limits.size} limits on {count} quantities",
    [Grade { name: "pass", limits }],
    around_zero(count),
  )
}

fn around_zero(count: Size) -> Readings {
  var readings = Readings()
  for n in 0..count { readings.add("q{n}", Interval(Number("-1"), Number("1"))) }
  readings
}

// Every grade here could go either way, and so could each of its limits.
fn run(title: Str, grades: List<Grade>, readings: Readings) {
  borderline = check_undecided(title, Scale(grades), readings)
  check_answer(title, borderline == grades.sum(grade => grade.limits.size))
}
