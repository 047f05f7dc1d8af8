// Builds large scales from the usual kinds of limit, and expects each to be answered in seconds. A
// part's true values are planted, so that the answers can be checked too.
import grading { Grade, Interval, Limit, Number, Readings, Scale, Sum, Values }
import random { Rng }
import ./support/undecided { check_undecided }

// What a limit is on: each quantity, its difference from the one before or from the first, the
// total of each ten in a row, or the total of them all. Each kind has to cope with this many
// quantities.
table Kind     | quantities: Size {
  single       | 10_000
  step         | 500
  offset       | 500
  moving_total | 500
  total        | 10_000
}

fn main() {
  var rng = random.new(1)
  run_each_pair(edit rng)
  run_overlapping_grades(edit rng)
}

fn run_each_pair(edit rng: Rng) {
  for at, first in Kind.all {
    for second in Kind.all[at..] {
      truth = draw_truth(edit rng, min(first.quantities, second.quantities))
      limits = tolerances(edit rng, first, truth) + tolerances(edit rng, second, truth)
      _ = check_undecided(
        "{first} and {second}",
        Scale([Grade { name: "pass", limits }]),
        measure(edit rng, truth),
      )
    }
  }
}

// The better grade has one more limit, and the rest are the other's, or looser ones in any order.
fn run_overlapping_grades(edit rng: Rng) {
  for kind in Kind.all {
    truth = draw_truth(edit rng, min(kind.quantities, 2000))
    common = tolerances(edit rng, kind, truth)
    var loosened = common.map(limit => loosen(limit, thousandths(rng.below(2))))
    rng.shuffle(edit loosened)

    // The center of the finish meets its limit, so it takes a search to miss the better grade.
    var readings = measure(edit rng, truth)
    readings.add("finish", Interval(Number("0"), Number("2")))
    finish = Limit(Sum.of("finish"), :under, Number("1.5"))
    for (title, limits) in [("the same", common), ("looser", loosened)] {
      grades = [
        Grade { name: "fine", limits: limits + [copy finish] },
        Grade { name: "pass", limits: copy common },
      ]
      _ = check_undecided("{kind}, and {title} in a better grade", Scale(grades), readings)
    }
  }
}

fn loosen(limit: Limit, amount: Number) -> Limit {
  bound = if limit.relation.is_upper { limit.bound.add(amount) } else { limit.bound.sub(amount) }
  Limit { ..limit, bound }
}

fn draw_truth(edit rng: Rng, quantities: Size) -> Values {
  var truth = Values()
  for n in 0..quantities { truth["q{n}"] = thousandths(10_000 + rng.below(1000)) }
  truth
}

// Each reading is 0.05 either way, from a center that's up to 0.04 off.
fn measure(edit rng: Rng, truth: Values) -> Readings {
  var readings = Readings()
  for quantity, value in truth {
    center = value.add(thousandths(rng.below(81) - 40))
    readings.add(quantity, Interval.around(center, thousandths(50)))
  }

  readings
}

// Each sum may be from 0.01 to 0.03 off its true value.
fn tolerances(edit rng: Rng, kind: Kind, truth: Values) -> List<Limit> {
  var limits = List<Limit>()
  for sum in sums(kind, truth.size) {
    value = sum.evaluate(truth)
    limits.push(Limit(sum, :at_least, value.sub(thousandths(rng.below(21) + 10))))
    limits.push(Limit(sum, :under, value.add(thousandths(rng.below(21) + 10))))
  }

  limits
}

fn sums(kind: Kind, quantities: Size) -> List<Sum> {
  match kind {
    :single => List.filled_by(quantities, n => Sum.of("q{n}"))
    :step => List.filled_by(quantities - 1, n => difference(n + 1, n))
    :offset => List.filled_by(quantities - 1, n => difference(n + 1, 0))
    :moving_total => List.filled_by(quantities - 9, n => total(n, 10))
    :total => [total(0, quantities)]
  }
}

fn difference(n: Int, from: Int) -> Sum { Sum.of("q{n}").plus("q{from}", Number("-1")) }

fn total(from: Int, count: Size) -> Sum {
  var sum = Sum()
  for n in from..from + count { sum.add("q{n}", Number("1")) }
  sum
}

fn thousandths(n: Int) -> Number { Number("{n}e-3") }
