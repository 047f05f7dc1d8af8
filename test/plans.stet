// Makes the plans that are required to take under 10 s each, and prints their times.
import grading { Assessment, Grade, Interval, Limit, Method, Number, Readings, Scale, Sum }
import random { Rng }
import ./planning/timing { check, timed }

// Each element's weight in the carbon equivalent, and its reading.
table Element | weight: Str | center: Str | uncertainty: Str {
  carbon      | "1"         | "0.17"      | "0.01"
  manganese   | "1/6"       | "1.35"      | "0.03"
  chromium    | "1/5"       | "0.1"       | "0.01"
  molybdenum  | "1/5"       | "0.02"      | "0.005"
  vanadium    | "1/5"       | "0.005"     | "0.005"
  nickel      | "1/15"      | "0.1"       | "0.01"
  copper      | "1/15"      | "0.21"      | "0.02"
}

fn main() {
  fine = List.filled_by(100, n => "fine {n}")
  check("the fine gauges", part("9.98"), gauges("250"), fine, "200", :grade("pass"))
  check("the machine", part("9.98"), gauges("200"), ["machine"], "200", :grade("pass"))
  check("one gauge", part("10.02"), gauges("250"), ["finest 40"], "3", :no_grade)

  var rng = random.new(1)
  for breadth in 1..=7 {
    for coarsest in [60, 90] {
      methods = evenly_priced(edit rng, breadth, coarsest)
      _ = timed("20 methods of {breadth} elements, to {coarsest}%", heat(), methods)
    }
  }
}

fn part(center_of_q40: Str) -> Assessment {
  var readings = Readings(), limits = List<Limit>()
  for n in 0..100 {
    center = Number(if n == 40 { center_of_q40 } else { "9.98" })
    readings.add("q{n}", Interval.around(center, Number("0.05")))
    limits.push(Limit(Sum.of("q{n}"), :at_most, Number("10")))
  }

  Scale([Grade { name: "pass", limits }]).assess(readings)
}

fn gauges(machine_cost: Str) -> List<Method> {
  var methods = List<Method>(), machine = Method("machine", Number(machine_cost))
  for n in 0..100 {
    methods.push(Method("coarse {n}", Number("1")).measuring("q{n}", Number("0.03")))
    methods.push(Method("fine {n}", Number("2")).measuring("q{n}", Number("0.02")))
    methods.push(Method("finest {n}", Number("3")).measuring("q{n}", Number("0.01")))
    machine = machine.measuring("q{n}", Number("0.01"))
  }

  methods + [machine]
}

fn heat() -> Assessment {
  var readings = Readings(), equivalent = Sum()
  for element in Element.all {
    readings.add(element.name, Interval.around(Number(element.center), Number(element.uncertainty)))
    equivalent.add(element.name, Number(element.weight))
  }

  Scale([
    Grade { name: "weldable", limits: [Limit(equivalent, :at_most, Number("0.45"))] },
    Grade { name: "preheat", limits: [Limit(equivalent, :at_most, Number("0.52"))] },
    Grade { name: "reject" },
  ]).assess(readings)
}

// Each method costs just what it takes off the sum's uncertainty, so none is a bargain, and many
// plans nearly tie. It leaves each of its elements with up to `coarsest` percent of its
// uncertainty.
fn evenly_priced(edit rng: Rng, breadth: Size, coarsest: Int) -> List<Method> {
  var methods = List<Method>()
  for n in 0..20 {
    var method = Method("{n}", Number("0"))
    for step in 0..breadth {
      element = Element.all[(n + step * (n / 7 + 1)) % 7]
      present = Number(element.uncertainty)
      left = present.mul(Number("{rng.below(coarsest * 10_000)}e-6"))
      method.cost = method.cost.add(present.sub(left).mul(Number(element.weight)))
      method = method.measuring(element.name, left)
    }

    methods.push(method)
  }

  methods
}
