// Makes the plans that are required to take under 10 s each, and prints their times.
import grading { Assessment, Grade, Interval, Limit, Method, Number, Readings, Scale, Sum }
import random { Rng }
import ./support/job { Job, numbered, timed_plan }

// Each element's weight in the carbon equivalent, and its reading.
table Element | weight: Str | center: Str | uncertainty: Str {
  carbon      | "1"         | "0.17"      | "0.01"
  manganese   | "1/6"       | "1.35"      | "0.03"
  chromium    | "1/5"       | "0.1"       | "0.01"
  molybdenum  | "1/5"       | "0.02"      | "0.005"
  vanadium    | "1/5"       | "0.005"     | "0.005"
  nickel      | "1/15"      | "0.1"       | "0.01"
  copper      | "1/15"      | "0.21"      | "0.02"
}

fn main() {
  with_machine("250").check("the fine gauges", numbered("fine q", 100), "200")
  with_machine("200").check("the machine", ["machine"], "200")

  var oversize = with_machine("250")
  oversize.readings.discard("q40")
  oversize.add_reading("q40", "10.02", "0.05")
  oversize.check("one gauge", ["finest q40"], "3", :no_grade)

  var rng = random.new(1)
  for breadth in 1..=7 {
    for coarsest in [60, 90] {
      methods = evenly_priced(edit rng, breadth, coarsest)
      _ = timed_plan("20 methods of {breadth} elements, to {coarsest}%", heat(), methods)
    }
  }
}

// Has 100 tolerances, and a machine that measures them all.
fn with_machine(cost: Str) -> Job {
  var job = Job.of_tolerances(100)
  job.add_method("machine", cost, numbered("q", 100), "0.01")
  job
}

fn heat() -> Assessment {
  var readings = Readings(), equivalent = Sum()
  for element in Element.all {
    readings.add(element.name, Interval.around(Number(element.center), Number(element.uncertainty)))
    equivalent.add(element.name, Number(element.weight))
  }

  Scale([
    Grade { name: "weldable", limits: [Limit(equivalent, :at_most, Number("0.45"))] },
    Grade { name: "preheat", limits: [Limit(equivalent, :at_most, Number("0.52"))] },
    Grade { name: "reject" },
  ]).assess(readings)
}

// Each method costs just what it takes off the sum's uncertainty, so none is a bargain, and many
// plans nearly tie. It leaves each of its elements with up to `coarsest` percent of its
// uncertainty.
fn evenly_priced(edit rng: Rng, breadth: Size, coarsest: Int) -> List<Method> {
  var methods = List<Method>()
  for n in 0..20 {
    var method = Method("{n}", Number("0"))
    for step in 0..breadth {
      element = Element.all[(n + step * (n / 7 + 1)) % 7]
      present = Number(element.uncertainty)
      left = present.mul(Number("{rng.below(coarsest * 10_000)}e-6"))
      method.cost = method.cost.add(present.sub(left).mul(Number(element.weight)))
      method = method.measuring(element.name, left)
    }

    methods.push(method)
  }

  methods
}
