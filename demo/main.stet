// Grades the fit of a shaft in a bore, and measures the shaft again until the verdict is settled.
import grading { Grade, Interval, Limit, Number, Readings, Scale, Sum }

fn main() {
  scale = fits()
  var readings = Readings()

  Console.print("With calipers")
  readings.add("bore", Interval.around(Number("10.1"), Number("0.01")))
  readings.add("shaft", Interval.around(Number("9.98"), Number("0.05")))
  report(scale, readings)

  Console.print("With a micrometer on the shaft")
  readings.add("shaft", Interval.around(Number("9.985"), Number("0.005")))
  report(scale, readings)

  Console.print("With a gauge that's out of true")
  readings.add("shaft", Interval(Number("10.01"), Number("10.02"))) catch problem {
    Console.print("  {problem}")
  }
}

fn fits() -> Scale {
  clearance = Sum.of("bore").plus("shaft", weight: Number("-1"))
  Scale([
    Grade {
      name: "precision",
      limits: [
        Limit(Sum.of("shaft"), :under, Number("10")),
        Limit(clearance, :at_most, Number("0.15"), name: "snug"),
      ],
    },
    Grade { name: "standard", limits: [Limit(clearance, :over, Number("0"), name: "turns")] },
    Grade { name: "scrap" },
  ])
}

fn report(scale: Scale, readings: Readings) {
  assessment = scale.assess(readings)
  for finding in assessment.findings {
    Console.print("  {finding.grade.name} is {finding.standing}")
  }

  Console.print("  outcomes: {scale.outcomes(readings).grades.join(", ")}")
  Console.print("  cautious verdict: {assessment.verdict(:cautious) else "no grade"}")
  Console.print("  lenient verdict: {assessment.verdict(:lenient) else "no grade"}")

  for borderline in assessment.borderline() {
    Console.print("  {borderline}")
    for quantity, needed in borderline.needed_alone {
      Console.print("    settled if the uncertainty of {quantity} is {needed}")
    }
  }

  match assessment.factor_to_settle() {
    some(factor) => Console.print("  settled if each uncertainty is {factor} times what it is now")
    none => Console.print("  settled")
  }
}
