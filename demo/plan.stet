// Chooses which tests to order for a bar whose strength is only roughly known.
import grading { Grade, Interval, Limit, Method, Number, PlanAnswer, Readings, Scale, Sum }

fn main() {
  scale = Scale([
    Grade { name: "A", limits: [Limit(Sum.of("strength"), :at_least, Number("50"))] },
    Grade { name: "B", limits: [Limit(Sum.of("strength"), :at_least, Number("40"))] },
  ])

  var readings = Readings()
  readings.add("strength", Interval.around(Number("49"), Number("10")))
  hardness = Method("hardness", Number("2")).measuring("strength", Number("4"))
  tensile = Method("tensile", Number("20")).measuring("strength", Number("0.5"))

  assessment = scale.assess(readings)
  report(assessment.plan([hardness, tensile]))
  report(assessment.plan([hardness, tensile], target: "B"))
  report(assessment.plan([hardness]))
}

fn report(answer: PlanAnswer) {
  match answer {
    :plan(plan) => {
      names = plan.methods.map(method => method.name).join(", ")
      Console.print("[{names}] for {plan.cost}: the bar {plan.conclusion}")
    }
    :no_plan(left) => {
      Console.print("no plan would do")
      for borderline in left { Console.print("  {borderline}") }
    }
  }
}
