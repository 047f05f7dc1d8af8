// Times a plan, and holds it to the 10 s that's required.
import grading { Assessment, Conclusion, Method, Number, Plan }
import tasks

pub data WrongAnswer { title: Text }
pub data TooSlow { title: Text }

pub fn check(
  title: Str,
  assessment: Assessment,
  methods: [Method],
  names: List<Text>,
  cost: Str,
  conclusion: Conclusion,
) {
  plan = timed(title, assessment, methods)
  is_right = plan.methods.map(method => method.name) == names
    and plan.cost == Number(cost)
    and plan.conclusion == conclusion
  if not is_right { fail WrongAnswer { title } }
}

pub fn timed(title: Str, assessment: Assessment, methods: [Method]) -> Plan {
  started = Clock.monotonic()
  answer = tasks.isolated(
    limits: tasks.Limits { cpu: :total(10s) },
    () => assessment.plan(methods),
  ) catch tasks.StopReport(_) {
    fail TooSlow { title }
  }

  Console.print("{title}: {(Clock.monotonic() - started).ms()} ms")
  :plan(plan) = answer else fail WrongAnswer { title }
  plan
}
