// Builds a part that has one grade to pass, and the methods that could show whether it does.
import grading {
  Assessment, Conclusion, Grade, Interval, Limit, Method, Number, Plan, Readings, Scale, Sum,
}
import random { Rng }
import ./timing { WrongAnswer, check_answer, timed }

pub data Job {
  readings: Readings = Readings(),
  limits: List<Limit> = [],
  methods: List<Method> = [],
}

// Returns the prefix with each of the first few numbers, such as q0, q1 and q2.
pub fn numbered(prefix: Str, count: Size) -> List<Text> {
  List.filled_by(count, n => "{prefix}{n}")
}

// Has the tolerances q0 and so on, each with its three gauges.
pub fn Job.of_tolerances(count: Size) -> Job {
  var job = Job {}
  for quantity in numbered("q", count) {
    job.add_tolerance(quantity)
    job.add_three_gauges(quantity)
  }

  job
}

pub fn Job.add_tolerance(edit self, quantity: Str) {
  @add_reading(quantity, "9.98", "0.05")
  @limits.push(Limit(Sum.of(quantity), :at_most, Number("10")))
}

pub fn Job.add_reading(edit self, quantity: Str, center: Str, uncertainty: Str) {
  @readings.add(quantity, Interval.around(Number(center), Number(uncertainty)))
}

pub fn Job.add_three_gauges(edit self, quantity: Str) {
  @add_method("coarse {quantity}", "1", [quantity], "0.03")
  @add_method("fine {quantity}", "2", [quantity], "0.02")
  @add_method("finest {quantity}", "3", [quantity], "0.01")
}

pub fn Job.add_method(edit self, name: Str, cost: Str, quantities: [Text], uncertainty: Str) {
  var method = Method(name, Number(cost))
  for quantity in quantities { method = method.measuring(quantity, Number(uncertainty)) }
  @methods.push(method)
}

pub fn Job.shuffle(edit self, edit rng: Rng) {
  rng.shuffle(edit @limits)
  rng.shuffle(edit @methods)
}

pub fn Job.assess(self) -> Assessment {
  Scale([Grade { name: "pass", limits: @limits }]).assess(@readings)
}

pub fn Job.check(
  self,
  title: Str,
  names: List<Text>,
  cost: Str,
  conclusion: Conclusion = :grade("pass"),
) {
  plan = timed_plan(title, @assess(), @methods)
  is_right = plan.methods.map(method => method.name) == names
    and plan.cost == Number(cost)
    and plan.conclusion == conclusion
  check_answer(title, is_right)
}

pub fn Job.check_cost(self, title: Str, cost: Str) {
  check_answer(title, timed_plan(title, @assess(), @methods).cost == Number(cost))
}

// In another order, another plan may win the tie, but it has the same cost.
pub fn Job.check_in_several_orders(self, title: Str, names: List<Text>, cost: Str) {
  @check(title, names, cost)
  var reordered = Job {
    readings: @readings,
    limits: @limits.reversed(),
    methods: @methods.reversed(),
  }

  reordered.check_cost("{title}, reversed", cost)

  var rng = random.new(1)
  for _ in 0..3 {
    reordered.shuffle(edit rng)
    reordered.check_cost("{title}, shuffled", cost)
  }
}

// There has to be a plan, within the 10 s that's required.
pub fn timed_plan(title: Str, assessment: Assessment, methods: [Method]) -> Plan {
  :plan(plan) = timed(title, 10s, () => assessment.plan(methods)) else fail WrongAnswer { title }
  plan
}
