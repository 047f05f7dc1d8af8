// Times plans that are made of many small, separate choices.
import grading { Limit, Number, Sum }
import random { Rng }
import ./support/job { Job, numbered }

fn main() {
  var rng = random.new(1)
  for machines in [0, 0, 1, 3] { check_drawn(edit rng, machines) }

  check_holes()
  check_tolerances_and_a_sum()
}

fn check_holes() {
  var job = Job {}, names = List<Text>()
  for hole in 0..20 {
    for side in ["a", "b", "c"] { job.add_tolerance("{side}{hole}") }
    for (one, other) in [("a", "b"), ("a", "c"), ("b", "c")] {
      job.add_method("{one}{other}{hole}", "1", ["{one}{hole}", "{other}{hole}"], "0.01")
    }

    names += ["ab{hole}", "ac{hole}"]
  }

  job.check_in_several_orders("20 holes", names, "40")
}

fn check_tolerances_and_a_sum() {
  var job = Job.of_tolerances(100)
  job.limits.push(Limit(Sum.of("x").plus("y"), :at_most, Number("1.1")))
  for quantity in ["x", "y"] {
    job.add_reading(quantity, "0", "1")
    job.add_method("{quantity} for 10", "10", [quantity], "0.7")
    job.add_method("{quantity} for 20", "20", [quantity], "0.4")
  }

  names = numbered("fine q", 100) + ["x for 10", "y for 20"]
  job.check_in_several_orders("100 tolerances and a sum", names, "230")
}

// The plan for 40 features is made of the plans that each gets alone. That's still so with some
// machines that measure everything, if they cost a little more.
fn check_drawn(edit rng: Rng, machines: Size) {
  features = List.filled_by(40, n => draw_feature(edit rng, "f{n}"))
  var job = Job {}
  for feature in features {
    for quantity, interval in feature.readings.intervals { job.readings.add(quantity, interval) }
    job.limits += feature.limits
    job.methods += feature.methods
  }

  job.shuffle(edit rng)
  var chosen = Set<Text>(), cost = Number("0")
  for feature in features {
    :plan(plan) = feature.assess().plan(job.methods) else panic("the finest gauges would do")
    chosen.extend(plan.methods.map(method => method.name))
    cost = cost.add(plan.cost)
  }

  for name in numbered("machine ", machines) {
    job.add_method(name, "{cost.add(Number("1"))}", job.readings.intervals.keys(), "0.01")
  }

  names = job.methods.map(method => method.name).filter(name => chosen.has(name))
  job.check("40 drawn features and {machines} machines", names, "{cost}")
}

// A few quantities have tolerances or a limit on their sum, and some gauges measure two of them.
fn draw_feature(edit rng: Rng, name: Str) -> Job {
  (quantities, is_sum) = (numbered("{name} q", rng.below(3) + 2), rng.below(2) == 0)
  var job = Job {}, sum = Sum()
  for at, quantity in quantities {
    if is_sum { job.add_reading(quantity, "0", "0.05") } else { job.add_tolerance(quantity) }
    sum = sum.plus(quantity)
    job.add_three_gauges(quantity)
    pair = [quantity, quantities[(at + 1) % quantities.size]]
    job.add_method("pair {quantity}", "{rng.below(3) + 2}", pair, "0.02")
  }

  bound = Number("{quantities.size * (rng.below(20) + 15)}e-3")
  if is_sum { job.limits.push(Limit(sum, :at_most, bound)) }
  job
}
