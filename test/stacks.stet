// Times plans for stacks of parts that have a limit on their total.
import grading { Limit, Number, Sum }
import ./planning/job { Job, numbered }

fn main() {
  check_a_bargain()
  plates(20, "200.6").check_in_several_orders("20 plates", numbered("gauge q", 10), "10")

  var parts = stack(10, "100.25")
  for quantity in numbered("q", 10) { parts.add_three_gauges(quantity) }
  names = numbered("coarse q", 7) + ["fine q7", "finest q8", "finest q9"]
  parts.check_in_several_orders("ten parts", names, "15")
}

fn check_a_bargain() {
  for (count, bound, cost) in [(70, "702.1", "1"), (100, "1003", "1"), (30, "300.9", "5")] {
    var job = plates(count, bound)
    job.add_method("machine", cost, numbered("q", count), "0.01")
    job.check_in_several_orders("{count} plates and a machine", ["machine"], cost)
  }

  var job = stack(80, "802.4")
  job.add_method("machine", "1.5", numbered("q", 80), "0.01")
  for n in 0..80 {
    job.add_method("gauge q{n}", "{100 + n}/100", ["q{n}"], "0.01")
  }

  job.check_in_several_orders("80 plates whose gauges differ", ["machine"], "1.5")
}

fn plates(count: Size, bound: Str) -> Job {
  var job = stack(count, bound)
  for quantity in numbered("q", count) {
    job.add_method("gauge {quantity}", "1", [quantity], "0.01")
  }

  job
}

fn stack(count: Size, bound: Str) -> Job {
  var job = Job {}, total = Sum()
  for quantity in numbered("q", count) {
    job.add_reading(quantity, "10", "0.05")
    total = total.plus(quantity)
  }

  job.limits.push(Limit(total, :at_most, Number(bound)))
  job
}
