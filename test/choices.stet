// Times plans that are made of many small, separate choices.
import grading { Limit, Number, Sum }
import ./planning/job { Job, numbered }

fn main() {
  check_holes()
  check_tolerances_and_a_sum()
}

fn check_holes() {
  var job = Job {}, names = List<Text>()
  for hole in 0..20 {
    for side in ["a", "b", "c"] { job.add_tolerance("{side}{hole}") }
    for (one, other) in [("a", "b"), ("a", "c"), ("b", "c")] {
      job.add_method("{one}{other}{hole}", "1", ["{one}{hole}", "{other}{hole}"], "0.01")
    }

    names += ["ab{hole}", "ac{hole}"]
  }

  job.check_in_several_orders("20 holes", names, "40")
}

fn check_tolerances_and_a_sum() {
  var job = Job.of_tolerances(100)
  job.limits.push(Limit(Sum.of("x").plus("y"), :at_most, Number("1.1")))
  for quantity in ["x", "y"] {
    job.add_reading(quantity, "0", "1")
    job.add_method("{quantity} for 10", "10", [quantity], "0.7")
    job.add_method("{quantity} for 20", "20", [quantity], "0.4")
  }

  names = numbered("fine q", 100) + ["x for 10", "y for 20"]
  job.check_in_several_orders("100 tolerances and a sum", names, "230")
}
