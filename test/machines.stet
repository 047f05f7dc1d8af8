// Times plans for 100 tolerances, with 40 machines that overlap unevenly.
import ./planning/job { Job, numbered }

fn main() { check_squares() }

fn check_squares() {
  var job = Job.of_tolerances(100)
  job.add_method("machine", "250", numbered("q", 100), "0.01")
  reaches = List.filled_by(40, k => List.filled_by(10, j => "q{(7 * k + j * j) % 100}"))
  for k, quantities in reaches { job.add_method("machine {k}", "10", quantities, "0.01") }

  chosen = [2, 10, 13, 19, 20, 21, 27, 33, 35, 37]
  left = numbered("q", 100).filter(quantity => not chosen.any(k => reaches[k].has(quantity)))
  names = left.map(quantity => "fine {quantity}") + chosen.map(k => "machine {k}")
  job.check_in_several_orders("machines that measure by squares", names, "146")
}
