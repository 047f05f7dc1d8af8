// Times plans for 100 tolerances, with 40 machines that overlap unevenly.
import random { Rng }
import ./support/job { Job, numbered }

type Machine { cost: Int, quantities: List<Int> }

fn main() {
  var rng = random.new(1)
  for (least, most) in [(10, 10), (8, 12), (3, 25)] {
    for _ in 0..4 { check_drawn(edit rng, least, most) }
  }

  check_squares()
}

fn check_squares() {
  var job = Job.of_tolerances(100)
  job.add_method("machine", "250", numbered("q", 100), "0.01")
  reaches = List.filled_by(40, k => List.filled_by(10, j => "q{(7 * k + j * j) % 100}"))
  for k, quantities in reaches { job.add_method("machine {k}", "10", quantities, "0.01") }

  chosen = [2, 10, 13, 19, 20, 21, 27, 33, 35, 37]
  left = numbered("q", 100).filter(quantity => not chosen.any(k => reaches[k].has(quantity)))
  names = left.map(quantity => "fine {quantity}") + chosen.map(k => "machine {k}")
  job.check_in_several_orders("machines that measure by squares", names, "146")
}

fn check_drawn(edit rng: Rng, least_cost: Int, most_cost: Int) {
  var job = Job.of_tolerances(100)
  var machines = List<Machine>()
  var all = List.filled_by(100, n => Int(n))
  for k in 0..40 {
    rng.shuffle(edit all)
    cost = least_cost + rng.below(most_cost - least_cost + 1)
    machines.push(Machine { cost, quantities: all[..10] })
    job.add_method("machine {k}", "{cost}", all[..10].map(n => "q{n}"), "0.01")
  }

  job.shuffle(edit rng)
  saved = most_saved(machines, List.filled(100, false), 0)
  job.check_cost("drawn machines for {least_cost} to {most_cost}", "{200 - saved}")
}

// A search of its own, for the most that machines can save on the fine gauges, which cost 2 each.
// It returns `to_beat` if that's more.
fn most_saved(machines: [Machine], is_covered: [Bool], to_beat: Int) -> Int {
  useful =
    machines.filter(each => each.saving(is_covered) > 0).sorted_by(each => -each.saving(is_covered))
  if useful.sum(each => each.saving(is_covered)) <= to_beat { return to_beat }
  first = useful.first() else return 0

  var then_covered = copy is_covered
  for n in first.quantities { then_covered[n] = true }
  saving = first.saving(is_covered)

  // allow(may-not-terminate): each level has fewer machines.
  with_it = saving + most_saved(useful[1..], then_covered, to_beat - saving)
  most_saved(useful[1..], is_covered, with_it)
}

fn Machine.saving(self, is_covered: [Bool]) -> Int {
  2 * @quantities.count(n => not is_covered[n]) - @cost
}
