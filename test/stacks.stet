// Times plans for stacks of parts that have a limit on their total.
import grading { Limit, Number, Sum }
import random { Rng }
import ./support/job { Job, numbered }

// A method's place on the list, its cost, and the thousandths that it leaves in the sum's
// uncertainty.
type Gauge { place: Int, cost: Int, left: Int }

// A plan's cost, how many methods it has, and their places. So the lower of two wins.
type Bid = (Int, Int, List<Int>)

fn main() {
  var rng = random.new(1)
  for count in [8, 15, 30, 60] {
    for dearest in [1, 3, 500] {
      for is_passing in [true, false] { check_drawn(edit rng, count, dearest, is_passing) }
    }
  }

  check_a_bargain()
  check_blocks()
  check_a_thin_stack()
  check_few_methods_needed()
  plates(20, "200.6").check_in_several_orders("20 plates", numbered("gauge q", 10), "10")

  var parts = stack(10, "100.25")
  for quantity in numbered("q", 10) { parts.add_three_gauges(quantity) }
  names = numbered("coarse q", 7) + ["fine q7", "finest q8", "finest q9"]
  parts.check_in_several_orders("ten parts", names, "15")
}

fn check_a_bargain() {
  for (count, bound, cost) in [(70, "702.1", "1"), (100, "1003", "1"), (30, "300.9", "5")] {
    var job = plates(count, bound)
    job.add_method("machine", cost, numbered("q", count), "0.01")
    job.check_in_several_orders("{count} plates and a machine", ["machine"], cost)
  }

  var job = stack(80, "802.4")
  job.add_method("machine", "1.5", numbered("q", 80), "0.01")
  for n in 0..80 {
    job.add_method("gauge q{n}", "{100 + n}/100", ["q{n}"], "0.01")
  }

  job.check_in_several_orders("80 plates whose gauges differ", ["machine"], "1.5")
}

fn check_blocks() {
  var job = stack(200, "2006.1")
  for n in 0..40 {
    job.add_method("machine {n}", "1", numbered("q", 200)[5 * n..5 * n + 5], "0.01")
  }

  job.check_in_several_orders("40 blocks of five plates", numbered("machine ", 20), "20")
}

// It can't reach its total, once ten plates are measured and the rest are within their tolerances.
fn check_a_thin_stack() {
  var job = plates(40, "401.3")
  job.limits[0].relation = :at_least
  for quantity in numbered("q", 40) {
    job.limits.push(Limit(Sum.of(quantity), :under, Number("10.04")))
  }

  job.check("40 plates with tolerances", numbered("gauge q", 10), "10", :no_grade)
}

// Each gauge costs just what it gains, and no two sets of them gain the same, so that no set beats
// another. It would take far too long to compare them all.
fn check_few_methods_needed() {
  var job = stack(40, "401.95")
  for n in 0..40 {
    gain = Number("0.03").add(Number("{Int(1) << n}e-14"))
    job.add_method("gauge q{n}", "{gain}", ["q{n}"], "{Number("0.05").sub(gain)}")
  }

  job.check_in_several_orders("two gauges of 40", numbered("gauge q", 2), "0.06000000000003")
  job.limits[0].bound = Number("401.4")
  job.add_method("machine", "0.1", numbered("q", 40), "0.03")
  job.check_in_several_orders("a coarse machine and 40 gauges", ["machine"], "0.1")
}

fn plates(count: Size, bound: Str) -> Job {
  var job = stack(count, bound)
  for quantity in numbered("q", count) {
    job.add_method("gauge {quantity}", "1", [quantity], "0.01")
  }

  job
}

fn stack(count: Size, bound: Str) -> Job {
  var job = Job {}, total = Sum()
  for quantity in numbered("q", count) {
    job.add_reading(quantity, "10", "0.05")
    total = total.plus(quantity)
  }

  job.limits.push(Limit(total, :at_most, Number(bound)))
  job
}

// Draws the weights and gauges of a sum that has a limit on each side. Its center is either
// between them or past them both.
fn check_drawn(edit rng: Rng, count: Size, dearest: Int, is_passing: Bool) {
  weights = List.filled_by(count, _ => [-2, -1, 1, 1, 3][rng.below(5)])
  var job = Job {}, sum = Sum(), gauges = List.filled(count, List<Gauge>())
  for n, weight in weights {
    job.add_reading("q{n}", "0", "0.05")
    sum.add("q{n}", Number.from_int(weight))
  }

  for place in 0..3 * count {
    (n, cost, given) = (rng.below(count), rng.below(dearest) + 1, rng.below(25))
    job.add_method("{place}", "{cost}", ["q{n}"], "{given}e-3")
    gauges[n].push(Gauge { place, cost, left: given * weights[n].abs() })
  }

  margin = weights.sum(weight => weight.abs() * (28 + rng.below(8)))
  job.limits = [
    Limit(sum, if is_passing { :at_most } else { :over }, Number("{margin}e-3")),
    Limit(
      sum,
      if is_passing { :over } else { :at_most },
      Number("{if is_passing { "-" } else { "" }}{margin + 200}e-3"),
    ),
  ]

  (cost, _, places) = lowest_bid(gauges, weights.map(weight => 50 * weight.abs()), margin)
  title = "{count} drawn parts, with gauges for up to {dearest}"
  names = places.map(place => "{place}")
  job.check(title, names, "{cost}", if is_passing { :grade("pass") } else { :no_grade })
}

// Fills in a table of the lowest bid that leaves the parts so far within each total uncertainty.
fn lowest_bid(gauges: [List<Gauge>], unmeasured: [Int], margin: Int) -> Bid {
  var within: List<Bid?> = List.filled(margin + 1, (0, 0, []))
  for n, own in gauges {
    within = List.filled_by(margin + 1, total => {
      var bids = List<Bid>()
      if within.get(total - unmeasured[n]) is some(some(bid)) { bids.push(bid) }
      for gauge in own {
        some(some((cost, size, places))) = within.get(total - gauge.left) else continue
        bids.push((cost + gauge.cost, size + 1, (places + [gauge.place]).sorted()))
      }

      copy bids.min()
    })
  }

  within[margin] else panic("the finest gauges would do")
}
