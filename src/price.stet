// Gives each method a whole number, so that of any two plans, the winner has the lower total. No
// two plans then tie, which spares the search from visiting all of the equally cheap ones.
import big { Integer }
import ./method { Method }
import ./need { Need }
import ./number { Number, exact_quotient }

// A price has three parts, and each outweighs any total of those after it: the cost, a fee for
// being one more method, and a discount that halves with each place on the list.
pub fn prices_of(methods: [Method]) -> List<Integer> {
  fee = Integer.from_int(2).pow(methods.size)
  unit = common_denominator(methods)
  step = fee.mul_int(methods.size + 1)

  var prices = List<Integer>()
  for at, method in methods {
    units = exact_quotient(method.cost.numerator.mul(unit), method.cost.denominator)
    discount = fee.shr(at + 1)
    prices.push(units.mul(step).add(fee.sub(discount)))
  }

  prices
}

fn common_denominator(methods: [Method]) -> Integer {
  var common = Integer.from_int(1)
  for method in methods {
    ratio = Number.from_ratio(common, method.cost.denominator) else panic("a denominator isn't 0")
    common = common.mul(ratio.denominator)
  }

  common
}

pub fn total_price(picks: [Int], prices: [Integer]) -> Integer {
  var total = Integer.from_int(0)
  for at in picks { total = total.add(prices[at]) }
  total
}

// Methods that meet some needs come to at least `floor`, plus the surcharge of each.
pub data Estimate { floor: Integer, surcharges: List<Integer> }

// Each need takes the same amount off the prices of all its methods, and a plan has to pay that at
// least once. So a method that meets many needs is shared among them, and isn't counted for each.
pub fn estimate(needs: [Need], prices: [Integer]) -> Estimate {
  var floor = Integer.from_int(0), surcharges = copy prices
  for need in needs {
    if need.any(at => surcharges[at].is_zero()) { continue }

    var share = copy surcharges[need[0]]
    for at in need {
      if surcharges[at].compare(share) < 0 { share = surcharges[at] }
    }

    for at in need { surcharges[at] = surcharges[at].sub(share) }
    floor = floor.add(share)
  }

  Estimate { floor, surcharges }
}
