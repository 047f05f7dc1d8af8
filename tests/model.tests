// A slow model of the rules, which shares no code with the package. It works in Ints, decides
// whether limits can hold together by Fourier-Motzkin elimination, and tries every way to miss a
// grade.
import ../src/shorthand { SmallLimit, SmallReadings }

// Says that weights · (x, y, z) <= bound, or < if it's strict.
data Inequality { weights: List<Int>, bound: Int, is_strict: Bool }

// Whether some values within the readings meet the limits, and none of the missed grades.
pub fn can_happen(
  limits: [SmallLimit],
  missed: [List<SmallLimit>],
  readings: SmallReadings,
) -> Bool {
  var known = limits.map(inequality_of)
  for axis, (a, b) in readings.ends {
    var weights = List.filled(3, 0)
    weights[axis] = 1
    known.push(Inequality { weights, bound: max(a, b), is_strict: false })
    known.push(negation(Inequality { weights, bound: min(a, b), is_strict: true }))
  }

  can_miss(known, missed)
}

fn can_miss(known: List<Inequality>, missed: [List<SmallLimit>]) -> Bool {
  if not has_solution(known) { return false }
  first = missed.first() else return true
  first.any(limit => can_miss(known + [negation(inequality_of(limit))], missed[1..]))
}

fn inequality_of(limit: SmallLimit) -> Inequality {
  (weights, bound) = (limit.weights.map(weight => Int(weight)), limit.bound)
  match limit.relation {
    :under => Inequality { weights, bound, is_strict: true }
    :at_most => Inequality { weights, bound, is_strict: false }
    :at_least => negation(Inequality { weights, bound, is_strict: true })
    :over => negation(Inequality { weights, bound, is_strict: false })
  }
}

fn negation(of: Inequality) -> Inequality {
  Inequality {
    weights: of.weights.map(weight => -weight),
    bound: -of.bound,
    is_strict: not of.is_strict,
  }
}

fn has_solution(inequalities: [Inequality]) -> Bool {
  var left = copy inequalities
  for axis in 0..3 {
    var next = left.filter(each => each.weights[axis] == 0)
    for upper in left.filter(each => each.weights[axis] > 0) {
      for lower in left.filter(each => each.weights[axis] < 0) {
        (p, q) = (-lower.weights[axis], upper.weights[axis])
        next.push(Inequality {
          weights: List.filled_by(3, at => p * upper.weights[at] + q * lower.weights[at]),
          bound: p * upper.bound + q * lower.bound,
          is_strict: upper.is_strict or lower.is_strict,
        })
      }
    }

    left = next
  }

  left.all(each => if each.is_strict { 0 < each.bound } else { 0 <= each.bound })
}
