// Short ways for tests to write their inputs.
import big { Integer }
import ./assessment { Assessment }
import ./grade { Grade }
import ./interval { Interval }
import ./limit { Limit, Relation }
import ./number { Number }
import ./planning/choice { Choice }
import ./planning/method { Method }
import ./planning/need { Need }
import ./readings { Inconsistent, Readings }
import ./scale { Scale }
import ./sum { Sum }

pub fn between(low: Str, high: Str) -> Interval { Interval(Number(low), Number(high)) }

// Reads a text such as "x 0 1, y 2.5 ± 0.1". Each reading has its ends, or its center and its
// uncertainty.
pub fn measured(text: Str) -> Readings {
  readings = measured_despite_clashes(text)
  expect readings.inconsistencies.is_empty()
  readings
}

// The same, for a caller who carries on when a reading fails.
pub fn measured_despite_clashes(text: Str) -> Readings {
  var readings = Readings()
  for reading in text.split(',') {
    (name, interval) = match reading.words().list() {
      [quantity, low, high] => (quantity, between(low, high))
      [quantity, center, "±", half] => (quantity, Interval.around(Number(center), Number(half)))
      else => panic("a reading has two ends, or a center and an uncertainty")
    }

    readings.add(name, interval) catch Inconsistent(_) {}
  }

  readings
}

// Reads a text such as "x + -2 y <= 10".
pub fn limit_of(text: Str) -> Limit {
  relation = Relation.all.first_where(each => text.contains(" {each.symbol} "))
    else panic("a limit has a relation")
  (terms, bound) = text.cut_text(relation.symbol)
  var sum = Sum()
  for term in terms.split('+') {
    sum = match term.words().list() {
      [quantity] => sum.plus(quantity)
      [weight, quantity] => sum.plus(quantity, Number(weight))
      else => panic("a term has one word or two")
    }
  }

  Limit(sum, relation, Number(bound else ""))
}

// Reads limits that have commas between them.
pub fn limits_of(text: Str) -> List<Limit> {
  if text.is_empty() { [] } else { text.split(',').map(each => limit_of(each)) }
}

// Generated cases use three quantities and small whole numbers, so that ties are common.
pub type Small = Int where -3 <= it <= 3

pub data SmallLimit { weights: [Small; 3], relation: Relation, bound: Small }

pub fn SmallLimit.build(self) -> Limit {
  limit_of("{@weights[0]} x + {@weights[1]} y + {@weights[2]} z {@relation.symbol} {@bound}")
}

pub data SmallReadings { ends: [(Small, Small); 3] }

pub fn SmallReadings.build(self) -> Readings {
  spans = @ends.map(((a, b)) => "{min(a, b)} {max(a, b)}")
  measured("x {spans[0]}, y {spans[1]}, z {spans[2]}")
}

// Names the grades A, B, C and so on.
pub fn grades_of(limits: [Str]) -> List<Grade> {
  List.filled_by(limits.size, at => Grade {
    name: "{Char(u8(65 + at))}",
    limits: limits_of(limits[at]),
  })
}

// Each grade is a name and its limits.
pub fn named_scale(grades: [(Str, Str)]) -> Scale {
  Scale(grades.map(((name, limits)) => Grade { name, limits: limits_of(limits) }))
}

pub fn assessed(grades: [(Str, Str)], readings: Str) -> Assessment {
  named_scale(grades).assess(measured(readings))
}

// Reads a text such as "a 5: x 0.1, y 0.2; b 0", which gives names, costs and uncertainties.
pub fn methods_of(text: Str) -> List<Method> {
  if text.is_empty() { [] } else { text.split(';').map(each => method_of(each)) }
}

fn method_of(text: Str) -> Method {
  (heading, rest) = text.cut(':')
  [name, cost] = heading.words().list() else panic("a method has a name and a cost")
  var method = Method(name, Number(cost))
  entries = rest else return method
  for entry in entries.split(',') {
    [quantity, uncertainty] = entry.words().list() else panic("an uncertainty has two words")
    method = method.measuring(quantity, Number(uncertainty))
  }

  method
}

pub fn needs_of(choices: [Choice]) -> List<Need> { choices.map(choice => Need.one_of(choice)) }

pub fn integers(numbers: [Int]) -> List<Integer> { numbers.map(each => Integer.from_int(each)) }
