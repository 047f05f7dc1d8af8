import ./shorthand { limit_of, measured }

fn standing_of(limit: Str, readings: Str) -> Standing {
  limit_of(limit).standing(measured(readings))
}

expect "{limit_of("x + -2 y >= 0.5")}" == "x - 2 * y >= 0.5"
expect "{Limit(Sum.of("length"), :under, Number("10"), name: "fits")}" == "fits (length < 10)"

expect standing_of("length < 10", "length 9.93 10.03") == :possible
expect standing_of("length < 10", "length 9.97 9.99") == :certain
expect standing_of("length < 10", "length 10.01 10.03") == :excluded

// With floats, this sum would be just over the limit.
expect standing_of("x + y <= 0.3", "x 0 0.1, y 0 0.2") == :certain

test "a reading that ends on the bound" {
  standings = Relation.all.map(relation => {
    ["x 9 10", "x 10 10", "x 10 11"].map(
      readings => standing_of("x {relation.symbol} 10", readings)
    )
  })

  expect standings[Int(Relation.under)] == [:possible, :excluded, :excluded]
  expect standings[Int(Relation.at_most)] == [:certain, :certain, :possible]
  expect standings[Int(Relation.at_least)] == [:possible, :certain, :certain]
  expect standings[Int(Relation.over)] == [:excluded, :excluded, :possible]
}

test "a value meets a limit or its negation, and never both" {
  (limit, x) = (limit_of("2 x {each(Relation.all).symbol} 10"), each(4..=6))
  values: Values = Map.of_pairs([("x", Number.from_int(x))])
  expect limit.is_met(values) == (limit.standing(measured("x {x} {x}")) == :certain)
  expect limit.negated().is_met(values) != limit.is_met(values)
}
