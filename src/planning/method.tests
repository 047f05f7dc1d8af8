import ../shorthand { between, measured, measured_despite_clashes, methods_of }

fn after_all(methods: Str, present: Readings) -> Readings {
  forecasts = methods_of(methods).map(method => method.forecast(present))
  follow(List.filled_by(forecasts.size, at => at), forecasts, present)
}

test "each quantity keeps its center, and gets the least of its uncertainties" {
  after = after_all("a 1: x 2, y 9; b 1: x 1, z 0; c 1: x 3", measured("x 0 10, y 1 3, z 4 5"))
  expect after.intervals == measured("x 4 6, y 1 3, z 4.5 4.5").intervals
}

test "a quantity that's unmeasured or inconsistent stays so" {
  after = after_all("a 1: w 1, x 1, z 1", measured_despite_clashes("x 0 10, z 0 1, z 2 3"))
  expect after.intervals == Map.of_pairs([("x", between("4", "6"))])
  expect after.inconsistencies.keys() == ["z"]
}

test "a cost or an uncertainty may be 0, and a method may measure nothing" {
  expect check_methods(methods_of("a 0: x 0; b 1")) succeeds
}

test "the first bad method is refused by name" {
  (methods, message) = each(
    ("a 1; b -1; c -1", "the method b has a negative cost"),
    ("a 1; b 1: x 1, y -0.01; a 1", "the method b gives y a negative uncertainty"),
    ("b 1; a 1; b 2; c -1", "two methods are named b"),
  )

  var refusal = ""
  check_methods(methods_of(methods)) catch BadMethod(problem) { refusal = "{problem}" }
  expect refusal == message
}
