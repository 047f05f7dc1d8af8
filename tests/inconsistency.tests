// What a caller gets who catches a failed reading and carries on.
import grading { Inconsistent, Number, Readings, Scale, Unmeasured }
import ../src/shorthand {
  between, grades_of, limit_of, measured, measured_despite_clashes, named_scale,
}

fn pass() -> Scale { named_scale([("pass", "x < 10")]) }

fn with_y_inconsistent() -> Readings { measured_despite_clashes("x 9 9.5, y 1 3, y 2 5, y 4 6") }

fn clash_of_y() -> Inconsistent {
  Inconsistent { quantity: "y", earlier: between("2", "3"), reading: between("4", "6") }
}

test "readings that disagree neither pass nor fail a part, in either order" {
  (low, high) = (between("9.8", "9.9"), between("10.2", "10.3"))
  (earlier, reading) = if each(true, false) { (low, high) } else { (high, low) }
  clash = Inconsistent { quantity: "x", earlier, reading }

  var readings = Readings()
  readings.add("x", earlier)
  expect readings.add("x", reading) fails Inconsistent(problem) and problem == clash
  expect pass().assess(readings) fails Inconsistent(problem) and problem == clash
  expect pass().outcomes(readings) fails Inconsistent(problem) and problem == clash
  expect readings.add("x", between("9.85", "9.86")) fails Inconsistent(problem) and problem == clash
}

test "an assessment keeps its readings, so a later clash doesn't change it" {
  var readings = measured("x 9.8 9.9")
  earlier = pass().assess(readings)
  expect readings.add("x", between("10.2", "10.3")) fails Inconsistent { quantity: "x", .. }

  expect earlier.verdict(:cautious) == "pass"
  expect earlier.readings.intervals["x"] == between("9.8", "9.9")
  expect pass().assess(readings) fails Inconsistent { quantity: "x", .. }
}

test "a reading whose name differs in case is of another quantity, so it doesn't clash" {
  expect pass().assess(measured("x 9.8 9.9, X 10.2 10.3")).grades(:certain) == ["pass"]
}

test "after a discard, a part can be measured afresh" {
  var readings = measured_despite_clashes("x 9.8 9.9, x 10.2 10.3, x 9.85 9.86")
  readings.discard("x")
  expect readings.inconsistencies.is_empty()
  expect pass().assess(readings) fails Unmeasured { quantity: "x" }

  readings.add("x", between("9.8", "9.9"))
  readings.add("x", between("9.9", "10.3"))
  expect pass().assess(readings).grades(:certain) == ["pass"]
}

test "an inconsistent quantity that no limit names stops nothing" {
  readings = with_y_inconsistent()
  expect readings.inconsistencies.values() == [clash_of_y()]
  expect pass().assess(readings).grades(:certain) == ["pass"]
  expect pass().outcomes(readings).grades == ["pass"]

  open = Scale(grades_of(["x < 9.1", "x >= 9.1"])).assess(readings)
  expect open.verdict() == "B" and open.borderline().size == 2
  expect open.factor_to_settle() == :at_most(Number("0.6"))
}

test "a weight of 0 doesn't hide an inconsistency, in any order of the readings" {
  var ends: List<Text> = ["1 3", "2 5", "4 6"]
  (first, second) = (ends.remove(each(0..3)), ends.remove(each(0..2)))
  readings = measured_despite_clashes("x 9 9.5, y {first}, y {second}, y {ends[0]}")
  scale = Scale(grades_of(["x + 0 y < 10"]))
  expect scale.assess(readings) fails Inconsistent { quantity: "y", .. }
  expect scale.outcomes(readings) fails Inconsistent { quantity: "y", .. }
}

test "no other call answers from an inconsistent quantity" {
  (readings, limit) = (with_y_inconsistent(), limit_of("x + {each(0, 1)} y < 100"))
  expect limit.sum.range(readings) fails Inconsistent(problem) and problem == clash_of_y()
  expect limit.standing(readings) fails Inconsistent(problem) and problem == clash_of_y()
  expect not limit.has_readings(readings)
  expect readings.centers().keys() == ["x"]
  expect pass().assess(readings).findings[0].passing?.keys() == ["x"]

  scaled = readings.with_uncertainty_times(Number(each("0", "1", "10")))
  expect limit.standing(scaled) fails Inconsistent(problem) and problem == clash_of_y()
}

// Names two quantities in this order, as terms, as limits or in grades.
fn naming(first: Str, second: Str) -> Scale {
  Scale(grades_of(match each(0..3) {
    0 => ["{first} + {second} < 1", ""]
    1 => ["{first} < 1, {second} < 1", ""]
    else => ["{first} < 1", "{second} < 1"]
  }))
}

test "an unmeasured quantity is reported if it's named before an inconsistent one" {
  scale = naming("z", "y")
  expect scale.assess(with_y_inconsistent()) fails Unmeasured { quantity: "z" }
  expect scale.outcomes(with_y_inconsistent()) fails Unmeasured { quantity: "z" }
}

test "an inconsistent quantity is reported if it's named before an unmeasured one" {
  scale = naming("y", "z")
  expect scale.assess(with_y_inconsistent()) fails Inconsistent { quantity: "y", .. }
  expect scale.outcomes(with_y_inconsistent()) fails Inconsistent { quantity: "y", .. }
}

test "the first that the scale names is reported, and not the first to clash" {
  (scale, readings) = (naming("y", "x"), measured_despite_clashes("x 0 1, x 2 3, y 0 1, y 2 3"))
  expect scale.assess(readings) fails Inconsistent { quantity: "y", .. }
  expect scale.outcomes(readings) fails Inconsistent { quantity: "y", .. }
}
