import ./shorthand { between, measured_despite_clashes }

test "repeated readings narrow only their own quantity" {
  var readings = Readings()
  readings.add("length", between("9.93", "10.03"))
  readings.add("width", between("4", "5"))
  readings.add("length", between("9.9", "9.99"))
  expect "{readings.intervals["length"]} {readings.intervals["width"]}" == "[9.93, 9.99] [4, 5]"
}

test "readings that only touch leave one value" {
  var readings = Readings()
  readings.add("length", between("1", "2"))
  readings.add("length", between("2", "3"))
  expect readings.intervals["length"] == between("2", "2")
}

test "a reading is inconsistent if it misses any earlier one" {
  var readings = Readings(), message = ""
  readings.add("length", between("1", "3"))
  readings.add("length", between("2", "5"))
  readings.add("length", between("4", "6")) catch problem { message = "{problem}" }
  expect message == "the readings of length are inconsistent: [4, 6] doesn't overlap [2, 3]"
  expect "{readings.inconsistencies["length"]}" == message
  expect not readings.intervals.has("length")
}

test "inconsistent quantities are listed in the order that they clashed" {
  readings = measured_despite_clashes("x 0 1, y 0 1, z 0 1, z 2 3, x 4 5, z 6 7, y 8 9")
  expect readings.inconsistencies.map((quantity, clash) => "{quantity} {clash.reading}")
    == ["z [2, 3]", "x [4, 5]", "y [8, 9]"]
}

test "a discard leaves the other quantities alone, and their clashes in order" {
  var readings = measured_despite_clashes("v 0 1, w 0 1, x 0 1, x 2 3, y 0 1, y 2 3, z 0 1, z 2 3")
  readings.discard("x")
  readings.discard("v")
  expect readings == measured_despite_clashes("w 0 1, y 0 1, y 2 3, z 0 1, z 2 3")
  expect readings.inconsistencies.keys() == ["y", "z"]

  readings.add("x", between("4", "5"))
  expect readings.add("x", between("6", "7")) fails Inconsistent { quantity: "x", .. }
  expect readings.inconsistencies.keys() == ["y", "z", "x"]
  expect readings.inconsistencies["x"].earlier == between("4", "5")
}

test "discarding a quantity with no readings does nothing" {
  var readings = measured_despite_clashes("x 0 1, y 0 1, y 2 3")
  readings.discard("z")
  expect readings == measured_despite_clashes("x 0 1, y 0 1, y 2 3")
}

type Mark = Int where 0 <= it <= 6

test "narrowing agrees with crossing marks off a ruler" (ends: List<(Mark, Mark)>) {
  var readings = Readings(), marks = List.filled_by(7, mark => mark), first: Inconsistent? = none
  for (a, b) in ends {
    reading = between("{min(a, b)}", "{max(a, b)}")
    left = marks.filter(mark => min(a, b) <= mark <= max(a, b))
    if left.is_empty() and first is none {
      first = Inconsistent { quantity: "length", earlier: span(marks), reading }
    }

    marks = left
    var failure: Inconsistent? = none
    readings.add("length", reading) catch problem { failure = problem }
    expect failure == first and readings.inconsistencies.get("length") == first
    expect readings.intervals.get("length") == if marks.is_empty() { none } else { span(marks) }
  }
}

fn span(marks: [Int]) -> Interval { between("{marks[0]}", "{marks[marks.size - 1]}") }
