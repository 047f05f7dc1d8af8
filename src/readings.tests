import ./shorthand { between }

test "repeated readings narrow only their own quantity" {
  var readings = Readings()
  readings.add("length", between("9.93", "10.03"))
  readings.add("width", between("4", "5"))
  readings.add("length", between("9.9", "9.99"))
  expect "{readings.intervals["length"]} {readings.intervals["width"]}" == "[9.93, 9.99] [4, 5]"
}

test "readings that only touch leave one value" {
  var readings = Readings()
  readings.add("length", between("1", "2"))
  readings.add("length", between("2", "3"))
  expect readings.intervals["length"] == between("2", "2")
}

test "a reading is inconsistent if it misses any earlier one" {
  var readings = Readings(), message = ""
  readings.add("length", between("1", "3"))
  readings.add("length", between("2", "5"))
  readings.add("length", between("4", "6")) catch problem { message = "{problem}" }
  expect message == "the readings of length are inconsistent: [4, 6] doesn't overlap [2, 3]"
  expect readings.intervals["length"] == between("2", "3")
}

type Mark = Int where 0 <= it <= 6

test "narrowing agrees with crossing marks off a ruler" (ends: List<(Mark, Mark)>) {
  var readings = Readings(), marks = List.filled_by(7, mark => mark)
  for (a, b) in ends {
    reading = between("{min(a, b)}", "{max(a, b)}")
    left = marks.filter(mark => min(a, b) <= mark <= max(a, b))
    if left.is_empty() {
      expect readings.add("length", reading) fails Inconsistent { quantity: "length", .. }
    } else {
      readings.add("length", reading)
      marks = left
    }

    expect readings.intervals["length"] == between("{marks[0]}", "{marks[marks.size - 1]}")
  }
}
