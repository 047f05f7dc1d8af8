// Figures that are rounded for a report, through the names that a user sees.
import grading { BadPlaces, Number }
import random
import ../src/drawn { draw_number }

type Places = Int where 0 <= it <= 100

test "a number rounds to the nearest, and an exact half to the even digit" {
  (number, places, expected) = each(
    ("7/750", 3, "0.009"),
    ("2/3", 3, "0.667"),
    ("-2/3", 3, "-0.667"),
    ("0", 3, "0.000"),
    ("10", 3, "10.000"),
    ("9.9996", 3, "10.000"),
    ("0.125", 2, "0.12"),
    ("0.135", 2, "0.14"),
    ("-0.125", 2, "-0.12"),
    ("2.675", 2, "2.68"),
    ("0.12500000000000000000001", 2, "0.13"),
    ("0.001", 2, "0.00"),
    ("-0.001", 2, "-0.00"),
    ("2.5", 0, "2"),
    ("3.5", 0, "4"),
    ("-0.5", 0, "-0"),
  )

  expect Number(number).rounded_text(places) == expected
}

test "a long figure is written out in full" {
  expect Number("1e21").rounded_text(0) == "1" + "0".repeat(21)
  expect Number("1/3").rounded_text(100) == "0." + "3".repeat(100)
  expect Number("2e5000/3").rounded_text(100) == "{"6".repeat(5000)}.{"6".repeat(99)}7"
  expect Number("-1e-5000").rounded_text(100) == "-0." + "0".repeat(100)
}

test "a figure reads back to within half a unit of its last place" (seed: u32, places: Places) {
  var rng = random.new(seed)
  number = draw_number(edit rng)
  figure = number.rounded_text(places)
  expect Number(figure).sub(number).abs().compare(Number("0.5e-{places}")) <= 0
  expect (figure.cut('.').1?.size else 0) == places
  expect figure.starts_with("-") == (number.sign() < 0)
}

test "a figure that fits is exact, and a half goes to the even one" (units: i32, places: Places) {
  number = Number("{units}e-{places}")
  expect Number(number.rounded_text(places)) == number

  even = number.add(number)
  tie = even.add(Number("{each("-0.5", "0.5")}e-{places}"))
  expect Number(tie.rounded_text(places)) == even
}

test "a count of places outside 0 to 100 is refused, and the failure gives it" {
  count = each(-1, 101, Int.min_value(), Int.max_value())
  third = Number("1/3")
  expect refusal(() => third.rounded_text(count)) == BadPlaces { places: count }
}

fn refusal(print: fn() -> Text fails BadPlaces) -> BadPlaces? {
  _ = print() catch problem { return problem }
  none
}

expect "{BadPlaces { places: 101 }}" == "decimal places run from 0 to 100, so 101 won't do"
