// Figures that are rounded for a report, through the names that a user sees.
import grading { Assessment, BadPlaces, Interval, Number, Precision }
import random
import ../src/drawn { draw_number, draw_readings, draw_scale, draw_values }
import ../src/shorthand { assessed, methods_of }

type Places = Int where 0 <= it <= 100

test "a number rounds to the nearest, and an exact half to the even digit" {
  (number, places, expected) = each(
    ("7/750", 3, "0.009"),
    ("2/3", 3, "0.667"),
    ("-2/3", 3, "-0.667"),
    ("0", 3, "0.000"),
    ("10", 3, "10.000"),
    ("9.9996", 3, "10.000"),
    ("0.125", 2, "0.12"),
    ("0.135", 2, "0.14"),
    ("-0.125", 2, "-0.12"),
    ("2.675", 2, "2.68"),
    ("0.12500000000000000000001", 2, "0.13"),
    ("0.001", 2, "0.00"),
    ("-0.001", 2, "-0.00"),
    ("2.5", 0, "2"),
    ("3.5", 0, "4"),
    ("-0.5", 0, "-0"),
  )

  expect Number(number).rounded_text(places) == expected
}

test "a long figure is written out in full" {
  expect Number("1e21").rounded_text(0) == "1" + "0".repeat(21)
  expect Number("1/3").rounded_text(100) == "0." + "3".repeat(100)
  expect Number("2e5000/3").rounded_text(100) == "{"6".repeat(5000)}.{"6".repeat(99)}7"
  expect Number("-1e-5000").rounded_text(100) == "-0." + "0".repeat(100)
}

test "a figure reads back to within half a unit of its last place" (seed: u32, places: Places) {
  var rng = random.new(seed)
  number = draw_number(edit rng)
  figure = number.rounded_text(places)
  expect Number(figure).sub(number).abs().compare(Number("0.5e-{places}")) <= 0
  expect (figure.cut('.').1?.size else 0) == places
  expect figure.starts_with("-") == (number.sign() < 0)
}

test "a figure that fits is exact, and a half goes to the even one" (units: i32, places: Places) {
  number = Number("{units}e-{places}")
  expect Number(number.rounded_text(places)) == number

  even = number.add(number)
  tie = even.add(Number("{each("-0.5", "0.5")}e-{places}"))
  expect Number(tie.rounded_text(places)) == even
}

fn rod(reading: Str) -> Assessment { assessed([("fine", "length < 10")], "length {reading}") }

// A weight of 1/6 makes figures that no count of places would show exactly.
fn alloy() -> Assessment {
  assessed([("weldable", "C + 1/6 Mn <= 0.405")], "C 0.16 0.18, Mn 1.31 1.39")
}

test "a borderline limit's margin is rounded, and still shows its side" {
  (ends, places, figures) = each(
    ("9.93 10.03", 3, "0.020, give or take 0.050"),
    ("9.97 10.07", 3, "-0.020, give or take 0.050"),
    ("9.97 10.07", 1, "-0.0, give or take 0.0"),
    ("9.93 10.038", 2, "0.02, give or take 0.05"),
  )

  expect rod(ends).borderline()[0].rounded_text(places)
    == "fine: length < 10 has a margin of {figures}"
}

test "a limit's weights and bound aren't rounded, and nor is its plain text" {
  borderline = alloy().borderline()[0]
  expect borderline.rounded_text(2)
    == "weldable: C + 1/6 * Mn <= 0.405 has a margin of 0.01, give or take 0.02"
  expect "{borderline}" == "weldable: C + 1/6 * Mn <= 0.405 has a margin of 0.01, give or take 1/60"
}

test "a limit that no plan would settle can be rounded too" {
  :no_plan([left]) = alloy().plan(methods_of("titration 25: Mn 0.01")) else panic("one is left")
  expect left.rounded_text(3).ends_with("has a margin of 0.010, give or take 0.012")
}

// The advice for the one limit's sum, for each quantity alone, and as a factor.
fn advice(assessment: Assessment, places: Int) -> Text {
  borderline = assessment.borderline()[0]
  factor = assessment.factor_to_settle() else panic("the verdict is open")
  alone = borderline.needed_alone.map((name, needed) => "{name} {needed.rounded_text(places)}")
  "{borderline.needed.rounded_text(places)}; {alone.join(", ")}; {factor.rounded_text(places)}"
}

test "a limit is open even if its rounded figures look settled, and the advice shows that" {
  part = assessed([("pass", "x <= 10")], "x 9.984 ± 0.024")
  expect part.grades(:possible) == ["pass"]
  expect part.borderline()[0].rounded_text(2).ends_with("has a margin of 0.02, give or take 0.02")
  expect advice(part, 2) == "at most 0.01; x at most 0.01; at most 0.66"
}

test "advice that fits is shown exactly" {
  expect advice(rod("9.93 10.03"), 3) == "under 0.020; length under 0.020; under 0.400"
  expect advice(rod("9.97 10.07"), 3) == "at most 0.020; length at most 0.020; at most 0.400"
}

test "advice that doesn't fit is rounded down, even if the figure above is nearer" {
  expect advice(alloy(), 2) == "at most 0.01; C at most 0.003, Mn at most 0.00; at most 0.60"
  expect advice(rod("9.96 10.008"), 2) == "under 0.01; length under 0.01; under 0.66"
  expect advice(rod("9.992 10.04"), 2) == "at most 0.01; length at most 0.01; at most 0.66"
  expect Precision.at_most(Number("7/750")).rounded_text(3) == "at most 0.009"
  expect Precision.at_most(Number("0.9996")).rounded_text(3) == "at most 0.999"
}

test "advice is zero only if nothing but an exact value would do" {
  expect advice(rod("9.93 10.03"), 1) == "under 0.02; length under 0.02; under 0.4"
  expect advice(rod("9.93 10.03"), 0) == "under 0.02; length under 0.02; under 0.4"
  expect advice(rod("9.95 10.05"), 2) == "at most 0.00; length at most 0.00; at most 0.00"
}

test "advice that would round down to zero gets just enough places to show a digit" {
  near = rod("9.991 ± 0.05")
  expect advice(near, 2) == "under 0.009; length under 0.009; under 0.18"
  expect advice(near, 0) == "under 0.009; length under 0.009; under 0.1"
  expect advice(near, 4) == "under 0.0090; length under 0.0090; under 0.1800"
  expect near.borderline()[0].rounded_text(2).ends_with("has a margin of 0.01, give or take 0.05")
}

test "small advice still rounds down, and keeps its wording" {
  (center, expected) =
    each(("10.0099", "at most 0.009"), ("9.984", "under 0.01"), ("10", "at most 0.00"))

  expect rod("{center} ± 0.05").borderline()[0].needed.rounded_text(2) == expected
}

test "advice may show more places than a caller can ask for" {
  needed = rod("9.{"9".repeat(150)} ± 0.05").borderline()[0].needed
  expect needed.rounded_text(each(2, 100)) == "under 0.{"0".repeat(149)}1"
  expect needed.rounded_text(101) fails BadPlaces { places: 101 }
}

test "a caller's own precision that nothing meets isn't loosened" {
  expect Precision.under(Number("0")).rounded_text(2) == "under 0.00"
  expect Precision.at_most(Number("-0.001")).rounded_text(2) == "at most -0.01"
}

// The largest uncertainty that a reader of this advice would allow, or very nearly.
fn coarsest(advice_text: Str) -> Number {
  (words, figure) = advice_text.cut_last(' ')
  Number(figure else "").sub(Number(if words == "under" { "1e-110" } else { "0" }))
}

test "measuring as rounded advice says settles the matter" (seed: u32) {
  var rng = random.new(seed)
  readings = draw_readings(edit rng, rng.below(3) + 1)
  tied = draw_values(edit rng, readings)
  scale = draw_scale(edit rng, readings, tied)
  (assessment, places) = (scale.assess(readings), rng.below(6))

  if assessment.factor_to_settle() is some(factor) {
    finer = readings.with_uncertainty_times(coarsest(factor.rounded_text(places)))
    expect scale.assess(finer).is_settled()
  }

  for borderline in assessment.borderline() {
    share = coarsest(borderline.needed.rounded_text(places)).div(borderline.range.uncertainty())
      else panic("an open limit's sum is uncertain")
    expect borderline.limit.standing(readings.with_uncertainty_times(share)) != :possible

    for quantity, needed in borderline.needed_alone {
      center = readings.intervals[quantity].center()
      var finer = copy readings
      finer.add(quantity, Interval.around(center, coarsest(needed.rounded_text(places))))
      expect borderline.limit.standing(finer) != :possible
    }
  }
}

test "a count of places outside 0 to 100 is refused, and the failure gives it" {
  count = each(-1, 101, Int.min_value(), Int.max_value())
  (third, borderline) = (Number("1/3"), alloy().borderline()[0])
  expect refusal(() => third.rounded_text(count)) == BadPlaces { places: count }
  expect refusal(() => borderline.rounded_text(count)) == BadPlaces { places: count }
  expect refusal(() => borderline.needed.rounded_text(count)) == BadPlaces { places: count }
}

fn refusal(print: fn() -> Text fails BadPlaces) -> BadPlaces? {
  _ = print() catch problem { return problem }
  none
}

expect "{BadPlaces { places: 101 }}" == "decimal places run from 0 to 100, so 101 won't do"
