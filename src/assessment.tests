import ./shorthand { grades_of, limits_of, measured }

fn verdicts(grades: [Str], readings: Str) -> Text {
  assessment = assess(grades_of(grades), measured(readings))
  expect assessment.is_settled() == (assessment.verdict(:cautious) == assessment.verdict(:lenient))
  "{assessment.verdict(:cautious) else "-"} {assessment.verdict(:lenient) else "-"}"
}

test "a part at 9.98, give or take 0.05, may or may not be under 10" {
  assessment = assess(grades_of(["x < 9.9", "x < 10", "x < 10.1", ""]), measured("x 9.93 10.03"))
  expect assessment.grades(:excluded) == ["A"]
  expect assessment.grades(:possible) == ["B"]
  expect assessment.grades(:certain) == ["C", "D"]
  expect assessment.verdict() == "C" and assessment.verdict(:lenient) == "B"
}

expect verdicts(["x < 10"], "x 9 9.5") == "A A"
expect verdicts(["x < 10"], "x 9 10") == "- A"
expect verdicts(["x < 10"], "x 10 11") == "- -"
expect verdicts([], "x 10 11") == "- -"

test "a grade whose limits can't hold together isn't awarded, even leniently" {
  expect verdicts(["x + y >= 1.5, x + -1 y >= 0.6", ""], "x 0 1, y 0 1") == "B B"
}

test "a cautious verdict is the worse of two grades that cover the readings between them" {
  expect verdicts(["x <= 10", "x > 10"], "x 9 11") == "B A"
}

test "a bar that straddles two bands gets the lower one, though only reject is certain" {
  assessment = assess(grades_of(["x >= 50", "x >= 40, x < 50", ""]), measured("x 49 52"))
  expect assessment.verdict(:cautious) == "B" and assessment.rank(:cautious) == 1
  expect assessment.verdict(:lenient) == "A" and assessment.rank(:lenient) == 0
  expect assessment.grades(:possible) == ["A", "B"] and assessment.grades(:certain) == ["C"]
  expect not assessment.is_settled()
  expect assessment.factor_to_settle() == :at_most(Number("1/3"))
  expect verdicts(["x >= 50", "x >= 40, x < 50"], "x 49 52") == "B A"
}

test "a bar is only rejected if some value misses both bands" {
  expect verdicts(["x >= 50", "x >= 40, x < 50", ""], "x 41 44") == "B B"
  expect verdicts(["x >= 50", "x >= 40, x < 50", ""], "x 40 52") == "B A"
  expect verdicts(["x >= 50", "x >= 40, x < 50", ""], "x 39.9 52") == "C A"
  expect verdicts(["x >= 50", "x >= 40, x < 50"], "x 39.9 52") == "- A"
  expect verdicts(["x > 50", "x >= 40, x < 50", ""], "x 49 52") == "C A"
}

test "grades on different sums can cover the readings between them" {
  expect verdicts(["x <= 5", "y <= 5", "x + y > 10", "x >= 5", ""], "x 4 6, y 4 6") == "C A"
  expect verdicts(["x <= 5", "y <= 5", "x + y > 10.1", "x >= 5", ""], "x 4 6, y 4 6") == "D A"
}

test "only the cautious verdict has to search among the outcomes" {
  // That search would take years here.
  var readings = measured("x 0 1"), grades = grades_of(["x < 0.4", "x >= 0.4"])
  for n in 0..40 {
    for side in ["a", "b"] { readings.add("{side}{n}", readings.intervals["x"]) }
    grades.push(Grade { name: "{n}", limits: limits_of("a{n} < 0.9, b{n} < 0.9") })
  }

  assessment = assess(grades, readings)
  expect assessment.verdict(:lenient) == "A" and not assessment.is_settled()
  expect assessment.borderline().size == 82
  expect assessment.factor_to_settle() == :at_most(Number("0.2"))

  // Nor does it search among the grades below one that's certain.
  grades.insert(2, Grade { name: "scrap" })
  expect assess(grades, readings).verdict(:cautious) == "B"
}

test "only the open limits of open grades are borderline" {
  grades = grades_of(["x < 10, y > 5", "x < 10, y < 5, x + y >= 11.9", "y < 5"])
  borderline = assess(grades, measured("x 9.93 10.03, y 1 2")).borderline()
  expect borderline.map(each => "{each}") == [
    "B: x < 10 has a margin of 0.02, give or take 0.05",
    "B: x + y >= 11.9 has a margin of -0.42, give or take 0.55",
  ]
}

test "a possible grade's limits are borderline even if a better grade is certain" {
  assessment = assess(grades_of(["x < 1", "x < 5", "x > 1", "", "x < 1"]), measured("x 0 2"))
  expect assessment.borderline().map(each => each.grade) == ["A", "C", "E"]
}

fn factor_for(grades: [Str], readings: Str) -> Text? {
  "{try assess(grades_of(grades), measured(readings)).factor_to_settle()}"
}

expect factor_for(["x < 10"], "x 9.93 10.03") == "under 0.4"
expect factor_for(["x <= 10"], "x 9.93 10.03") == "at most 0.4"
expect factor_for(["x <= 10"], "x 9 11") == "at most 0"
expect factor_for(["x < 10"], "x 9 10") == "under 1"
expect factor_for(["x <= 10"], "x 9 10") is none

test "a better grade has to be ruled out, but a worse one doesn't matter" {
  expect factor_for(["x <= 9.97", "x <= 10"], "x 9.93 10.03") == "under 0.2"
  expect factor_for(["x <= 10", "x <= 9.97"], "x 9.93 10.03") == "at most 0.4"
}

test "limits can exclude a grade together, before any does alone" {
  expect factor_for([each("x + y >= 0.5", "x + -1 y >= 0.5")], "x -1 1, y -1 1") == "under 0.25"
  expect factor_for(["x + y >= 0.5, x + -1 y >= 0.5"], "x -1 1, y -1 1") == "under 0.5"
}
