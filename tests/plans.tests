// Worked cases of planning, through the names that a user sees.
import grading { Assessment, BadMethod, Number, UnknownGrade }
import ../src/shorthand { assessed, measured_despite_clashes, methods_of, named_scale }

fn planned(assessment: Assessment, methods: Str, target: Str? = none) -> Text {
  :plan(plan) = assessment.plan(methods_of(methods), target) else return "no plan"
  "[{plan.methods.map(method => method.name).join(", ")}] for {plan.cost}: {plan.conclusion}"
}

// The limits that are left, if no plan would do.
fn left_open(assessment: Assessment, methods: Str, target: Str? = none) -> List<Text>? {
  :no_plan(left) = assessment.plan(methods_of(methods), target) else return none
  left.map(borderline => "{borderline}")
}

fn heat() -> Assessment {
  cev = "C + 1/6 Mn + 1/5 Cr + 1/5 Mo + 1/5 V + 1/15 Ni + 1/15 Cu"
  assessed(
    [("weldable", "{cev} <= 0.45"), ("preheat", "{cev} <= 0.52"), ("reject", "")],
    "C 0.16 0.18, Mn 1.32 1.38, Cr 0.09 0.11, Mo 0.015 0.025, V 0 0.01, Ni 0.09 0.11, Cu 0.19 0.23",
  )
}

const spark = "spark 30: C 0.005, Mn 0.012, Cr 0.005"
const combustion = "combustion 40: C 0.002"
const titration = "titration 25: Mn 0.006"
const all_seven = "C 0.001, Mn 0.001, Cr 0.001, Mo 0.001, V 0.001, Ni 0.001, Cu 0.001"

test "a heat is settled by the cheapest methods, or the fewest of those that tie" {
  three = "{spark}; {combustion}; {titration}"
  expect planned(heat(), "{three}; referee 70: {all_seven}")
    == "[combustion, titration] for 65: gets weldable"
  expect planned(heat(), "{three}; referee 65: {all_seven}") == "[referee] for 65: gets weldable"
  expect planned(heat(), "{spark}; {combustion}") == "[spark, combustion] for 70: gets weldable"
}

test "if no plan would do, the answer has the limits that every method would leave" {
  :no_plan([left]) = heat().plan(methods_of("{spark}; {titration}")) else panic("one limit is left")
  expect left.grade == "weldable" and left.margin == Number("7/750")
  expect left.range.uncertainty() == Number("0.011")
  expect heat().plan([]) == :no_plan(heat().borderline())
}

test "the limits that are left include those that have no bearing on the target" {
  piece = assessed([("A", "y <= 1, x <= 10"), ("B", "x <= 10")], "x 9.98 ± 0.05, y 0.9 ± 0.5")
  expect left_open(piece, "", target: "B") == [
    "A: y <= 1 has a margin of 0.1, give or take 0.5",
    "A: x <= 10 has a margin of 0.02, give or take 0.05",
    "B: x <= 10 has a margin of 0.02, give or take 0.05",
  ]
}

test "a scale with no grades needs no methods" {
  expect planned(assessed([], "x 9.98 ± 0.05"), "a 1: x 0.01") == "[] for 0: gets no grade"
}

test "a target that's decided already needs no methods" {
  expect planned(heat(), "", target: "preheat") == "[] for 0: earns the target"
}

const gauges = "a 1: x 0.02; b 5: x 0.01; c 0: x 0.05"

test "a plan may end on a bound only if the bound has the center's outcome" {
  (limit, reading, expected) = each(
    ("x < 10", "x 9.93 10.03", "[b] for 5: gets pass"),
    ("x < 10", "x 9.97 10.07", "[a] for 1: gets no grade"),
    ("x <= 10", "x 9.93 10.03", "[a] for 1: gets pass"),
    ("x <= 10", "x 9.97 10.07", "[b] for 5: gets no grade"),
    ("x < 10", "x 9.95 10.05", "no plan"),
    ("x <= 10", "x 9.95 10.05", "no plan"),
  )

  expect planned(assessed([("pass", limit)], reading), gauges) == expected
}

test "only an exact method settles a center that's on the bound" {
  on_bound = assessed([("pass", "x < 10")], "x 9.95 10.05")
  expect planned(on_bound, "{gauges}; exact 9: x 0") == "[exact] for 9: gets no grade"
}

test "a target only has to be decided, whichever grade the part turns out to have" {
  bar = assessed([("A", "s >= 50"), ("B", "s >= 40, s < 50"), ("reject", "")], "s 39 59")
  methods = "hardness 2: s 4; tensile 20: s 0.5"
  expect planned(bar, methods) == "[tensile] for 20: gets B"
  expect planned(bar, methods, target: "B") == "[hardness] for 2: earns the target"
  expect planned(bar, methods, target: "A") == "[tensile] for 20: misses the target"
  expect planned(bar, methods, target: "reject") == "[] for 0: earns the target"
}

test "limits that exclude a grade only together count" {
  joint = assessed([("fit", "x + y >= 1, x + -1 y >= 1"), ("scrap", "")], "x -2 2, y -2 2")
  expect planned(joint, "p 1: x 0.9; q 3: x 0.1; r 3: y 0.1") == "[p] for 1: gets scrap"
}

test "a limit that can't change the outcome may stay open" {
  piece = assessed([("A", "x <= 1"), ("B", "y <= 0")], "x -2 2, y -2 2")
  expect planned(piece, "p 1: x 1; q 0: y 0") == "[p] for 1: gets A"
}

test "of plans that tie, the one with the earliest method wins" {
  pair = assessed([("pass", "x + y <= 1.1")], "x -1 1, y -1 1")
  methods = ["a 0.1: x 0.1", "b 0.2: y 0.1", "c 0.2: x 0.1", "d 0.1: y 0.1"]
  expect planned(pair, methods.join(";")) == "[a] for 0.1: gets pass"
  expect planned(pair, methods.reversed().join(";")) == "[d] for 0.1: gets pass"
}

test "quantities that the scale doesn't name are ignored, and the plan has the whole method" {
  readings = measured_despite_clashes("x -1 1, y -1 1, z 0 1, z 2 3")
  pair = named_scale([("pass", "x + y <= 1.1")]).assess(readings)
  methods = "a 0.1: x 0.1, z 0.1, w 0.1; b 0.2: y 0.1; c 0.2: x 0.1; d 0.1: y 0.1; idle 0"
  expect planned(pair, methods) == "[a] for 0.1: gets pass"
  expect pair.plan(methods_of(methods)) is :plan(plan) and plan.methods == methods_of(methods)[..1]
}

test "a method's quantity has to match the scale's exactly" {
  piece = assessed([("pass", "x <= 10")], "x 9.98 ± 0.05")
  expect left_open(piece, "a 1: X 0.01")
    == ["pass: x <= 10 has a margin of 0.02, give or take 0.05"]
}

test "a target has to match a grade's name exactly" {
  piece = assessed([("pass", "x < 10")], "x 9.8 9.9")
  expect piece.plan([], target: "Pass") fails UnknownGrade(problem)
    and "{problem}" == "no grade is named Pass"
}

test "bad methods and targets are refused by name, even if the matter is settled" {
  settled = assessed([("pass", "x < 10")], "x 8.95 9.05")
  expect planned(settled, gauges) == "[] for 0: gets pass"
  expect planned(settled, gauges.replace("b 5", "b -1")) fails BadMethod {
    name: "b",
    flaw: :negative_cost,
  }

  expect planned(settled, gauges.replace("0.01", "-0.01")) fails BadMethod {
    name: "b",
    flaw: :negative_uncertainty("x"),
  }

  expect planned(settled, gauges.replace("c", "b")) fails BadMethod {
    name: "b",
    flaw: :repeated_name,
  }

  expect planned(settled, gauges, target: "good") fails UnknownGrade { name: "good" }
  expect planned(settled, "a 1: w -1", target: "good") fails BadMethod { name: "a", .. }
}

test "a method that names a quantity twice gives the finer uncertainty, in either order" {
  piece = assessed([("pass", "x <= 10")], "x 9.93 10.03")
  expect planned(piece, each("a 1: x 0.01, x 0.04", "a 1: x 0.04, x 0.01"))
    == "[a] for 1: gets pass"

  coarse = methods_of(each("a 1: x 0.03, x 0.04", "a 1: x 0.04, x 0.03"))
  expect piece.plan(coarse) is :no_plan([left]) and "{left}".ends_with("give or take 0.03")
}

test "a negative uncertainty is refused, even if its quantity is named again" {
  piece = assessed([("pass", "x <= 10")], "x 9.93 10.03")
  expect planned(piece, each("a 1: x -1, x 0.01", "a 1: x 0.01, x -1")) fails BadMethod {
    name: "a",
    flaw: :negative_uncertainty("x"),
  }
}

test "a grade that a stack only just reaches, within strict tolerances, isn't ruled out" {
  limits = "x + y + z >= 5.999999999999, x < 2, y < 2, z < 2"
  thin = assessed([("pass", limits)], "x -4 4, y -4 4, z -4 4")
  expect planned(thin, "a 2: x 1; b 1: y 1") == "[b] for 1: gets no grade"

  thinner = assessed([("pass", limits.replace("5.9", "3.9"))], "x -4 4, y -4 4, z -4 4")
  expect planned(thinner, "a 1: x 1; b 1: y 1; c 1: z 1") == "[a, b, c] for 3: gets no grade"
}

fn five_parts(center_of_a: Str) -> Assessment {
  total = "a + b + c + d + e"
  assessed(
    [
      ("tight", "{total} >= 49.9, {total} <= 50.1"),
      ("loose", "{total} >= 49.8, {total} <= 50.2"),
      ("scrap", ""),
    ],
    "a {center_of_a} ± 0.05, b 10 ± 0.05, c 10 ± 0.05, d 10 ± 0.05, e 10 ± 0.05",
  )
}

const five_gauges = "a 1: a 0.01; b 2: b 0.01; c 3: c 0.01; d 4: d 0.01; e 5: e 0.01"

test "a total with nested bands takes fewer gauges for the wider one" {
  parts = five_parts("10")
  expect planned(parts, five_gauges) == "[a, b, c, d] for 10: gets tight"
  expect planned(parts, five_gauges, target: "loose") == "[a, b] for 3: earns the target"
}

test "a total that no gauges would settle may still earn the wider band" {
  parts = five_parts("10.14")
  expect left_open(parts, five_gauges)
    == ["tight: a + b + c + d + e <= 50.1 has a margin of -0.04, give or take 0.05"]
  expect planned(parts, five_gauges, target: "loose") == "[a, b, c, d, e] for 15: earns the target"
}
