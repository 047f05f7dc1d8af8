# grading

A Stet package that applies threshold rules to measurements with error ranges. A part measured at
9.98, give or take 0.05, may or may not be under a limit of 10. This says which grades are certain,
possible or excluded, gives a cautious or a lenient verdict, and works out how much more precision
would settle the matter, and the cheapest measurements that would. All of its arithmetic is exact.

Add it to your project with `stet add PATH/TO/THIS/FOLDER lab/grading`.

```stet
import lab/grading { Grade, Interval, Limit, Number, Readings, Scale, Sum }

fn main() {
  scale = Scale([
    Grade { name: "fine", limits: [Limit(Sum.of("length"), :under, Number("10"))] },
    Grade { name: "rough", limits: [Limit(Sum.of("length"), :at_most, Number("10.5"))] },
  ])

  var readings = Readings()
  readings.add("length", Interval.around(Number("9.98"), Number("0.05")))

  assessment = scale.assess(readings)
  Console.print(assessment.verdict(:cautious) else "no grade")
  Console.print(assessment.verdict(:lenient) else "no grade")
  for borderline in assessment.borderline() {
    Console.print("{borderline}, and needs an uncertainty {borderline.needed}")
  }
}
```

That prints:

    rough
    fine
    fine: length < 10 has a margin of 0.02, give or take 0.05, and needs an uncertainty under 0.02

demo/main.stet goes on to weighted sums and repeated readings. `stet build demo/main.stet -o tmp/demo`
builds it.

## What you supply

| Call | What it makes |
|-|-|
| `Number("9.98")`, `Number("5e-3")`, `Number("1/3")`, `Number.from_int(2)` | An exact number. Other text fails with `BadNumber`. |
| `Sum.of("length").plus("width", weight)` | A weighted sum of quantities. A weight is 1 if you leave it out. |
| `Limit(sum, relation, bound, name: "girth")` | A limit, whose relation is `:under`, `:at_most`, `:at_least` or `:over`. The name is optional. |
| `Grade { name, limits }` | A grade, which holds where all of its limits do. |
| `Scale(grades)` | Grades in order, with the best first. A repeated name fails with `DuplicateGrade`. |
| `Interval(low, high)`, `Interval.around(center, uncertainty)`, `Interval.exactly(value)` | A reading, which includes both ends. A backward one fails with `EmptyInterval`. |
| `readings.add(quantity, interval)` | Narrows a quantity to what all its readings share. If that's nothing, it fails with `Inconsistent`, and the quantity stays inconsistent. |
| `readings.discard(quantity)` | Forgets all readings of one quantity, so that you can measure it afresh. Only this clears an inconsistency. |
| `Method(name, cost).measuring(quantity, uncertainty)` | A way to measure, for planning. Repeat `measuring` for each quantity that its one cost covers. If you name a quantity twice, the finer uncertainty counts. |

**Names must match exactly.** A reading of "X" is ignored by a scale that names only "x", and so is a
method's uncertainty for "X".

## What you get

| Call | What it returns |
|-|-|
| `scale.assess(readings)` | An assessment. It fails with `Unmeasured` if a limit's quantity has no reading, or with `Inconsistent` if its readings disagree. Of several, it reports the first that the scale names. |
| `assessment.grades(:certain)`, or `:possible` or `:excluded` | The names of those grades. |
| `assessment.findings` | Each grade's standing, with values that pass it and values that fail it, where there are any. |
| `assessment.verdict(:cautious)` | The worst possible outcome, which means "this grade or better". It's none if some values within the readings meet no grade. |
| `assessment.verdict(:lenient)` | The best grade that isn't excluded, or none. |
| `assessment.rank(:cautious)`, or `:lenient` | How many grades are better than that verdict. |
| `assessment.is_settled()` | Whether the two verdicts agree. |
| `assessment.borderline()` | Each open limit of a possible grade. It has the sum's `range`, the `margin` from its center to the bound, the uncertainty `needed` to settle it, and in `needed_alone`, the quantities that could settle it by themselves. |
| `assessment.factor_to_settle()` | What every uncertainty has to be multiplied by to settle the verdict, such as "under 0.4". It's none if that's settled. |
| `assessment.plan(methods)`, or with `target: "B"` | The cheapest methods that would settle the verdict, or decide "B or better". See Planning measurements. |
| `number.rounded_text(places)`, or the same on a borderline limit or advice | Its text, with the figures rounded. See Rounding for a report. |
| `scale.outcomes(readings)` | The grades that could turn out to be the best that holds, and whether all could be missed. It fails as `assess` does. |
| `readings.inconsistencies` | A map from each inconsistent quantity to its first clash, in the order that they clashed. |

The cautious verdict's own grade may be only possible. If A is "at least 50" and B is "at least 40
and under 50", a bar read at 49 to 52 is cautiously B, though it may turn out to meet A and miss B.
If you need a grade that surely holds, use `assessment.grades(:certain)`.

A grade's limits are judged together, so it's excluded if each can be met but never all at once.
Advice on precision supposes that the readings keep their centers. A new reading may fall nearer the
limit, so assess again once you have it.

An inconsistency is remembered, even if you catch the failure and carry on. Each later reading of
that quantity fails with the details of its first clash. So do `assess`, `outcomes`, a sum's `range`
and a limit's `standing`, if they name it, even at weight 0. If no limit names it, it stops nothing.

## Planning measurements

```stet
import lab/grading { Grade, Interval, Limit, Method, Number, PlanAnswer, Readings, Scale, Sum }

fn main() {
  scale = Scale([
    Grade { name: "A", limits: [Limit(Sum.of("strength"), :at_least, Number("50"))] },
    Grade { name: "B", limits: [Limit(Sum.of("strength"), :at_least, Number("40"))] },
  ])

  var readings = Readings()
  readings.add("strength", Interval.around(Number("49"), Number("10")))
  hardness = Method("hardness", Number("2")).measuring("strength", Number("4"))
  tensile = Method("tensile", Number("20")).measuring("strength", Number("0.5"))

  assessment = scale.assess(readings)
  report(assessment.plan([hardness, tensile]))
  report(assessment.plan([hardness, tensile], target: "B"))
  report(assessment.plan([hardness]))
}

fn report(answer: PlanAnswer) {
  match answer {
    :plan(plan) => {
      names = plan.methods.map(method => method.name).join(", ")
      Console.print("[{names}] for {plan.cost}: the bar {plan.conclusion}")
    }
    :no_plan(left) => {
      Console.print("no plan would do")
      for borderline in left { Console.print("  {borderline}") }
    }
  }
}
```

That's demo/plan.stet, and it prints:

    [tensile] for 20: the bar gets B
    [hardness] for 2: the bar earns the target
    no plan would do
      A: strength >= 50 has a margin of -1, give or take 4

Following a plan leaves each quantity with its present center, and the least of its present
uncertainty and those that the plan's methods give. **Real readings move the centers, so assess and
plan again once you have them.**

- `:plan(plan)` has the `methods` in the order of your list, their `cost`, and a `conclusion`. That's
  `:grade(name)` or `:no_grade`, or with a target, `:earns_target` or `:misses_target`. If the matter
  is settled already, the plan is empty and costs 0.
- `:no_plan(left)` has the limits that would still be borderline after using every method. It
  lists all of them, even one that has no bearing on the target.
- Of equally cheap plans, the one with the fewest methods wins, and then the one with the earliest
  listed method that only one of them has.
- A negative cost or uncertainty, or a repeated name, fails with `BadMethod`. A target that isn't on
  the scale fails with `UnknownGrade`. Quantities that the scale doesn't name are ignored.

## Rounding for a report

A number, a borderline limit and any advice on precision each have `rounded_text(places)`.

```stet
import lab/grading { Grade, Interval, Limit, Number, Readings, Scale, Sum }

const places = 3

fn main() {
  equivalent = Sum.of("C").plus("Mn", Number("1/6"))
  weldable = Grade { name: "weldable", limits: [Limit(equivalent, :at_most, Number("0.405"))] }

  var readings = Readings()
  readings.add("C", Interval.around(Number("0.17"), Number("0.01")))
  readings.add("Mn", Interval.around(Number("1.34"), Number("0.04")))
  Console.print("carbon equivalent: {equivalent.range(readings).center().rounded_text(places)}")

  assessment = Scale([weldable]).assess(readings)
  for borderline in assessment.borderline() {
    Console.print(borderline.rounded_text(places))
    Console.print("  the sum needs an uncertainty {borderline.needed.rounded_text(places)}")
    for quantity, needed in borderline.needed_alone {
      Console.print("  {quantity} alone needs an uncertainty {needed.rounded_text(places)}")
    }
  }

  if assessment.factor_to_settle() is some(factor) {
    Console.print("or multiply every uncertainty by {factor.rounded_text(places)}")
  }
}
```

That's demo/report.stet, and it prints:

    carbon equivalent: 0.393
    weldable: C + 1/6 * Mn <= 0.405 has a margin of 0.012, give or take 0.017
      the sum needs an uncertainty at most 0.011
      C alone needs an uncertainty at most 0.005
      Mn alone needs an uncertainty at most 0.010
    or multiply every uncertainty by at most 0.700

- A number, a margin and a "give or take" round to the nearest, with an exact half going to the even
  digit. A limit's own weights and bound aren't rounded.
- **A borderline limit is open, even if its rounded figures make it look settled.** A margin of 0.016,
  give or take 0.024, prints at 2 places as "0.02, give or take 0.02".
- **Advice rounds down, so that following it still settles the matter.** Above, the margin and the
  advice for the sum are both 7/600, and an uncertainty of 0.012 would leave the limit open.
- Advice shows zero only if nothing but an exact value would do. If other advice would round down to
  zero, it gets just enough more places to show a digit that isn't 0, even past 100 places. So
  "under 0.0097" at 2 places is "under 0.009". Advice always keeps its own "under" or "at most".
- Trailing zeros stay, and there's no point at 0 places. A negative figure keeps its minus sign even
  if it rounds to zero, so that a margin still shows its side.
- Places run from 0 to 100. Any other count fails with `BadPlaces`, which gives it as `places`.

## How large a scale can be

**No call has a time limit.** These are rough times for an optimized build. Limits that the readings
decide cost very little.

| Open limits | `assess` | `factor_to_settle` |
|-|-|-|
| 20,000 tolerances, each on its own quantity | 0.2 s | 0.4 s |
| A tolerance on a sum of 10,000 terms | 0.2 s | 0.3 s |
| Tolerances on the steps between 10,000 neighbors | 2 s | 4 s |
| Moving totals of ten, over 1,000 quantities | 0.2 s | 0.3 s |
| 100 tight limits that each name the same 50 quantities | 0.6 s | 4 s |
| 200 of those on 100 quantities | 10 s | 90 s |
| 1,000 quantities that have to rise, though their readings are all alike | 13 s | 0.01 s |

`outcomes` takes about as long as `assess` for a few grades. It takes 1 s if two share 5,000 open
tolerances, 20 s if 1,000 tolerances of one follow from different ones of another, and up to 5 s for
1,000 open bins. At worst, its time is exponential in the number of overlapping grades. It takes
90 s if two grades cover every value between them, and 16 worse ones each have two quantities of
their own.

The cautious verdict takes a few milliseconds at most, unless two or more possible grades are better
than every certain one. Then it makes some of the searches that `outcomes` does, so it can take as
long, and it's exponential at worst too. It takes 0.01 s for the two grades that share 5,000
tolerances, 1.5 s for 1,000 open bins, and 60 to 90 s for those 18 grades. Each call of `verdict` or
`rank` searches afresh, so keep the answer. No other call pays for it.

The grades' open limits multiply that time, so **the cautious verdict can take minutes with just five
grades,** if two cover every value between them, and three worse ones each have 50 open tolerances of
their own.

Discarding an inconsistent quantity visits the other inconsistent ones, to keep them in order. It
takes 6 s to discard 20,000 that have all clashed.

A plan is always the cheapest, however long that takes to find.

| Limits and methods | `plan` |
|-|-|
| A carbon equivalent of seven elements, with the hardest 20 methods that we found | 0.03 s |
| The same, if each uncertainty has 1,000 digits, or 5,000 | 0.1 s, or 1 s |
| 100 tolerances, each with three gauges of its own, and one machine for them all | 0.05 s |
| The same, with 40 more machines that each measure ten of the quantities | Mostly under 0.7 s, and 5 s for the hardest of 200 lists |
| The same, with 60, 80 or 100 machines that each measure ten at random | 0.5 s, 1 s or 10 s |
| 1,000 tolerances, with their 3,000 gauges and one machine | 3 to 6 s |
| One tolerance, with 50,000 methods | 1.5 s, and 700 MB |
| 20 or 300 holes, each with three tolerances and a gauge for each pair of them | 0.01 s or 3 s |
| 100 limits, each on a sum of its own two quantities, with three gauges for each quantity | 0.3 s |
| A sum of 100 or 1,000 plates that are all alike, with a gauge for each | 0.01 s or 0.5 s |
| A sum of 100 or 300 parts, with three gauges each, whose costs and uncertainties all differ | 0.2 s or 4 s |
| A sum of 70 plates, with a gauge for each, and 20 machines that each measure ten at random | Up to 0.5 s |
| A sum of 20, 24 or 26 quantities, each with a method that costs just what it gains | 0.2 s, 2 s or 6 s, and up to 800 MB |

The order of the limits and methods matters little. Limits that share no useful method are planned
separately, so their choices don't multiply. But at worst, the time is exponential in the number of
methods that a plan could need. These are the slow kinds that we know of, and each takes minutes if
it's a little larger:
- **Many machines that overlap and cost about the same.** The hardest lists above overlap in a regular
  pattern. A sum of 40 plates, with a gauge for each pair of neighbors, can take over 10 s.
- **Long sums that share quantities.** With three gauges each, a limit on 20 parts and another on
  eight of them take up to 4 s, as do ten limits on the same ten parts. With 30 and 15 parts, we gave
  up after 40 s. An upper and a lower limit on the same sum don't count as two.
- **A sum whose sets of gauges reach a great many different totals,** as in the table's last row. The
  memory grows with the time. We gave up on 1,000 plates whose gauges all differ, after 40 s.
- **Ruling out a grade by a long sum, when the centers miss another of its limits too.** With three
  gauges each, two such sums of seven parts take 1.5 s, and two of eight take 13 s. It can be as slow
  if the grade has a second open sum of the same parts, or allows the sum a range that's narrower
  than one part's uncertainty.
- **A target that can be earned in many ways.** One that forgives any one of 20 tolerances takes 1 s,
  and any one of 100 takes minutes at least.

The search also judges the grades again for each promising set of methods. That can take as long as
`assess`, or with a target or a long sum, as long as `outcomes`. Its memory grows at least with the
square of the number of methods.

## What's proved, checked and tested

The rules below are proved for every scale and all rational values, in any call that returns. A
part's *outcome* is the best grade that its true values meet, or no grade if they meet none.

Readings and numbers:
- A quantity is inconsistent exactly when its readings since any discard share no value, whatever
  their order. A scale that names it then gets no assessment and no outcomes.
- A reading is refused exactly when its quantity is inconsistent already or becomes so. Otherwise
  just the shared values are kept. A discard leaves its quantity unmeasured. Neither changes another
  quantity.
- Adding, subtracting, multiplying, dividing and comparing numbers are exact, and so are an
  interval's center and uncertainty.

Grades and verdicts:
- A grade is called certain exactly when it holds for every value within the intervals, and excluded
  exactly when it holds for none.
- `outcomes` lists exactly the grades that could be the outcome.
- The cautious verdict is the worst possible outcome. So the part earns that grade or a better one,
  and no better verdict could promise that. The lenient verdict is the best possible outcome.
- `is_settled` is true exactly when just one outcome is possible, which is when the verdicts agree.
- Narrowing an interval, or adding a reading that's accepted, never brings an excluded grade back,
  makes a certain one doubtful, makes the cautious verdict worse or changes a settled verdict.
- A scale is refused exactly when two grades share a name, and an assessment exactly when a limit
  names a quantity that's unmeasured or inconsistent.

Borderline limits and advice, where advice supposes that the readings keep their centers:
- The borderline list has exactly the limits that could go either way, of every possible grade, in
  order. Each possible grade has at least one.
- A borderline limit's `range` runs from the lowest value that its sum can take to the highest. Its
  `margin` is from the center of that range to the bound, and is negative on the wrong side.
- Measuring as precisely as advised settles the matter, and nothing less would. That's so of `needed`
  for a limit's sum, `needed_alone` for one quantity, and `factor_to_settle` for the verdict.
- `needed_alone` lists exactly the quantities that could settle the limit by themselves.
  `factor_to_settle` is none exactly when the verdict is settled already.
- An uncertainty of 0 meets any advice, so it never says "under 0". It may say "at most 0".

Plans, which suppose the same:
- A plan has only methods from your list, and costs their total. Following it settles what was
  asked, just as its conclusion says.
- If any set of the methods would settle what was asked, there's a plan, and it costs no more.
- Planning is refused exactly when a cost or an uncertainty is negative, two methods share a name, or
  the target isn't on the scale.
- Those rules count every uncertainty that you give to `measuring`, in whatever order.

The rounded text of a number or of advice:
- Its figure has the places asked for, except that advice that would round down to zero has the
  fewest that avoid that. It's exact if it fits in them, and is always less than one unit of its last
  place from the exact one.
- A number goes to the nearest figure, or the even one of two. It has a minus sign exactly when the
  number is negative.
- Rounded advice allows nothing that the exact advice doesn't, and an uncertainty of 0 still meets it.
  It keeps its "under" or "at most", and shows zero exactly when the exact advice is zero.
- Rounding is refused exactly when the places aren't from 0 to 100.

Rounding can't change a standing, a verdict or a plan, since the compiler lets `rounded_text` only
read its arguments, and it returns only text.

The proofs stop in three places:
- **The solver is checked on every call.** The solver is the code that searches for values that meet
  several limits at once, and it isn't proved. Proved code checks each of its answers, and panics at
  a wrong one. So a slip there can't give you a wrong answer, but no proof says that a call won't
  panic, or that it ends.
- **They trust Stet's own libraries,** `big` and std, to do as they claim.
- **Four facts are proved by code that builds an example,** and so only where that code returns. They
  are that a range's ends can be reached, that a borderline limit could go either way, that the
  cautious verdict is itself a possible outcome, and that no larger factor would do. That code is
  called from proved.stet. A test runs it on random cases, and the package never does.

These are only tested:
- That the solver ends, and that its answers pass the check. It's tried on small whole numbers, and
  on up to ten quantities with decimals, fractions and sizes from 1e-20 to 1e21, including ties and
  cases with known answers. The scripts in test/ run far larger scales, and limit their time.
- Reading a number from text, `==` on numbers, and `to_float`.
- That `Method(name, cost)` stores what you give it, and measures nothing yet.
- All text that the rules above don't cover. That includes a borderline limit's whole line, with its
  rounded margin and "give or take", and how a figure is spelled.
- The order of the names from `grades` and `outcomes`, the order of `inconsistencies`, which failure
  is reported and its details, a limit's name, and the defaults of arguments.
- Which of several equally cheap plans wins, that a plan lists each method once and in order, the
  limits that are given when no plan would do, and that the search for a plan ends without a panic.
  The scripts in test/ time it on drawn stacks, machines and separate choices.
- That a quantity whose weight is 0 still needs readings that are consistent.

The tests also compare the standings, verdicts and outcomes with an independent model, and check the
borderline limits, the advice and the plans by brute force, in case a claim says the wrong thing.
