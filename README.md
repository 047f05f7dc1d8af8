# grading

This Stet package grades things from measurements that have error ranges. A part measured at 9.98,
give or take 0.05, may or may not be under a limit of 10. The package says which grades are certain,
possible or excluded, and gives a cautious or a lenient verdict. It also works out how much more
precision would settle the matter, and the cheapest measurements that would. Its arithmetic is
exact.

## Grading a part

Add the package to your project with `stet add PATH/TO/THIS/FOLDER lab/grading`. Then save this as
src/main.stet, and run it with `stet run src/main.stet`.

```stet
import lab/grading { Grade, Interval, Limit, Number, Readings, Scale, Sum }

fn main() {
  scale = Scale([
    Grade { name: "fine", limits: [Limit(Sum.of("length"), :under, Number("10"))] },
    Grade { name: "rough", limits: [Limit(Sum.of("length"), :at_most, Number("10.5"))] },
  ])

  var readings = Readings()
  readings.add("length", Interval.around(Number("9.98"), Number("0.05")))

  assessment = scale.assess(readings)
  Console.print(assessment.verdict(:cautious) else "no grade")
  Console.print(assessment.verdict(:lenient) else "no grade")
  for borderline in assessment.borderline() {
    Console.print("{borderline}, and needs an uncertainty {borderline.needed}")
  }
}
```

That prints:

    rough
    fine
    fine: length < 10 has a margin of 0.02, give or take 0.05, and needs an uncertainty under 0.02

A part's *outcome* is the best grade that its true values meet, or no grade if they meet none. The
cautious verdict is the worst possible outcome, and the lenient verdict is the best. A *borderline*
limit is one that could go either way.

In this folder, `stet run demo/main.stet` goes on to weighted sums and repeated readings.
demo/plan.stet plans measurements, and demo/report.stet rounds figures for a report.

## Four warnings

- **No call has a time limit.** A plan or a cautious verdict can take minutes on some inputs, which
  are listed under [Sizes and times](#sizes-and-times).
- **A borderline limit is open, even if its rounded figures make it look settled.** A margin of
  0.016, give or take 0.024, prints at 2 places as "0.02, give or take 0.02".
- **If no plan would do, the answer may list limits that have no bearing on the target.** It has all
  of those that would still be borderline.
- **Names must match exactly.** A reading of "X" is ignored by a scale that names only "x", and so
  is a method's uncertainty for "X".

## What's proved, and what's only tested

These rules are proved for every scale and all rational values, in any call that returns.

- **Numbers.** Adding, subtracting, multiplying, dividing and comparing are exact, and so are an
  interval's center and uncertainty.
- **Readings.** A quantity is inconsistent exactly when its readings since any discard share no
  value, whatever their order. A reading is refused exactly when its quantity is inconsistent or
  becomes so, and otherwise just the shared values are kept. A discard leaves its quantity
  unmeasured. Neither changes another quantity.
- **Grades.** A grade is called certain exactly when it holds for every value within the intervals,
  and excluded exactly when it holds for none. `outcomes` lists exactly the possible outcomes.
- **Verdicts.** The cautious verdict is the worst possible outcome, so the part earns that grade or
  a better one. The lenient verdict is the best possible outcome. The matter is called settled
  exactly when just one outcome is possible, which is when they agree.
- **Narrowing.** Narrowing an interval, or adding a reading that's accepted, never brings an
  excluded grade back, makes a certain one doubtful, worsens the cautious verdict or changes a
  settled one.
- **Borderline limits.** The list has exactly the limits that could go either way, of every possible
  grade, in order. Each possible grade has at least one. Each has its sum's true range, and the
  margin from the center of that range to its bound, which is negative on the wrong side.
- **Advice.** If the readings keep their centers, measuring as precisely as advised settles the
  matter, and nothing less would. An exact value always meets the advice. A quantity gets advice
  exactly when it could settle a limit alone, and a verdict exactly when it isn't settled.
- **Plans.** A plan has only methods from your list, and costs their total. If the readings keep
  their centers, following it settles what was asked, just as its conclusion says. If any set of the
  methods would do that, there's a plan, and it costs no more. Every uncertainty that you give to
  `measuring` counts, in whatever order.
- **Rounded figures.** A rounded number or piece of advice has the places asked for, except that
  advice that would round down to zero has the fewest that avoid that. It's exact if it fits in
  them, and is always less than one unit of its last place off. A number goes to the nearest figure,
  or the even one of two, and has a minus sign exactly when it's negative.
- **Rounded advice.** It allows nothing that the exact advice doesn't, and an exact value still
  meets it. It keeps its "under" or "at most", and shows zero exactly when the exact advice is zero.
- **Refusals.** A scale is refused exactly when two grades share a name, and an assessment or its
  outcomes exactly when a limit names a quantity that's unmeasured or inconsistent. Planning is
  refused exactly when a cost or an uncertainty is negative, two methods share a name, or the target
  isn't on the scale. Rounding is refused exactly when the places aren't from 0 to 100.

Rounding can't change a standing, a verdict or a plan, since the compiler lets `rounded_text` only
read its arguments.

The proofs stop in three places:
- **The solver is checked on every call.** It searches for values that meet several limits at once,
  and it isn't proved. Proved code checks each of its answers, and panics at a wrong one. So a slip
  there can't give you a wrong answer, but no proof says that a call won't panic, or that it ends.
- **They trust Stet's own libraries,** `big` and std, to do as they claim.
- **Four facts are proved by code that builds an example,** and so only where that code returns.
  They are that a range's ends can be reached, that a borderline limit could go either way, that the
  cautious verdict is itself a possible outcome, and that no larger factor would do. That code is
  called from proved.stet. A test runs it on random cases, and the package never does.

These are only tested:
- The solver ends, and its answers pass the check. The search for a plan ends without a panic.
- Numbers are read from text, compared by `==` and made into floats correctly.
- `Method(name, cost)` stores what you give it, and arguments have the right defaults.
- Text is right where the rules above don't cover it, as in a borderline limit's line with its
  rounded figures, a limit's name, and how a figure is spelled.
- The names of grades and the inconsistencies are in order, and the right failure is reported, with
  the right details.
- The right one of several equally cheap plans wins, and lists each method once and in order. The
  right limits are given when no plan would do.
- A quantity whose weight is 0 still needs readings that are consistent.

The tests also compare the standings, verdicts and outcomes with an independent model, and check the
borderline limits, the advice and the plans by brute force, in case a claim says the wrong thing.

## What you supply

| Call | What it makes |
|-|-|
| `Number("9.98")`, `Number("5e-3")`, `Number("1/3")`, `Number.from_int(2)` | An exact number. Other text fails with `BadNumber`. |
| `Sum.of("length").plus("width", weight)` | A weighted sum of quantities. A weight is 1 if you leave it out. |
| `Limit(sum, relation, bound, name: "girth")` | A limit, whose relation is `:under`, `:at_most`, `:at_least` or `:over`. The name is optional. |
| `Grade { name, limits }` | A grade, which holds where all of its limits do. |
| `Scale(grades)` | Grades in order, with the best first. A repeated name fails with `DuplicateGrade`. |
| `Interval(low, high)`, `Interval.around(center, uncertainty)`, `Interval.exactly(value)` | A reading, which includes both ends. A backward one fails with `EmptyInterval`. |
| `readings.add(quantity, interval)` | Narrows a quantity to what all its readings share. If that's nothing, it fails with `Inconsistent`, and the quantity stays inconsistent. |
| `readings.discard(quantity)` | Forgets all readings of one quantity, so that you can measure it afresh. Only this clears an inconsistency. |
| `Method(name, cost).measuring(quantity, uncertainty)` | A way to measure, for planning. Repeat `measuring` for each quantity that its one cost covers. If you name a quantity twice, the finer uncertainty counts. |

An inconsistency is remembered, even if you catch the failure and carry on. Each later reading of
that quantity fails with the details of its first clash. So do `assess`, `outcomes`, a sum's `range`
and a limit's `standing`, if they name it, even at weight 0. If no limit names it, it stops nothing.

## What you get

| Call | What it returns |
|-|-|
| `scale.assess(readings)` | An assessment. It fails with `Unmeasured` if a limit's quantity has no reading, or with `Inconsistent` if its readings disagree. Of several, it reports the first that the scale names. |
| `assessment.grades(:certain)`, or `:possible` or `:excluded` | The names of those grades. |
| `assessment.findings` | Each grade's standing, with values that pass it and values that fail it, where there are any. |
| `assessment.verdict(:cautious)` | The worst possible outcome, which means "this grade or better". It's none if some values within the readings meet no grade. |
| `assessment.verdict(:lenient)` | The best grade that isn't excluded, or none. |
| `assessment.rank(:cautious)`, or `:lenient` | How many grades are better than that verdict. |
| `assessment.is_settled()` | Whether the two verdicts agree. |
| `assessment.borderline()` | Each open limit of a possible grade. It has the sum's `range`, the `margin` from its center to the bound, the uncertainty `needed` to settle it, and in `needed_alone`, the quantities that could settle it by themselves. |
| `assessment.factor_to_settle()` | What every uncertainty has to be multiplied by to settle the verdict, such as "under 0.4". It's none if that's settled. |
| `assessment.plan(methods)`, or with `target: "B"` | The cheapest methods that would settle the verdict, or decide "B or better". |
| `number.rounded_text(places)`, or the same on a borderline limit or advice | Its text, with the figures rounded. |
| `scale.outcomes(readings)` | The grades that could turn out to be the best that holds, and whether all could be missed. It fails as `assess` does. |
| `readings.inconsistencies` | A map from each inconsistent quantity to its first clash, in the order that they clashed. |

The cautious verdict's own grade may be only possible. If A is "at least 50" and B is "at least 40
and under 50", a bar read at 49 to 52 is cautiously B, though it may turn out to meet A and miss B.
If you need a grade that surely holds, use `assessment.grades(:certain)`. A grade's limits are
judged together, so it's excluded if each can be met but never all at once.

Advice and plans suppose that the readings keep their centers. **Real readings move the centers, so
assess and plan again once you have them.**

### Plans
Following a plan leaves each quantity with the least of its present uncertainty and those that the
plan's methods give. Quantities that the scale doesn't name are ignored.
- `:plan(plan)` has the `methods` in the order of your list, their `cost`, and a `conclusion`.
  That's `:grade(name)` or `:no_grade`, or with a target, `:earns_target` or `:misses_target`. If
  the matter is settled already, the plan is empty and costs 0.
- `:no_plan(left)` has the limits that would still be borderline after using every method.
- Of equally cheap plans, the one with the fewest methods wins, and then the one with the earliest
  listed method that only one of them has.
- A bad method fails with `BadMethod`, and a target that isn't on the scale with `UnknownGrade`.

### Rounding
- A number, a margin and a "give or take" round to the nearest, with an exact half going to the even
  digit. A limit's own weights and bound aren't rounded.
- Advice rounds down, so that following it still settles the matter. If it would round down to zero,
  it gets more places, even past 100. So "under 0.0097" at 2 places is "under 0.009".
- Trailing zeros stay, and there's no point at 0 places. A negative figure keeps its minus sign even
  if it rounds to zero, so that a margin still shows its side.
- Places run from 0 to 100. Any other count fails with `BadPlaces`, which gives it as `places`.

## Sizes and times

These are rough times for an optimized build. Limits that the readings decide cost very little.

| Open limits | `assess` | `factor_to_settle` |
|-|-|-|
| 20,000 tolerances, each on its own quantity | 0.2 s | 0.4 s |
| A tolerance on a sum of 10,000 terms | 0.2 s | 0.3 s |
| Tolerances on the steps between 10,000 neighbors | 2 s | 4 s |
| Moving totals of ten, over 1,000 quantities | 0.2 s | 0.3 s |
| 100 tight limits that each name the same 50 quantities | 0.6 s | 4 s |
| 200 of those on 100 quantities | 10 s | 90 s |
| 1,000 quantities that have to rise, though their readings are all alike | 13 s | 0.01 s |

`outcomes` takes 1 s if two grades share 5,000 open tolerances, up to 5 s for 1,000 open bins, and
20 s if 1,000 tolerances of one grade follow from different ones of another. At worst, its time is
exponential in the number of overlapping grades. Discarding 20,000 inconsistent quantities takes 6
s.

The cautious verdict takes a few milliseconds, unless two or more possible grades are better than
every certain one. Then it can take as long as `outcomes`, on each call, so keep the answer. If two
grades cover every value between them, both take up to 90 s with 16 worse grades that each have two
quantities of their own. The verdict can take minutes with just three that each have 50.

| Limits and methods | `plan` |
|-|-|
| A carbon equivalent of seven elements, with the hardest 20 methods that we found | 0.03 s |
| The same, if each uncertainty has 1,000 digits, or 5,000 | 0.1 s, or 1 s |
| 100 tolerances, each with three gauges of its own, and one machine for them all | 0.05 s |
| The same, with 40 more machines that each measure ten of the quantities | Mostly under 0.7 s, and 5 s for the hardest of 200 lists |
| The same, with 60, 80 or 100 machines that each measure ten at random | 0.5 s, 1 s or 10 s |
| 1,000 tolerances, with their 3,000 gauges and one machine | 3 to 6 s |
| One tolerance, with 50,000 methods | 1.5 s, and 700 MB |
| 20 or 300 holes, each with three tolerances and a gauge for each pair of them | 0.01 s or 3 s |
| 100 limits, each on a sum of its own two quantities, with three gauges for each quantity | 0.3 s |
| A sum of 100 or 1,000 plates that are all alike, with a gauge for each | 0.01 s or 0.5 s |
| A sum of 100 or 300 parts, with three gauges each, whose costs and uncertainties all differ | 0.2 s or 4 s |
| A sum of 70 plates, with a gauge for each, and 20 machines that each measure ten at random | Up to 0.5 s |
| A sum of 20, 24 or 26 quantities, each with a method that costs just what it gains | 0.2 s, 2 s or 6 s, and up to 800 MB |

A plan is always the cheapest, however long that takes to find. The order of the limits and methods
matters little, and limits that share no useful method are planned separately. But at worst, the
time is exponential in the number of methods, and the memory grows at least with its square. These
are the slow kinds that we know of, and each takes minutes if it's a little larger:
- **Many machines that overlap and cost about the same.** The hardest lists above overlap in a
  regular pattern. A sum of 40 plates, with a gauge for each pair of neighbors, can take over 10 s.
- **Long sums that share quantities.** With three gauges each, a limit on 20 parts and another on
  eight of them take up to 4 s, as do ten limits on the same ten parts. With 30 and 15 parts, we
  gave up after 40 s. An upper and a lower limit on the same sum don't count as two.
- **A sum whose sets of gauges reach a great many different totals,** as in the table's last row.
  The memory grows with the time. We gave up on 1,000 plates whose gauges all differ, after 40 s.
- **Ruling out a grade by a long sum, when the centers miss another of its limits too.** With three
  gauges each, two such sums of seven parts take 1.5 s, and two of eight take 13 s, or far longer
  with other bounds. It can be as slow if the grade has a second open sum of the same parts, or
  allows the sum a range that's narrower than one part's uncertainty.
- **A target that can be earned in many ways.** One that forgives any one of 20 tolerances takes 1
  s, and any one of 100 takes minutes at least.

## Working on the package

grading.stet lists the public names, NOTES.md has the rules that any change has to keep, and
src/planning/README.md is the guide to the planner. Check a change with `stet prove --thorough`, and
then `stet test --thorough --scripts`, which also times the large scales and plans in test/.
