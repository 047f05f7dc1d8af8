# Notes

## Open questions
None.

## Rules that must always hold
1. A grade called certain holds for every value within the intervals.
2. A grade called excluded holds for no value within the intervals.
3. A grade called possible really could go either way.
4. Narrowing an interval never brings an excluded grade back.
5. A quantity is inconsistent exactly when its readings, since any discard, share no value, whatever
   their order, and that's reported. Otherwise it's narrowed to exactly the values that they share.
6. Whatever its true values, a part earns its cautious verdict or a better grade, and no better
   verdict could promise that. The lenient verdict never denies a grade that the part might earn.
7. Measuring as precisely as the package asks, around the same centers, settles the matter, and
   nothing less would.
8. The borderline limits are all those of possible grades that could go either way, and no others.
   Each has its sum's true range, and the margin from the center of that range to its bound.
9. Narrowing an interval never makes the cautious verdict worse.
10. No grade is ever judged from an inconsistent quantity, and no other call answers from its
    readings. Only a discard clears an inconsistency.
11. Following a plan, around the same centers, settles what was asked, just as its answer said.
12. No cheaper set of the methods would settle it.
13. The answer is that no plan would do only when no set of the methods would.
14. A figure that fits in the places asked for is shown exactly.
15. A figure that's shown is less than one unit of its last place from the exact one.
16. Rounding changes no standing, verdict or plan.
17. Rounded advice allows no uncertainty that the exact advice doesn't, and an exact value meets it.
    It shows zero only when nothing but an exact value would do.
18. The order in which a method gives its uncertainties never changes a plan.

## Other rules
- A grade holds wherever its limits do, even if a better one holds too. The best grade that holds is
  the part's *outcome*.
- The cautious verdict is the worst possible outcome, and its rank follows it. It's none if some
  values within the readings meet no grade.
- Each later reading of an inconsistent quantity fails with the details of its first clash. So does
  a call on a scale, a limit or a sum that names it, even at weight 0. It stops nothing else.
- An inconsistent quantity has no interval, so it's left out of the readings' `centers` and a
  finding's values, and `has` ignores it. A clash or a discard may reorder the other `intervals`.
- An assessment keeps the readings that it was made from, so a later clash doesn't change it.
- Of several quantities that are unmeasured or inconsistent, the first that's named is reported.
- Inconsistent quantities are listed in the order that they clashed.
- A discard leaves its quantity unmeasured, and the others untouched. It does nothing to a quantity
  that has no readings.
- Advice on precision supposes that the readings keep their centers.
- Following a plan leaves each quantity with its center, and the least of its present uncertainty and
  those that the plan's methods give. Planning itself changes nothing.
- A plan only has to settle the outcome, so limits may stay open. With a target grade, it only has to
  decide whether the part earns that grade or a better one.
- Of equally cheap plans, the one with the fewest methods wins, and then the one with the earliest
  listed method that only one of them has. So a settled matter gets the empty plan.
- If no plan would do, the answer has every borderline limit that all of the methods would leave,
  even one that has no bearing on the target.
- A method's quantities that the scale doesn't name are ignored, even if they're unmeasured or
  inconsistent. But a negative uncertainty is refused for those too, and even if its quantity is
  named again.
- A negative cost or uncertainty, a repeated method name and an unknown target are refused even if the
  matter is settled. The first bad method on the list is reported, and only then a bad target.
- No call has a time limit, and the sizes in README.md are enough. These plans take under 10 s, in
  any order of their limits and methods: a heat with any 20 methods, a stack of 100 plates, dozens of
  small, separate choices, and 100 tolerances with 40 machines. A harder search may take longer, and
  so may uncertainties with thousands of digits.
- Readings that only touch are consistent, and leave the one value that they share.
- Quantities vary independently within their intervals. One that's named twice has one value.
- Every quantity that a limit names needs a reading, even if its weight is 0 or the verdict doesn't
  depend on it. Readings of other quantities are allowed.
- A grade with no limits always holds, and a scale with no grades awards none.
- A margin is negative if the center of the readings misses the limit. At a margin of 0, only an
  exact value settles it.
- A possible grade's limits are listed as borderline even if a better grade is certain.
- A number's text may have 5,000 significant digits, and the last of them may be up to 5,000 places
  from the units, unless the caller passes a larger `max_digits`. Arithmetic has no limit.
- A number, a margin and a "give or take" round to the nearest, with an exact half going to the even
  digit. Advice rounds down. A limit's own weights and bound are never rounded.
- Rounded advice keeps its own "under" or "at most". If it isn't zero but would round down to zero, it
  gets just enough more places to show its first digit that isn't 0, even past 100.
- A rounded figure keeps its trailing zeros, has no point at 0 places, and keeps its minus sign even
  if it rounds to zero.
- A caller may ask for 0 to 100 places. Any other count is refused, with a failure that gives it.
