# Notes

## Open questions
None.

## Rules that must always hold
1. A grade called certain holds for every value within the intervals, and one called excluded holds
   for none. One called possible really could go either way.
2. Narrowing an interval never brings an excluded grade back, or makes the cautious verdict worse.
3. A quantity is inconsistent exactly when its readings, since any discard, share no value, whatever
   their order, and that's reported. Otherwise it's narrowed to exactly the values that they share.
   No call answers from an inconsistent quantity's readings, and only a discard clears it.
4. Whatever its true values, a part earns its cautious verdict or a better grade, and no better
   verdict could promise that. The lenient verdict never denies a grade that the part might earn.
5. The borderline limits are all those of possible grades that could go either way, and no others.
   Each has its sum's true range, and the margin from the center of that range to its bound.
6. Measuring as precisely as the package asks, around the same centers, settles the matter, and
   nothing less would.
7. Following a plan, around the same centers, settles what was asked, just as its answer said.
8. If any set of the methods would settle what was asked, there's a plan, and no such set is
   cheaper.
9. The order in which a method gives its uncertainties never changes a plan.
10. A figure that's shown is less than one unit of its last place from the exact one, and is exact
    if it fits in the places asked for.
11. Rounded advice allows no uncertainty that the exact advice doesn't, and an exact value meets it.
    It shows zero only when nothing but an exact value would do.
12. Rounding changes no standing, verdict or plan.

## Other rules
Numbers and readings:
- A number's text may have 5,000 significant digits, and the last of them may be up to 5,000 places
  from the units, unless the caller passes a larger `max_digits`. Arithmetic has no limit.
- As a float, a number that's too large is none, and one that's too small is 0.
- Readings that only touch are consistent, and leave the one value that they share.
- An inconsistent quantity has no interval, so it's left out of the readings' `centers` and a
  finding's values, and `has` ignores it. A clash or a discard may reorder the other `intervals`.
- A discard does nothing to a quantity that has no readings.

Grades:
- Quantities vary independently within their intervals. One that's named twice has one value.
- A grade holds wherever its limits do, even if a better one holds too. A grade with no limits
  always holds, and a scale with no grades awards none.
- Every quantity that a limit names needs a reading, even if the verdict doesn't depend on it.
- An assessment keeps the readings that it was made from, so neither a later clash nor planning
  changes it.
- A possible grade's limits are listed as borderline even if a better grade is certain.
- At a margin of 0, only an exact value settles a limit.

Plans:
- A plan only has to settle the outcome, or decide the target, so limits may stay open.
- A method may name a quantity that's unmeasured or inconsistent, if the scale doesn't. But a
  negative uncertainty is refused for those too, and even if its quantity is named again.
- A bad method or target is refused even if the matter is settled. The first bad method on the list
  is reported, and only then a bad target.

Speed:
- The sizes in README.md are enough. These plans take under 10 s, in any order of their limits and
  methods: a heat of steel with any 20 methods, a stack of 100 plates, dozens of small, separate
  choices, and 100 tolerances with 40 machines. A harder search may take longer, and so may
  uncertainties with thousands of digits.
