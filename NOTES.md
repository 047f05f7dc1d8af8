# Notes

## Open questions
- **Does a grade hold for a part that also meets a better grade?** Here it does: a grade holds
  wherever all of its limits do. The best grade that holds is the part's *outcome*, and the package
  reports both.
- **What's the cautious verdict if every value earns some grade, but no one grade is certain?** With
  "up to 10" and "over 10", a reading of 9 to 11 gets no grade, since either could be wrong. If the
  scale ends with "scrap", it gets that, though `outcomes` shows that scrap can't be its outcome.
  The other choice is the worst possible outcome, which may be a grade that the part doesn't meet.
- **Should an inconsistent reading stop later assessments?** Here it's refused and forgotten. After
  1 to 2 and a refused 3 to 4, "under 2.5" is called certain, so a caller who catches the failure
  and carries on is trusting whichever came first. The other choice is to refuse to assess that
  quantity.
- **Where will a more precise reading fall?** Nobody knows, so the precision that would settle a
  matter is worked out for readings that keep their present centers. A reading of 10, give or take
  0.01, is as precise as 9.98 asks for a limit of 10, and settles nothing.
- **How large does a scale have to be?** The spec gives no size. README.md lists a few kinds that
  take from ten seconds to minutes, and no call has a limit on its time.

## Rules that must always hold
1. A grade called certain holds for every value within the intervals.
2. A grade called excluded holds for no value within the intervals.
3. A grade called possible really could go either way.
4. Narrowing an interval never brings an excluded grade back.
5. Readings of one quantity that don't overlap are reported as inconsistent. Those that do are
   narrowed to exactly the values that they share.
6. The cautious verdict never awards a grade that the part might miss, and the lenient one never
   denies a grade that it might earn.
7. Measuring as precisely as the package asks, around the same centers, settles the matter, and
   nothing less would.
8. The borderline limits are all those of possible grades that could go either way, and no others.
   Each has its sum's true range, and the margin from the center of that range to its bound.

## Other rules
- Readings that only touch are consistent, and leave the one value that they share.
- Quantities vary independently within their intervals. One that's named twice has one value.
- Every quantity that a limit names needs a reading, even if its weight is 0 or the verdict doesn't
  depend on it. Readings of other quantities are allowed.
- A grade with no limits always holds, and a scale with no grades awards none.
- A margin is negative if the center of the readings misses the limit. At a margin of 0, only an
  exact value settles it.
- A possible grade's limits are listed as borderline even if a better grade is certain.
- A number's text may have 5,000 significant digits, and the last of them may be up to 5,000 places
  from the units, unless the caller passes a larger `max_digits`. Arithmetic has no limit.
