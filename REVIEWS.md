# Reviews

## 2027-01-08, of e32e77b

I found one bug, which is of speed. I saw no wrong answer and no panic. "±" is "give or take".

### What I tried
All of this went through an optimized program that imports the package.
- 48,000 small scales full of ties, strict limits, zero weights and exact readings, against an
  independent exact model. It compared standings, verdicts, outcomes, the factor to settle, plain
  and rounded borderline text, and plans with and without a target, including which tie wins.
- 100,000 numbers that were read, printed, rounded and made floats, against Python's fractions. Also
  odd text, such as `1 1/2`, `1,5` and huge exponents, and the message of each type of failure.
- Grids of up to 256 bins, nested grades of 5,000 tolerances, limits on differences and on distances
  from a mean, and 100 overlapping grades. Each call took under 2 s.
- Plans for 100 tolerances with overlapping machines (under 0.4 s), a search for the slowest 20
  methods for a heat of steel (under 0.1 s), and plans for long sums, which showed the bug.

### Bug: planning a long sum takes minutes, though one method is a clear bargain
**Input.** A stack has 70 plates, q0 to q69, and each reads 10 ± 0.05. The one grade needs their sum
to be at most 702.1. Each plate has a gauge, which costs 1 and gives it to 0.01. Last on the list is
a machine, which costs 1 and gives every plate to 0.01. Call `assessment.plan(methods)`.

**Right answer.** The machine alone, for 1, within seconds. It settles the verdict, nothing costs
less, and it would take 35 gauges to do the same. README.md says that the search is slow when "no
method is a clear bargain, so that a great many plans cost nearly the same", which isn't so here.

**What it did.** It gave that plan after 287 s. These are the times for n plates and a bound of
10.03 × n, with four runs sharing four cores. The machine alone is right in every row.

| Plates | The machine's cost | Its place on the list | Time |
|-|-|-|-|
| 60 | 1 | last | 36 s |
| 70 | 1 | last | 287 s |
| 80 or 100 | 1 | last | stopped after 480 s |
| 80 or 100 | 1 | first | 0.005 s |
| 80 or 100 | 0.99 | last | 0.005 s |
| 30 | 5, against 15 for gauges | last | 295 s |

The costs needn't tie. With 80 plates, gauges that cost 1.00, 1.01 and so on, and the machine first
on the list for 1.5, I also stopped it after 480 s.

### For the owner to decide
I saw each of these. They look deliberate, or could fairly be wanted, but could hurt a user.
1. **Should planning have a time limit, or cope with equal gauges?** With just 20 of those plates and
   no machine, any 10 gauges would do, and I stopped the call after 100 s. README.md warns of this.
2. **May a rounded borderline limit read as if it were settled?** With x at most 10, and x read at
   9.984 ± 0.024, 2 places give "a margin of 0.02, give or take 0.02", which would be a sure pass. At
   9.98 ± 0.05, 1 place gives "give or take 0.0". Both follow the ticket's rounding to the nearest.
3. **May advice round down, where the ticket says to the nearest and to keep the wording?** "At most
   0.016" prints as "at most 0.01", and "under 0.009" as "at most 0.00". That's safe to follow, but
   the second tells a lab that no instrument would do. NOTES.md has both as open questions.
4. **Should a method that names a quantity twice keep the finer uncertainty, or be refused?** The
   last one wins, and README.md doesn't say so. With x at most 10, read at 9.98 ± 0.05, a method
   `measuring` x to 0.01 and then to 0.04 gives "no plan would do". The other order gives a plan.
5. **Should "no plan would do" list limits that have no bearing on the target?** Take A (y at most 1
   and x at most 10) and B (x at most 10), with both quantities borderline. With the target B and no
   methods, it lists y's limit too, so a lab could buy an instrument that it doesn't need.
6. **Should a reading of a quantity that the scale doesn't name be reported?** With x under 10, a
   reading of 9.8 to 9.9, and one of 10.2 to 10.3 that's misnamed "X", give a certain pass.
