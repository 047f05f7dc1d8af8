# Reviews

## 2027-01-08, of e32e77b

I found one bug, which is of speed. I saw no wrong answer and no panic. "±" is "give or take".

### What I tried
All of this went through an optimized program that imports the package.
- 48,000 small scales full of ties, strict limits, zero weights and exact readings, against an
  independent exact model. It compared standings, verdicts, outcomes, the factor to settle, plain
  and rounded borderline text, and plans with and without a target, including which tie wins.
- 100,000 numbers that were read, printed, rounded and made floats, against Python's fractions. Also
  odd text, such as `1 1/2`, `1,5` and huge exponents, and the message of each type of failure.
- Grids of up to 256 bins, nested grades of 5,000 tolerances, limits on differences and on distances
  from a mean, and 100 overlapping grades. Each call took under 2 s.
- Plans for 100 tolerances with overlapping machines (under 0.4 s), a search for the slowest 20
  methods for a heat of steel (under 0.1 s), and plans for long sums, which showed the bug.

### Bug: planning a long sum takes minutes, though one method is a clear bargain
**Input.** A stack has 70 plates, q0 to q69, and each reads 10 ± 0.05. The one grade needs their sum
to be at most 702.1. Each plate has a gauge, which costs 1 and gives it to 0.01. Last on the list is
a machine, which costs 1 and gives every plate to 0.01. Call `assessment.plan(methods)`.

**Right answer.** The machine alone, for 1, within seconds. It settles the verdict, nothing costs
less, and it would take 35 gauges to do the same. README.md says that the search is slow when "no
method is a clear bargain, so that a great many plans cost nearly the same", which isn't so here.

**What it did.** It gave that plan after 287 s. These are the times for n plates and a bound of
10.03 × n, with four runs sharing four cores. The machine alone is right in every row.

| Plates | The machine's cost | Its place on the list | Time |
|-|-|-|-|
| 60 | 1 | last | 36 s |
| 70 | 1 | last | 287 s |
| 80 or 100 | 1 | last | stopped after 480 s |
| 80 or 100 | 1 | first | 0.005 s |
| 80 or 100 | 0.99 | last | 0.005 s |
| 30 | 5, against 15 for gauges | last | 295 s |

The costs needn't tie. With 80 plates, gauges that cost 1.00, 1.01 and so on, and the machine first
on the list for 1.5, I also stopped it after 480 s.

### For the owner to decide
I saw each of these. They look deliberate, or could fairly be wanted, but could hurt a user.
1. **Should planning have a time limit, or cope with equal gauges?** With just 20 of those plates and
   no machine, any 10 gauges would do, and I stopped the call after 100 s. README.md warns of this.
2. **May a rounded borderline limit read as if it were settled?** With x at most 10, and x read at
   9.984 ± 0.024, 2 places give "a margin of 0.02, give or take 0.02", which would be a sure pass. At
   9.98 ± 0.05, 1 place gives "give or take 0.0". Both follow the ticket's rounding to the nearest.
3. **May advice round down, where the ticket says to the nearest and to keep the wording?** "At most
   0.016" prints as "at most 0.01", and "under 0.009" as "at most 0.00". That's safe to follow, but
   the second tells a lab that no instrument would do. NOTES.md has both as open questions.
4. **Should a method that names a quantity twice keep the finer uncertainty, or be refused?** The
   last one wins, and README.md doesn't say so. With x at most 10, read at 9.98 ± 0.05, a method
   `measuring` x to 0.01 and then to 0.04 gives "no plan would do". The other order gives a plan.
5. **Should "no plan would do" list limits that have no bearing on the target?** Take A (y at most 1
   and x at most 10) and B (x at most 10), with both quantities borderline. With the target B and no
   methods, it lists y's limit too, so a lab could buy an instrument that it doesn't need.
6. **Should a reading of a quantity that the scale doesn't name be reported?** With x under 10, a
   reading of 9.8 to 9.9, and one of 10.2 to 10.3 that's misnamed "X", give a certain pass.

## 2027-01-08, of 76cad79, a second look

I found two more bugs, both of speed in `plan`. I saw no wrong answer and no panic. The code hasn't
changed since the review above, so its bug and its questions stand.

### What I tried
All of this went through an optimized program in a project of its own, after `stet add`.
- 2,000 histories of 30 readings and discards, against an independent model. After each step it
  compared the intervals, the clashes and their order, and the verdict and outcomes or their failure.
- 4,000 grades of up to 20 quantities and 60 or so tight limits, built from a known answer. Each
  kept its standing, factor and outcomes when its limits were shuffled and flipped, and its units
  changed by up to 1e400, which no float can hold.
- Limits on running totals, on curvature and on distances from one datum, and bins that share 1,000
  limits or come with 2,000 readings that no limit names. Each call took under 8 s.
- Plans with targets among 1,000 bins (2 s at most), for nested grades, for tolerances beside a sum,
  and for machines that overlap unevenly. The last two showed the bugs.

Both bugs start from README.md's 100 tolerances, which take 0.05 s to plan. The one grade needs each
of q0 to q99 to be at most 10, and each reads 9.98 ± 0.05. Each has three gauges of its own: coarse
(costs 1, gives 0.03), fine (2, 0.02) and finest (3, 0.01). Up to four runs shared four cores.

### Bug 1: one limit on x + y, listed after the tolerances, makes planning take minutes
**Input.** End the grade with one more limit, x + y at most 1.1. Each of x and y reads 0 ± 1, and has
two gauges at the end of the list: one costs 10 and gives 0.7, and the other costs 20 and gives 0.4.
Call `assessment.plan(methods)`.

**Right answer.** The 100 fine gauges, x's gauge for 10 and y's for 20, for 230, within seconds. The
sum shares no quantity or method with the tolerances, so their plans just add up, and each takes
under 0.1 s alone. README.md warns of a long sum or many short ones, and this has one, of two terms.

**What it did.** I stopped it after 480 s. With that limit first in the grade, it gives the right
plan in 0.05 s. With it last, just 20 tolerances take 6 s, 24 take 71 s, and I stopped 30 after 480 s.

### Bug 2: 40 machines take minutes, where README.md says 0.4 s
**Input.** After the gauges, list a machine that costs 250 and gives every quantity to 0.01, and then
machines 0 to 39, which cost 10 each. Machine k gives ten quantities to 0.01: those numbered
(7k + j²) mod 100, for j from 0 to 9. Call `assessment.plan(methods)`.

**Right answer.** A plan for 146, within seconds. Machines 0, 2, 8, 10, 16, 18, 33 and 39 cost that,
with fine gauges for the other 33 quantities, and a short exact search of my own showed in 0.13 s that
nothing costs less. README.md's row for "40 more machines that each measure ten of the quantities"
says 0.4 s, whichever ten they are. There's no sum here, so no quantity can make up for another.

**What it did.** I stopped it after 480 s. Of eight lists whose machines had random quantities and
costs from 3 to 25, three took 2 to 28 s, and I stopped five after 30 s. It only met README.md's
time when ten of the machines covered everything exactly, or each measured ten quantities in a row.

### For the owner to decide
README.md says that these calls are exponential at worst, but its examples don't suggest these sizes.
1. **Should the cautious verdict be quick for five grades?** A is x at least 50, B is x under 50, and
   x reads 50 ± 1, so the verdict is plainly B. If three worse grades each have 50 open tolerances of
   their own, it takes 154 s, though `assess` takes 2 ms. With six of 10 each, I stopped it after
   400 s. README.md's slow example has 18 grades, and doesn't say that their limits multiply the time.
2. **Should planning be quick for many small, separate choices?** Take 20 holes, each with three of
   the tolerances above. The only methods are a gauge for each pair of a hole's quantities, which
   costs 1 and gives 0.01, so any two for each hole would do. I stopped it after 400 s. Ten holes
   take 0.2 s.
3. **Should planning be quick for a target that forgives one tolerance?** Follow the grade of 100
   tolerances with 100 rework grades, which each leave out a different one. With the gauges above and
   the last grade as the target, I stopped it after 400 s. With no target, it takes 0.1 s.
