# The planner

`assessment.plan(methods)` finds the cheapest methods that would settle a verdict. Start with
plan.stet, which has the answer's types and what's claimed of them, and then read cheapest.stet.

## Its words
- **Picks** are some of the caller's methods, given by their positions on the list. A `Plan` is only
  made from the winning picks. A search's branch has some methods **taken**, and some **banned**.
- The **goal** is to have the conclusion that the centers of the readings have. Picks reach it if
  all of the values that they'd leave meet it. A **miss** is some values that don't.
- A **need** is something that all picks that reach the goal must have, in terms of methods alone.
  It's a **choice**, which any one of its methods meets, or a **stack**, which limits how far the
  terms of a sum may rise in total. A **cover** is some picks that meet a list of needs.
- A **price** is a method's cost as a whole number, with the rules for ties folded in.

## Its modules, in the order to read them
| Module | What it does |
|-|-|
| plan | Checks the request, sets the goal, and turns the winning picks into a `Plan`. |
| method, price | Say what a method would read, and give it a price. |
| goal, outlook | Find a miss among the values that some picks would leave. |
| cheapest | Runs the outer search. |
| need, choice, stack | Define the needs, and what's left of them in a branch. |
| need_finder, stacking | Turn a miss into a need, which is a stack where that would help. |
| cover | Runs the inner search. |
| estimate, split | Spare the inner search work, by a floor on the price and by separating needs. |

The files that end in `_lemmas` only hold proofs, so you can skip them at first.

## Why there are two searches
Only the grades can say whether picks reach the goal, and judging them is slow. Needs are quick to
check, but there can be far too many to list in advance.

So the inner search finds the cheapest cover for the needs that are known so far, and never looks at
the grades. The outer search judges just that cover. If it reaches the goal, nothing in that branch
is cheaper. If it doesn't, its misses give more needs, and the outer search goes on.

Both branch on whether to take a method. The inner search does that to close the gap between its
floor and its best cover. The outer one does it so that the inner one needn't start from scratch for
each new need, which is many times slower where a sum can't be made a stack.
