# Notes

## Rules that must always hold
1. I get the same days counted, the same plans retired and the same table on any number of threads,
   and with any time limit that isn't reached.
2. A day's result never counts before all of that plan's earlier days, and never counts twice.
3. A plan is only retired at a checkpoint, and there exactly if a running rival clearly beats it: on
   the same days, by more than the gap's margin and by at least my tolerance. The plan that's ahead
   is never retired. With `--by-cost`, a plan that costs more is no rival.
4. Plans that use up the budget without separating are too close to call, and none is called best.
   A plan that's best for its cost has clearly beaten every other unretired plan that costs the same
   or less, on the days that both counted.
5. No plan stops before the least number of days that I set, unless my budget is smaller than that.
6. Workers never run further ahead than I allow, or past my budget, and the surplus work of a plan
   that has stopped is canceled.
7. A run always ends: the workers are never all left waiting for each other. With up to 1,000 plans,
   it ends within about a second of its time limit, on any number of threads, and however long one
   simulated day takes.
8. Running out of time gives no plan a verdict. Any verdict that I'm shown then is the one that the
   whole run would have given.
9. A plan's wait on a day is the plain model's, whichever plans it's run with and on any processor.
10. A bus that's due at 07:00, 09:00, 16:00, 18:00 or 22:00, or under a microsecond before, sets out
    at that time and is followed after the new headway, in both the trips and the waits.

## Other rules
- Plans that are level run to the budget, however precise their averages are. With `--by-cost`, so
  do a dearer plan and a cheaper one that's only a little behind it.
- All the plans that are left at a checkpoint are judged before any of them stops as best for its
  cost.
- A larger budget or a smaller `--min-days` can make more checkpoints, so the margins are a little
  wider, and a plan may be retired later.
- The tolerance is compared with the measured gap, before it's rounded for the table, and not with
  the gap less its margin.
- If the best of the rivals that clearly beat a plan tie, its row names the first in the study. The
  rival that it names may be retired too.
- Rows go from the plans that lasted longest, then from the shortest wait, then in the study's order.
  With `--by-cost`, that's only the order of the retired ones.
- A gap to a cheaper plan says `behind` if the waits were longer at all, even if it prints as 0.00.
- Wherever the table says how gaps are measured, even when the time runs out, its next line says
  that every day weighs the same and that rides aren't compared.
- A day is quiet, ordinary, wet or has an event. One with no riders has a wait of 0.
- The first bus sets out at 06:00, and each is followed after the headway for the time that it set
  out. But when a rush hour begins or ends, the next bus is never later than the new headway.
- A cost is checked even without `--by-cost`. Like a capacity, it's written with no point or
  exponent. A cost of `null` is a missing one.
- A study with an unknown field is refused. So is a name that's blank, or the same as another, apart
  from invisible or control characters, spaces at its ends, and how its spaces and accents are typed.
- A run has finished in time if it began to count its last day before the limit. Printing the table
  isn't timed.
- With a time limit, the default `--lead` is 4 for each thread that's started, which may be fewer
  than `-j` asks for.
- The days discarded and canceled in `--effort` vary from run to run. When the time runs out, the
  days that were under way are canceled, and those that had finished uncounted are discarded.
