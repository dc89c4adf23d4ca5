# Notes

## Open questions
None.

## Rules that must always hold
1. I get the same days counted, the same plans retired and the same table on any number of threads,
   with or without `--by-cost`.
2. A day's result never counts before all of that plan's earlier days, and never counts twice.
3. A plan is only retired at a checkpoint, and there exactly if a rival clearly beats it: on the
   same days, by more than the gap's margin and by at least my tolerance. The plan that's ahead is
   never retired. With `--by-cost`, its rivals are the running plans that cost the same or less.
4. Plans that use up the budget without separating are too close to call, and none is called best.
5. Workers never run further ahead than I allow, or past my budget, and the surplus work of a
   plan that has stopped is canceled.
6. A run always ends: the workers are never all left waiting for each other.
7. A plan's wait on a day is the plain model's, whichever plans it's run with and on any processor.
8. No plan stops before the least number of days that I set, unless my budget is smaller than that.
9. With `--by-cost`, a plan is never retired for one that costs more.
10. A plan that's best for its cost has clearly beaten every other unretired plan that costs the
    same or less, on the days that both counted.
11. A time limit that isn't reached changes nothing.
12. With up to 1,000 plans, a run ends within about a second of its time limit, on any number of
    threads, and however long one simulated day takes.
13. Running out of time gives no plan a verdict. Any verdict that I'm shown then is the one that the
    whole run would have given.
14. A bus that's due as a rush hour begins or ends is followed after the new headway, in both the
    trips and the waits.

## Other rules
- Level plans run to the budget, however precise their averages are. Only the last plan left stops
  by its precision, or with `--by-cost`, one that's separated from all the others left running.
- With `--by-cost`, a cheaper plan that's only a little behind isn't retired, and isn't separated
  either, so both plans run to the budget.
- All the plans that are left at a checkpoint are judged before any of them stops as best for its
  cost.
- Wherever the table says how gaps are measured, even when the time runs out, its next line says
  that every day weighs the same and that rides aren't compared.
- The model of one bus route is built in. Its constants are plausible, and aren't fitted to any city.
- A larger budget or a smaller `--min-days` can make more checkpoints, so the margins are a little
  wider, and a plan may be retired later.
- The tolerance is compared with the measured gap, before it's rounded for the table, and not with
  the gap less its margin.
- A retired plan's row names the rival with the shortest waits of those that clearly beat it, or the
  first in the study if they tie. That rival may be retired too.
- Rows go from the plans that lasted longest, then from the shortest wait, then in the study's order.
  With `--by-cost`, that's only the order of the retired ones.
- A gap to a cheaper plan says `behind` if the waits were longer at all, even if it prints as 0.00.
- Riders and cars arrive from 06:00 to 22:00, with rush hours at 07:00 to 09:00 and 16:00 to 18:00.
  A day is quiet, ordinary, wet or has an event, and every plan meets the same riders and cars on it.
- The first bus sets out at 06:00, and each is followed after the headway for the time that it set
  out. But when a rush hour begins or ends, the next bus is never later than the new headway.
- A bus that's due under a microsecond before 07:00, 09:00, 16:00, 18:00 or 22:00 sets out at that
  time. So a headway of 0.96 has 1,000 trips.
- A wait lasts until the rider's bus leaves the stop. Buses keep coming until everyone has boarded.
  A day with no riders has a wait of 0.
- The buses that set out from 22:00 on, to take the last riders, aren't trips and cost nothing.
- A cost is checked even without `--by-cost`. Like a capacity, it's written with no point or
  exponent. A cost of `null` is a missing one.
- A study with an unknown field is refused. So is a name that's blank, or the same as another, apart
  from invisible or control characters, spaces at its ends, and how its spaces and accents are typed.
- The exit code is 0 for any verdict, 2 for a bad option or study, 4 if the time ran out, and 3 if
  the table couldn't be written, or 141 if that's because its pipe was closed.
- A run has finished in time if it began to count its last day before the limit. Printing the table
  isn't timed, and nor is waiting for the study on standard input.
- With a time limit, the default `--lead` is 4 for each thread that's started, which may be fewer
  than `-j` asks for.
- The time limit can end a run before `--min-days`. By rule 8, no plan has a verdict then.
- When the time runs out, `--effort` has the days that were under way as canceled, and those that
  had finished but weren't counted yet as discarded.
- The days discarded and canceled in `--effort` vary from run to run.
