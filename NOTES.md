# Notes

## Open questions
- **What does "stops each by its precision" ask of plans that are still level?** SPEC.md also has
  them exhaust the budget. So here a loser stops once its gap is precise enough to be sure of, the
  last plan left stops once its own average is as precise as was asked, and level plans keep going.
- **Should a busy day weigh more in an average wait?** Here every day weighs the same: a plan's
  average is the average of its days' averages.
- **Whose simulation is it?** SPEC.md describes none, so the command has a model of one bus route
  built in. Its constants are plausible, and aren't fitted to any city.

## Rules that must always hold
1. I get the same days counted, the same plans retired and the same table on any number of threads.
2. A day's result never counts before all of that plan's earlier days, and never counts twice.
3. A plan is only retired at a checkpoint, for being clearly worse than another on the same days.
   The plan that's ahead is never retired.
4. Plans that use up the budget without separating are too close to call, and none is called best.
5. Workers never run further ahead than I allow, or past my budget, and a retired plan's surplus
   work is canceled.
6. A run always ends: the workers are never all left waiting for each other.
