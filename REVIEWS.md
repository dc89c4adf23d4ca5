# Reviews

## 2027-01-09, at 3b3cc29

### Bugs
**1. A bus that's due just as a rush hour ends can be followed at the rush hour's headway.** The plan
gets an extra trip, so its cost and waits are wrong, and its verdict can be too. With `--by-cost`:

    {"route": {"stops": 4, "riders_per_hour": 120, "cars_per_hour": 60}, "plans": [
      {"name": "a", "headway_minutes": 8, "peak_headway_minutes": 4.64, "cost_per_trip": 150},
      {"name": "b", "headway_minutes": 10, "cost_per_day": 21200}]}

- Right: a has a bus at 07:04, and 25 headways of 4.64 minutes later, one at exactly 09:00. By
  NOTES.md, the next follows "after the headway for the time that it set out", which is 8 minutes,
  as it is for a plan with whole minutes. That makes 141 trips and a cost of 21150, so b is dearer
  and slower, and is retired. A peak headway of 4.6400001 prints just that.
- Got: 142 trips, a cost of 21300, and b is `best for its cost`, with no warning.
- Headways of 10 and 1.92 get 198 trips for 197, at 18:00, and 9 and 4.68 get 132 for 131. It's rare:
  in a copy of the timetable's arithmetic, 15 of 36,400 pairs with a peak headway in hundredths had
  the wrong trips, and none of 90,000 in tenths.

**2. With `-j 256`, a run of 16 plans can end well over a second after its limit.** It's minor, since
it takes the most cars allowed and far more threads than cores.

    python3 -c 'import json; print(json.dumps({
      "route": {"stops": 40, "riders_per_hour": 100, "cars_per_hour": 100000},
      "plans": [{"name": f"p{i}", "headway_minutes": 1440} for i in range(16)]}))' > slow.json
    time tmp/main slow.json -j 256 --time-limit 1.6

- Right: it ends within about a second of the limit. Rule 12 makes no exception for threads, and
  README.md gave 0.6 s as the worst seen for 4 cores and `-j 256`.
- Got, on 4 idle cores: 0.2 to 1.4 s late with limits from 1.2 to 2, and over a second in 5 of 9
  runs. With 1,000 such plans and a limit of 1.5, it was 1.9 s late. On one core, 16 plans with a
  limit of 6 were 5.3 s late. With up to 64 threads on 4 cores, it was about 0.1 s at most.

### Known gaps, for the owner to decide
- **Rare bad days can retire the better plan at the default options, with no warning,** as README.md
  says. Take 2 stops, 20 riders an hour, no cars and headways of 1440. One plan has a capacity of 705
  and boards in 0 s, and the other has 5000 and 0.003 s. Over a million days the second is 2.3 s
  better, but 50 of seeds 1 to 100 retire it. The footer still says 95%. Should it name this limit?
- **Buses after 22:00 are free, so a plan that can't carry its riders looks cheap.** On the route of
  bug 1, take a bus every 10 minutes with a capacity of 5 at 150 a trip, and with 70 at 151. The
  first is `best for its cost`, with waits of 15 hours, only because it pays for 96 of the hundreds
  of buses that it runs. Should those be charged, or flagged?
- **A run that's out of time prints nothing on standard output** (the open question in NOTES.md). A
  script that only keeps standard output learns no more than the exit code.

### Tried, with nothing wrong
- 10,681 random studies and options, with ties, equal costs and `--by-cost`, against a separate
  program written from README.md's rules and fed the plain model's daily waits. Every row agreed. In
  2,134 reruns that a time limit cut short, every verdict shown was the whole run's.
- 1,024 studies at the ends of their ranges, on 1 to 64 threads with several leads, against a build
  that never sweeps. Every table was the same.
- The edges of the options. JSON that's empty, cut short, doubled or not UTF-8, or has a BOM or a
  repeated field. Control characters and wide letters in names. Full or closed outputs.
- README.md's two finished tables and slow/confidence.py, which give what it says.

## 2027-01-09, a second review, at c8bee43

### Bugs
No new ones. The code hasn't changed since the review above, so its two are still open.

**Its bug 1 is easier to meet than it says,** if a script writes a headway as 60 divided by the buses
an hour. With `--by-cost`:

    {"route": {"stops": 4, "riders_per_hour": 120, "cars_per_hour": 60}, "plans": [
      {"name": "a", "headway_minutes": 10, "peak_headway_minutes": 4.285714285714286,
       "cost_per_trip": 150}]}

- Right: 6 buses an hour for 12 hours and 14 for 4 make 128 trips, at a cost of 19200. The decimal is
  just over 60/14, so the 28th headway doesn't end inside the rush hour. 4.2857143 prints that.
- Got: 129 trips, and a cost of 19350.
- Of the 210 such plans with up to 20 buses an hour, and no fewer in the rush hours, 29 get a trip too
  many. 13 have 14 an hour at the peak. The other 16 have 17, whose decimal is a hair short, so
  they're wrong by what the user meant, though not by what was written.

### Known gaps, for the owner to decide
- **Every day weighs the same (NOTES.md), so the plan that's worse for the average rider can be
  called best.** The busiest days have both the most riders and the longest waits, so this favors
  plans that overflow. It happens at the default options, on an ordinary study:

      {"route": {"stops": 6, "riders_per_hour": 300, "cars_per_hour": 300}, "plans": [
        {"name": "small", "headway_minutes": 10, "capacity": 58},
        {"name": "large", "headway_minutes": 14, "capacity": 200}]}

  The table has large `retired: 20.11 ± 19.70 s behind small`. Over 50,000 days of the plain model,
  the days' averages are 413 s for small and 430 s for large, but the average rider waits 460 s with
  small and 431 s with large. The column just says `average wait`, and README.md doesn't give this
  rule. Should days be weighed by their riders, or should README.md say that they aren't?
- **Rides aren't compared (NOTES.md), so a bus lane can lose to a traffic jam.** With 2 stops, 100
  riders and 2,000 cars an hour, at a junction that clears 1,440, a lane with a bus every 10 minutes
  is retired 3.17 s behind no lane and 9.9 minutes. The jam comes after the last stop where anyone
  boards, so it counts for nothing. README.md doesn't give this rule either. Should it?
- **Each thread needs a file descriptor.** With `ulimit -n 256`, `-j 256` stops with the runtime's
  message and exit code 102, which NOTES.md doesn't list. `-j 128` works, as does a limit of 512.

### Tried, with nothing wrong
- The model itself, against a separate one in C with its own random numbers, which takes a stop at a
  time. On 268 random routes and plans of 1,500 days, the averages differed only as chance would
  have them (by a mean of 0.0 standard errors, with a spread of 1.0).
- The printed trips of 15,993 plans, with headways in quarter minutes up to 30 and in half hours up
  to a day, against exact fractions.
- 2,000 random studies of up to 33 plans, with and without `--by-cost`. Shuffling the plans changed
  no plan's days, average or kind of verdict, and nor did scaling the costs. A plan run alone had
  the same average. In 6,000 reruns on 2 to 256 threads, none hung or printed another table, and
  `--effort` agreed with the table and kept within the lead.
- The confidence with `--by-cost`: 5 of 400 seeds of studies/priced.json had a margin that missed,
  and all retired the same plan. With one plan near a full bus or a jam, 1 of 3,000 runs missed at
  the defaults, and 4.4% with `--budget 300`.
- Eight shapes of study on 1 to 256 threads, with leads from 1 to a million. None stalled.
- A study reached through a link, a loop of links, a slow pipe or a name that isn't UTF-8, one that's
  replaced during the run, and the program piped into itself. Nonblocking input and outputs. Signals,
  and pausing a run past its limit. Names in several scripts or a megabyte long, and odd numbers.
