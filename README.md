# busrace

busrace helps a transit planner choose how to run a bus route. You describe the route and a few
*plans* for it, such as more frequent buses, bigger buses or a bus lane. The program simulates many
days of each plan, and tells you which gives riders the shortest waits, and how sure that is.

It decides for itself how many days are enough. A plan that's clearly worse is dropped early, and
plans that it can't tell apart are reported as too close to call. It uses all your cores, and prints
the same table however many there are.

## A first study
A *study* is a JSON file with one route and the plans to compare on it. This one has 12 stops, and
asks whether bigger buses or more frequent ones would help more. A plan's *headway* is the time
between its buses. From the top of this project, build the program, write the study and run it:

    stet build -o tmp/busrace
    cat > tmp/study.json <<'END'
    {
      "route": { "stops": 12, "riders_per_hour": 300, "cars_per_hour": 600 },
      "plans": [
        { "name": "today", "headway_minutes": 10 },
        { "name": "bigger buses", "headway_minutes": 10, "capacity": 110 },
        { "name": "every 8", "headway_minutes": 8 }
      ]
    }
    END
    tmp/busrace tmp/study.json

It prints this table:

    plan          days     average wait  verdict
    every 8        300  246.56 ± 0.78 s  best
    bigger buses   300  307.78 ± 0.76 s  retired: 61.22 ± 0.69 s behind every 8
    today          300  311.30 ± 4.31 s  retired: 64.75 ± 3.77 s behind every 8

    The margins hold together with about 95% confidence.
    Each gap is measured on matching days. Don't compare averages over different days.
    Every day weighs the same, so the average rider may wait longer. Rides aren't compared.

So a bus every 8 minutes saves riders about 65 seconds on today's plan, and is about a minute better
than the bigger buses too.

### Reading the table
- `days` is how many simulated days were counted for the plan. Days differ in their crowds, traffic
  and weather, but every plan meets the same riders and cars on the same day.
- `average wait` is how long riders waited at their stops, in seconds. The number after the ± is its
  *margin*, which says how far the true average may be from it.
- `verdict` says what became of the plan. A *gap*, such as `61.22 ± 0.69 s behind`, is the
  difference between two plans' waits on the same days. Go by the gaps, since plans can stop on
  different days.

| Verdict | What it means |
|-|-|
| `retired` | A rival beat the plan by more than the gap's margin, and by at least `--tolerance`. No more of its days were counted |
| `best` | All the others were retired. The plan then ran until its margin was within `--precision`, or else the verdict says that the budget ran out first |
| `too close to call` | The plan and at least one other were still left when their `--budget` of days was spent |

The plans are only compared at fixed *checkpoints*, and no plan stops before the first. By default
that's day 300, and there's another every 100 days. Congested days take longer to compute, so the
results that come in first look too good. That's why a day only counts once all the days before it
have.

Before you act on a table, read [what it can't tell you](#what-the-table-cant-tell-you).

## Writing a study
Give the program a study's path, or `-` to read it from standard input. A study has a `route`, with
a junction after each stop, and a list of `plans`. The route needs all three of its fields, and a
plan needs a name and a headway. There are more examples in [studies/](studies).

| In | Field | What it is |
|-|-|-|
| route | `stops` | 2 to 1,000 |
| | `riders_per_hour` | On the whole route, off peak on an ordinary day. Up to 100,000 |
| | `cars_per_hour` | At each junction, likewise. A junction clears 1,440 an hour in dry weather |
| a plan | `name` | Different for each plan |
| | `headway_minutes` | The time between buses, from 0.1 to 1,440 |
| | `peak_headway_minutes` | The same in the rush hours, if it differs |
| | `capacity` | Riders on one bus, 70 by default |
| | `boarding_seconds` | For each rider, 3 by default and up to 3,600 |
| | `bus_lane` | Whether buses pass the queues at junctions, false by default |
| | `cost_per_trip`, `cost_per_day` | Whole numbers from 0 to 1,000,000,000. `--by-cost` needs at least one, and nothing else uses them |

Riders and cars arrive from 06:00 to 22:00, and the rush hours are 07:00 to 09:00 and 16:00 to
18:00. Buses keep coming until everyone has boarded. The model is built in, and its constants are
plausible but aren't fitted to any city.

## Options
| Option | Default | What it sets |
|-|-|-|
| `--budget N` | 5000 | The most days for one plan |
| `--min-days N` | 300 | The fewest days before any plan stops, unless the budget is smaller. At least 2 |
| `--checkpoint N` | 100 | The days between comparisons |
| `--confidence N` | 95 | How sure all the margins and verdicts are together, in percent. At least 50, and below 100 |
| `--precision N` | 10 | The margin, in seconds, at which the last plan left stops, or one that's best for its cost |
| `--tolerance N` | 1 | The smallest gap, in seconds, that can retire a plan. 0 or more |
| `--by-cost` | | Finds [the best plan at each cost](#the-best-plan-at-each-cost) |
| `--time-limit N` | none | The seconds after which [the run stops](#when-the-time-runs-out). Above 0, and up to 1,000,000 |
| `--seed N` | 1 | Which days are simulated |
| `-j`, `--threads N` | one per core | The workers, up to 256. With `--time-limit`, at most one per core is started |
| `--lead N` | 4 per thread | How many days of one plan may be started and not yet counted |
| `--effort` | | Prints the days counted, discarded and canceled on standard error |

Each thread needs a file descriptor. With too few, as for `-j 256` under `ulimit -n 256`, a run can
stop with exit code 102. Even `-j 128` often does there, so lower `-j` or raise that limit.

## Exit codes
| Code | What it means |
|-|-|
| 0 | The table was printed, whatever its verdicts are |
| 2 | An option or the study is wrong, or the study couldn't be read |
| 3 | The table couldn't be written |
| 4 | [The time ran out](#when-the-time-runs-out) |
| 101 | The program crashed, which is a bug |
| 102 | There were too few file descriptors for the threads, or too little memory |
| 141 | The table couldn't be written because its pipe was closed |

## The best plan at each cost
The most frequent plan nearly always wins. To see what each step up in cost buys, give every plan a
`cost_per_trip`, a `cost_per_day` or both, and add `--by-cost`.

    tmp/busrace studies/priced.json --by-cost --precision 30

prints this table, with the usual lines under it:

    plan              trips   cost  days      average wait  verdict
    cut to 12            80  12000  3400  621.18 ± 29.88 s  best for its cost
    today                96  14400   500  369.80 ± 28.61 s  best for its cost: 239.64 ± 46.27 s ahead of cut to 12
    rush hour extras    100  15000   300   286.84 ± 3.06 s  best for its cost: 75.69 ± 30.06 s ahead of today
    every 4             240  36500   300   123.94 ± 0.34 s  best for its cost: 162.90 ± 3.05 s ahead of rush hour extras
    bigger buses         96  19200   300   304.64 ± 0.76 s  retired: 17.80 ± 3.09 s behind rush hour extras

A plan's trips are the buses that it sets out before 22:00. Its cost is `cost_per_day` plus its
trips times `cost_per_trip`, and a missing one counts as 0.

**Buses from 22:00 on are free, so a plan that can't carry its riders looks cheap.** On the route of
that study, take a bus every 10 minutes with 5 places at 150 a trip, and one with 70 places at 151.
The minibus is `best for its cost` with waits of 15 hours, because it only pays for 96 of the
hundreds of buses that it runs. So read a cheap plan's wait as well as its verdict.

- A plan is only retired for a running rival that costs the same or less. Here the bigger buses cost
  more than the rush hour extras, and their waits are longer.
- Two plans are *separated* if one costs more and clearly beats the other, which means by more than
  the gap's margin and by at least the tolerance. Two of the same cost never are.
- A plan stops as `best for its cost` once it's separated from all the others left running, and its
  margin is within the precision. So plans stop on different days. It's nobody's rival after that.
- At the budget, a plan that's separated from them all is still best for its cost, and its verdict
  says if it fell short of the precision. Any other is `too close to call with` the first plan in
  the table that it isn't separated from.

The plans that aren't retired come first, from the cheapest. Each verdict there ends with the gap to
the dearest of them that costs less, if there is one, on just the days that both counted. So the
rush hour extras cost 600 more than today, and save about 76 s. Subtracting the two averages would
give 83 s, but they cover different days.

## When the time runs out
`--time-limit` counts from when the study has been read. A run that finishes in time is just as it
would be with no limit. Otherwise it drops the days that are under way, and exits with 4.

**Standard output is then empty,** since a table there is the same on any number of threads, and how
far a run gets isn't. What's known goes to standard error, so keep that too, as with `2> log`.

    tmp/busrace studies/priced.json --by-cost --precision 5 --budget 100000 --time-limit 0.1

once printed this, with notes on the margins under it:

    busrace: out of time after 9298 of at most 100000 days, with 2 plans unfinished
    plan              trips   cost  days      average wait  verdict
    cut to 12            80  12000  9298  631.47 ± 27.89 s  unfinished
    today                96  14400  9298  380.50 ± 10.92 s  unfinished: 250.97 ± 17.19 s ahead of cut to 12
    rush hour extras    100  15000   300   286.84 ± 3.60 s  best for its cost: 75.69 ± 35.30 s ahead of today
    every 4             240  36500   300   123.94 ± 0.40 s  best for its cost: 162.90 ± 3.58 s ahead of rush hour extras
    bigger buses         96  19200   300   304.64 ± 0.90 s  retired: 17.80 ± 3.62 s behind rush hour extras

- A plan that had stopped has the days, average and verdict that the whole run would have given it.
  With `--by-cost`, the cheaper plan that it's compared with might still have been retired later.
- The others are `unfinished`, however clear their gaps look. They've all counted the same days, in
  an unbroken sequence. Each is compared with the one whose waits are shortest so far, or with
  `--by-cost`, with the next cheaper plan as usual. A gap that's within its margin shows nothing.
- The time tends to run out during a congested day, since those take longer. So between checkpoints,
  unfinished plans have wider margins, which hold on every day at once. These add a tenth to the
  risk that `--confidence` allows, so 95% is then 94.5%.
- Before `--min-days` there are averages but no margins or gaps, and they may look too good. Before
  the first whole day, the averages are `unknown`.

Each thread has to finish its slice of work before the run can end, so with a time limit, no more
threads are started than there are cores, whatever `-j` says. More wouldn't be faster, or change the
table. With 1,000 plans and `-j 256`, the slowest studies that were tried ended about 0.1 s after
the limit, on 4 cores or on one. The cores are those that the process may use, unless `STET_CORES`
gives their number, so don't set that too high.

## What the table can't tell you
### The margins can be too narrow
The margins are Student's, widened for the number of plans, pairs and checkpoints. They assume that
an average is roughly normal, so a plan needs enough days to meet some bad ones, which are about 1
in 12. The table warns if any row has under 300 days, whatever `--min-days` is.

This is how many of 200 seeds had any margin that missed the value from 30,000 days, and how many
retired a plan for a worse one. [studies/crosstown.json](studies/crosstown.json) has five plans for
a congested route. In [studies/close-call.json](studies/close-call.json), only the very worst days
fill a bus, and the plan that does better on ordinary days is 0.2 s worse on average.

| Study | Options | Missed | Wrongly retired |
|-|-|-:|-:|
| crosstown | the defaults | 0 | 0 |
| | `--checkpoint 10` | 0 | 0 |
| | `--checkpoint 10 --min-days 2` | 33 | 12 |
| close-call | the defaults | 2 | 0 |
| | `--checkpoint 1000` | 6 | 0 |
| | `--min-days 2 --tolerance 0` | 33 | 32 |

**Bad days that are rare enough can still fool any number of days, and the table won't warn.** No
margin can allow for days that haven't come yet. The rarer they are, the larger `--min-days` has to
be.

### The average wait leaves things out
**Every day weighs the same,** however many riders it has. A plan's `average wait` is the average of
its days' averages, and the busiest days tend to have the longest waits, so the average rider may
wait longer. That favors plans that overflow on busy days. On 6 stops with 300 riders and 300 cars
an hour, 58 places every 10 minutes are best at 413 s, and 200 places every 14 are retired at 430 s.
Yet over 5,000 days, the average rider waits 458 s for the small buses and 431 s for the large.

**Rides aren't compared.** A wait ends when the rider's bus leaves the stop, and the time on board,
in traffic or at later stops, is left out. A jam only counts if it makes someone further on wait, so
one after the last stop where anyone boards counts for nothing. On 2 stops with 100 riders and 2,000
cars an hour, a bus lane with a bus every 10 minutes is retired 3.17 s behind no lane and 9.9
minutes, whose riders sit in a jam.

## Speed
[studies/city.json](studies/city.json) has 16 plans on 40 stops. It takes about 1.4 s and 4.5 MB on
4 cores with AVX-512, and about 3.3 s with only AVX2. Every pair of plans is compared, so
time and memory grow with the square of their number: 1,000 plans on a short route take 1.2 s and
30 MB, and 10,000 take 2 minutes and 2.4 GB. With `--by-cost`, a day takes about as long, but fewer
plans are retired, so more days are run: 1,000 plans that nearly all last took 9 s.

The model is src/simulation.stet, which runs one plan's day a bus at a time. Most days are *swept*
instead (src/sweep.stet): a worker takes the same day of up to 16 plans, draws its cars and riders
once, in vectors, and moves all the buses down the route together. The waits are the same to the
last bit. A day is left to the plain model if it's nearly empty, or if it has too many riders or
buses to keep in memory.

## What you can rely on
Some of the program's rules are *proved*, which means that the compiler has checked them for every
input. The rest are only *tested*, on many examples.

**The counting and the verdicts are proved.** Given each plan's wait on each day, and unless the
program crashes:
- The days counted and the verdicts don't depend on which days finish first, or on how many threads
  there are. A day never counts before the earlier ones, or twice.
- A plan is only retired for one that did clearly better on the same days, and with `--by-cost`,
  never for one that costs more. Without `--by-cost`, it's only best if all the others are retired.
- No plan stops before `--min-days` unless the budget is smaller, and none is too close to call
  until the budget is spent.
- Running out of time changes no verdict that was already given.

**The waits and the confidence are only tested.** Parts of the simulation are proved, such as that a
bus is never over its capacity, but not that a whole day's wait is right, or the same on any number
of threads and on any processor. Nor is it proved that the margins hold as often as they say, so no
proof says that the best plan really is best. Reading your study, working out its costs, passing the
days between threads, printing the table and ending on time are only tested too.

The rest of this page gives the details, for someone who works on the code. A *worker* is a thread
that simulates days. The *dispatcher* gives it *jobs*, each of which is one plan's day, in a
*batch*. The *plain model* and the *sweep* are the two ways to simulate a day, as [Speed](#speed)
describes.

### What's proved
These hold for any order in which days are handed out and reported, in a run that doesn't panic.

**Counting days**
- The threads, `--lead` and `--time-limit` can't change a finished run's days counted, verdicts or
  statistics, as long as each plan's day always gives the same wait (src/determinism.stet). That it
  does is only tested.
- On the same condition, running out of time changes nothing that was already counted. A plan that
  had stopped has the days, average and verdict that the whole run would have given it.
- A run is never out of time before its deadline. Once it has noticed that the time is up, it hands
  out and counts no more days. How soon it notices is only tested.
- A result counts only after all of its plan's earlier days, and only once. A plan that has stopped
  never changes.
- No day is handed out twice, beyond the lead, past the budget or for a plan that has stopped.

**Verdicts** (src/verdicts.stet has their terms)

These hold for any costs. Without `--by-cost`, every plan is given the same cost.
- The checkpoints are each multiple of `--checkpoint` from `--min-days` up to the budget, and the
  budget itself. The margins are widened for exactly that many.
- No plan stops with fewer days than `--min-days`, unless it has spent the budget.
- A plan only stops at a checkpoint. There it's retired exactly if a running rival that costs the
  same or less has shorter waits on the same days, by a gap that's larger than the gap's margin and
  is at least `--tolerance`. So a plan is never retired for one that costs more, the running plan
  that's ahead is never retired, and one is always left.
- A retired plan's verdict names the best of those rivals. Its gap is the difference between the two
  plans' averages, and the gap's margin comes from their differences on each of those days.
- The gap between any two plans takes in exactly the days that both counted.
- A plan is only best if each of the others is retired or separated from it. It stops at the first
  checkpoint where that's so and its margin is within the precision, or else at the budget, and its
  verdict says which.
- A best plan has clearly beaten every other unretired plan that costs the same or less, on the days
  that both counted. If all costs are the same, all the others are retired.
- A plan is only too close to call once the budget is spent, and if it isn't separated from another
  that's too close to call. By then every plan has a verdict.
- If the time runs out between checkpoints, unfinished plans and the gaps between them get the
  margins that are meant to hold on any day. All other margins are the usual ones. There are none
  before `--min-days`, unless the budget is spent.

These take the formulas for a margin as given, so they don't prove the confidence, or that a best
plan really is best. They compare a gap with the tolerance as 64-bit floats.

**Workers**
- A batch is one day of up to 16 plans, and has exactly the jobs that were handed out for it.
- A worker that finishes a batch has reported each job once, unless it was told that the job's plan
  had stopped or that the time was up. It has reported no others.
- While the race is on, a worker is only refused a job if a day that's needed next is already out.
  A report that ends that wait always calls for the waiting workers to be woken, and so does
  ending the race because the time is up.
- Whether a sweep is tried depends on the study, the seed and the day, and not on the batch.

The dispatcher and a worker are each proved alone. The lock and the waiting between them aren't.

**The plain model**

Most days are swept instead, and it's only tested that a sweep gives the same waits.
- A bus is never over its capacity, and only leaves the rider at the head of a queue behind if it's
  full. Everyone on board gets off at a later stop, and a day only ends once every queue is empty.
- Whenever a rider comes to the first stop, the timetable has a bus within the headway for that time
  of day, and it has no bus sooner than that calls for. The one exception is that a bus that's due
  under a microsecond before 07:00, 09:00, 16:00, 18:00 or 22:00 always sets out at that time, so
  the next follows after the headway that begins then. This is proved of rounded times. That a day's
  rounding stays well under a microsecond is only tested.
- Riders board in turn while there's room, if they've come by the time that the one ahead is on. At
  a junction, a bus waits for the cars that came before it (src/calls.stet).

**Parts of the sweep**
- Given the same queue, time and room, it boards the same riders as the plain model, and leaves at
  the same time. That's wherever adding several delays at once is exact, which is only tested.
- One queue of cars, worked out with no buses, is enough to find when any plan's bus can cross. The
  shortcut past a long queue allows enough for rounding.
- A junction's cars are never moved on past the time that the open junction before it has reached.
- A stop isn't closed while riders are waiting there, unless the sweep gives up on that plan.

### What's only tested
- **That a whole sweep gives the plain model's waits.** The proofs above don't cover its random
  numbers, who gets off where, or how the parts fit together. The same table on any number of
  threads rests on one part of this: that a plan's swept wait doesn't depend on the other plans in
  its batch. The two versions' totals are compared to the last bit on generated routes and plans,
  and the city's tables are pinned to what the plain model printed.
- **That every processor gives the same waits.** test/widths.sh compares 10,000 swept days of plans
  with the plain model and a pinned digest, in builds with and without AVX-512, and 500 with no
  vectors. It only runs AVX-512 on a machine that has it, and doesn't reach the version for x86-64
  processors that lack AVX2, which was compared once by hand. Nothing has been run on arm64.
- **The margins and the confidence.** The formulas are checked against the textbook's, and the
  confidence on simulated days of which a few make most of the average, even if the time runs out on
  the worst day. slow/confidence.py repeats the runs of 200 seeds above, with the built program's
  path in `PROGRAM`.
- **That rounding never puts a gap just under a tolerance that it equals.** It's tried on generated
  gaps, with the tolerance read from a decimal.
- **The rest of the plain model:** its arrivals, that a queue skips and repeats nobody, its sums,
  that each bus in the timetable is sent and calls at every stop and junction in turn, and that a
  day's result depends only on the route, plan, seed and day. It's checked against waits that were
  worked out by hand, and against a model that follows each rider.
- **The threads:** that each batch reaches its worker, that a job is reported with its own day's
  wait, that waiting workers wake, that a run ends, and that surplus days are dropped partway.
  They're compared with a plain loop under simulated schedules, and with one thread on real ones.
- **That a run ends soon after its time limit,** and that the deadline is the one that was asked
  for. test/time-limit.py times seven kinds of slow study and 16 drawn ones, with up to 1,000 plans.
  It allows a second, even with `-j 256` on one core. Where it overstates the cores so as to start
  all 256 threads, it allows two.
- **Each plan's trips and cost,** and that the verdicts go by those costs only with `--by-cost`.
  Timetables that have a bus due as the headway changes are compared with exact arithmetic.
- Reading the options and the study, and laying out the table and its warning. That includes the
  order of the rows by cost, which plans an unretired row names, and whether it says `behind`.
  So is what's printed when the time runs out, and where.

That a reported day is one that's running is checked on every call.
