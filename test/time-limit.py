#!/usr/bin/env python3
"""On the real clock and real threads, a run ends soon after its limit, and says what it knows."""
import json
import os
import random
import re
import subprocess
import time

MOST = 2**63 - 1
ONE_CORE = f"taskset -c {max(os.sched_getaffinity(0))}"

# This has the program start every thread that it's asked for, as it would on a large machine.
MANY_CORES = "env STET_CORES=256"


def study(stops, riders, cars, plans):
    route = {"stops": stops, "riders_per_hour": riders, "cars_per_hour": cars}
    named = [{"name": f"p{at}", "cost_per_day": at, **plan} for at, plan in enumerate(plans)]
    return json.dumps({"route": route, "plans": named})


def run(source, options, under=""):
    start = time.monotonic()
    command = [*under.split(), os.environ["PROGRAM"], "-", *options.split()]
    done = subprocess.run(command, input=source, capture_output=True, encoding="utf-8", timeout=60)
    return done, time.monotonic() - start


def out_of_time(source, options, limit, grace=1.0, under=""):
    """Returns the days counted, and the table's rows."""
    done, seconds = run(source, f"{options} --effort --time-limit {limit}", under)
    assert (done.returncode, done.stdout) == (4, ""), (options, done)
    assert limit <= seconds < limit + grace, (options, source[:200], seconds)

    first, _, *lines, effort = done.stderr.splitlines()
    rows = lines[: len(json.loads(source)["plans"])]
    assert all(row.startswith("p") for row in rows), rows
    assert re.fullmatch(r"days: \d+ counted, \d+ discarded, \d+ canceled", effort), effort
    return int(re.match(r"busrace: out of time after (\d+) of", first)[1]), rows


# Each has 1,000 plans, and spends its time in a different place.
frequent = {"headway_minutes": 0.1}
daily = {"headway_minutes": 1440, "boarding_seconds": 3600}
slowest = [
    (study(1000, 100_000, 100_000, [{**frequent, "capacity": MOST}] * 1000), ""),  # long days
    (study(1000, 100_000, 100_000, [{**daily, "capacity": 1}] * 1000), ""),  # endless buses
    (study(2, 100_000, 0, [{**daily, "capacity": MOST}] * 1000), ""),  # one call at one stop
    (study(38, 20, 50, [frequent] * 1000), "--by-cost"),  # a sweep's calls
    (study(38, 2000, 3, [{**frequent, "bus_lane": True}] * 1000), "--lead 1"),
    (
        study(2, 20, 0, [{"headway_minutes": 1000 - at} for at in range(1000)]),
        "--by-cost --checkpoint 2 --min-days 2 --lead 5000 --precision 0",  # the lock
    ),
]

# The gate runs other scripts meanwhile, and on this machine 256 threads have to take turns.
for source, options in slowest:
    out_of_time(source, f"{options} -j 4", 0.4)
    out_of_time(source, f"{options} -j 256", 0.6, grace=2.0, under=MANY_CORES)

# Each bus is behind a whole day's cars.
jammed = study(40, 100, 100_000, [{"headway_minutes": 1440}] * 16)
out_of_time(jammed, "-j 256", 6, under=ONE_CORE)
out_of_time(jammed, "-j 64", 2, under=ONE_CORE)
out_of_time(jammed, "-j 256", 1.6)

# However a study spends its time, and however many threads are asked for, one core is enough.
for source, options in slowest:
    out_of_time(source, f"{options} -j 256", 1, under=ONE_CORE)

pick = random.Random(1).choice
for _ in range(16):
    plan = {
        "headway_minutes": pick([0.1, 10, 1440]),
        "capacity": pick([1, 70, MOST]),
        "boarding_seconds": pick([0, 2.3, 3600]),
        "bus_lane": pick([False, False, True]),
    }
    route = pick([2, 3, 38, 1000]), pick([100, 20_000, 100_000]), pick([0, 2000, 100_000])
    options = f"--budget {MOST} --min-days {MOST} -j {pick([64, 256, 256])}"
    out_of_time(study(*route, [plan] * pick([16, 1000])), options, 1, under=ONE_CORE)

# The twins never separate, and the third plan is retired at the first checkpoint.
twins = study(3, 30, 30, [{"headway_minutes": minutes} for minutes in (10, 10, 20)])
for threads in (1, 3):
    days, rows = out_of_time(twins, f"--budget 1000000000 -j {threads}", 0.5, under=MANY_CORES)
    assert re.fullmatch(rf"p0 +{days} .* ± .* s  unfinished", rows[0]), rows
    assert re.fullmatch(rf"p1 +{days} .* s  unfinished: 0.00 ± 0.00 s ahead of p0", rows[1]), rows
    assert re.fullmatch(r"p2 +300 .* s  retired: .* behind p0", rows[2]), rows

    # Its averages are those of just the first so many days.
    whole, _ = run(twins, f"--budget {days}")
    for row, final in zip(rows, whole.stdout.splitlines()[1:]):
        assert row.split()[:3] == final.split()[:3], (row, final)

# A limit that isn't reached changes nothing, and isn't waited for.
unlimited, _ = run(twins, "")
for threads in (1, 3, 256):
    done, seconds = run(twins, f"--time-limit 30 -j {threads}", MANY_CORES)
    assert (done.returncode, done.stdout, done.stderr) == (0, unlimited.stdout, ""), done
    assert seconds < 10, seconds
