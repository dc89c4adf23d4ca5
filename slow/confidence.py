#!/usr/bin/env python3
"""How often two studies' tables are wrong, over 200 seeds of the built program in $PROGRAM.

The true averages are taken from 30,000 days of another seed.
"""
import os
import re
import subprocess
from functools import cache
from pathlib import Path

STUDIES = Path(__file__).parent.parent / "studies"
SEEDS = 200
ROW = re.compile(r"(.+?) +\d+ +(\S+) ± (\S+) s +(?:retired: (\S+) ± (\S+) s behind (.+))?")


def rows(study, *options):
    command = [os.environ["PROGRAM"], STUDIES / f"{study}.json", *map(str, options)]
    table = subprocess.check_output(command, encoding="utf-8").splitlines()
    return [ROW.match(line).groups() for line in table[1 : table.index("")]]


@cache
def true_averages(study):
    long_run = rows(study, "--seed", 0, "--budget", 30_000, "--checkpoint", 30_000)
    return {name: float(mean) for name, mean, *_ in long_run}


def misses(truth, name, mean, margin, gap, gap_margin, rival):
    if rival and abs(float(gap) - (truth[name] - truth[rival])) > float(gap_margin):
        return True
    return abs(float(mean) - truth[name]) > float(margin)


def seeds_that_miss(study, options=""):
    truth = true_averages(study)
    tables = [rows(study, "--seed", s, *options.split()) for s in range(1, SEEDS + 1)]
    missed = sum(any(misses(truth, *row) for row in table) for table in tables)
    misjudged = sum(
        any(rival and truth[name] < truth[rival] for name, *_, rival in table) for table in tables
    )
    print(
        f"{study}, {options or 'the defaults'}: {missed} of {SEEDS} seeds miss, "
        f"and {misjudged} retire a plan for a worse one"
    )
    return missed


assert seeds_that_miss("crosstown") <= SEEDS * 0.05
assert seeds_that_miss("crosstown", "--checkpoint 10") <= SEEDS * 0.05
seeds_that_miss("crosstown", "--checkpoint 10 --min-days 2")
assert seeds_that_miss("close-call") <= SEEDS * 0.05
seeds_that_miss("close-call", "--min-days 2 --tolerance 0")
assert seeds_that_miss("close-call", "--checkpoint 1000") <= SEEDS * 0.05
