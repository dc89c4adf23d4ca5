#!/usr/bin/env python3
"""How often the crosstown study's margins miss, over 200 seeds of the built program in $PROGRAM.

The true averages are taken from 30,000 days of another seed.
"""
import os
import re
import subprocess
from pathlib import Path

STUDY = Path(__file__).parent.parent / "studies" / "crosstown.json"
SEEDS = 200
ROW = re.compile(r"(.+?) +\d+ +(\S+) ± (\S+) s +(?:retired: (\S+) ± (\S+) s behind (.+))?")


def rows(*options):
    command = [os.environ["PROGRAM"], STUDY, *map(str, options)]
    table = subprocess.check_output(command, encoding="utf-8").splitlines()
    return [ROW.match(line).groups() for line in table[1 : table.index("")]]


long_run = rows("--seed", 0, "--budget", 30_000, "--checkpoint", 30_000)
truth = {name: float(mean) for name, mean, *_ in long_run}


def misses(name, mean, margin, gap, gap_margin, rival):
    if rival and abs(float(gap) - (truth[name] - truth[rival])) > float(gap_margin):
        return True
    return abs(float(mean) - truth[name]) > float(margin)


def seeds_that_miss(*options):
    tables = (rows("--seed", seed, *options) for seed in range(1, SEEDS + 1))
    return sum(any(misses(*row) for row in table) for table in tables)


by_default = seeds_that_miss()
print(f"{by_default} of {SEEDS} seeds miss by default")
print(f"{seeds_that_miss('--checkpoint', 10)} of {SEEDS} miss with --checkpoint 10")
assert by_default <= SEEDS * 0.05
