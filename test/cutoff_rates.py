#!/usr/bin/env python3
"""Counts how often simulated measurements get a wrong cutoff, or a wrong result from one.

The source always stops at 2.0 s. README.md quotes some of the counts that this prints.
"""
import collections
import contextlib
import os
import pathlib
import runpy
import subprocess
import sys

EXAMPLES = pathlib.Path(__file__).resolve().parent.parent / "examples"
sys.dont_write_bytecode = True
sys.path.append(str(EXAMPLES))
import hall

Row = collections.namedtuple("Row", "hz lost cutoff noise range seconds")
failures = []


def check(kind, outcomes, most):
    print(f"{kind}: {sum(outcomes)} of {len(outcomes)}")
    if not outcomes or sum(outcomes) > most:
        failures.append(kind)


def simulate(count, print_listing):
    """Writes measurements 1 to `count`, and returns their names."""
    names = [f"{seed}.txt" for seed in range(1, count + 1)]
    for seed, name in enumerate(names, 1):
        sys.argv[1:] = [str(seed)]
        with open(name, "w") as listing, contextlib.redirect_stdout(listing):
            print_listing()

    return names


def third_octave(*band):
    return lambda: hall.print_measurement([band], octaves_per_band=1 / 3)


def figures(command, names, columns):
    """Returns the first cells of each band's row, with None for an empty one."""
    table = subprocess.check_output([os.environ["PROGRAM"], command, *names], text=True)
    rows = [line.split()[:columns] for line in table.splitlines() if line]
    return [[None if cell == "-" else float(cell) for cell in row] for row in rows if row[0].isdigit()]


def report(names):
    return [Row(*cells) for cells in figures("report", names, 6)]


def average_times(names):
    return [cells[-1] for cells in figures("average", names, 7)]


def is_off(seconds, truth, share):
    return seconds is None or abs(seconds / truth - 1) > share


chamber = simulate(400, lambda: runpy.run_path(str(EXAMPLES / "chamber.py")))
cutoffs = [row.cutoff for row in report(chamber) if row.hz == 50]
check("50 Hz cutoffs before 1.5 s", [cutoff < 1.5 for cutoff in cutoffs], most=8)
check("50 Hz cutoffs after 2.5 s", [cutoff > 2.5 for cutoff in cutoffs], most=8)

low = simulate(600, third_octave(100, 0.8, 90, 30))
times = [average_times(low[at:at + 12])[0] for at in range(0, len(low), 12)]
check("100 Hz averages with no time within 20%", [is_off(time, 0.8, 0.2) for time in times], most=8)

weak = report(simulate(5000, third_octave(50, 2.6, 88, 60)))
check("weak bands with a time", [row.seconds is not None for row in weak], most=0)
check("weak bands that show enough range", [row.range >= 35 for row in weak], most=10)

assert not failures, failures
