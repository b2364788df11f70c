#!/usr/bin/env python3
"""Counts how often simulated measurements get a wrong cutoff, or a wrong result from one.

The source always stops at 2.0 s. README.md quotes some of the counts that this prints.
"""
import pathlib

from rates import average, chamber, check, finish, hall, report, simulate


def third_octave(*band):
    return lambda seed: hall.print_measurement([band], octaves_per_band=1 / 3, seed=seed)


def with_dropout(name, start, length, lowered):
    """Writes a copy of a listing with a dropout in every band, and returns its name."""
    interval, hz, *rows = pathlib.Path(name).read_text().splitlines()
    for elapsed, index in enumerate(range(start, start + length), 1):
        rows[index] = " ".join(str(lowered(int(level), elapsed)) for level in rows[index].split())

    copy = f"dropout{name}"
    pathlib.Path(copy).write_text("\n".join([interval, hz, *rows, ""]))
    return copy


def average_times(names):
    return [row.seconds for row in average(names)]


def is_off(seconds, truth, share):
    return seconds is None or abs(seconds / truth - 1) > share


chambers = simulate(400, chamber.print_listing)
cutoffs = [row.cutoff for row in report(chambers) if row.hz == 50]
check("50 Hz cutoffs before 1.5 s", [cutoff < 1.5 for cutoff in cutoffs], most=8)
check("50 Hz cutoffs after 2.5 s", [cutoff > 2.5 for cutoff in cutoffs], most=8)

# README.md's twelve, with 30 ms at 30 dB in each file in turn, and at each of 30 moments.
twelve = chambers[:12]
whole = average_times(twelve)
moved = []
for name in twelve:
    for start in range(45, 195, 5):
        broken = with_dropout(name, start, 3, lambda level, elapsed: 300)
        times = average_times([broken if other == name else other for other in twelve])
        moved.append(any(is_off(time, truth, 0.1) for time, truth in zip(times, whole)))

check("averages that a dropout moves by over 10%", moved, most=0)

# Muted for 0.2 s, in which its levels fall at the pace of its meter.
halls = simulate(100, hall.print_listing)
muted = report([with_dropout(name, 148, 20, lambda level, elapsed: level - 22 * elapsed) for name in halls])
truths = {hz: seconds for hz, seconds, *_ in hall.BANDS}
wrong = [is_off(row.seconds, truths[row.hz], 0.2) for row in muted if row.hz >= 500]
check("muted bands from 500 Hz up with no time within 20%", wrong, most=0)

low = simulate(600, third_octave(100, 0.8, 90, 30))
times = [average_times(low[at:at + 12])[0] for at in range(0, len(low), 12)]
check("100 Hz averages with no time within 20%", [is_off(time, 0.8, 0.2) for time in times], most=8)

weak = report(simulate(5000, third_octave(50, 2.6, 88, 60)))
check("weak bands with a time", [row.seconds is not None for row in weak], most=0)
check("weak bands that show enough range", [row.range >= 35 for row in weak], most=10)

finish()
