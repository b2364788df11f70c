#!/usr/bin/env python3
"""Counts how often simulated ragged bands are told that they have too little range.

The levels can't always tell a waver from noise, so each kind of band has a limit on its count.
README.md quotes some of the counts that this prints.
"""
import math
import random

from rates import chamber, check, finish, report, simulate

INTERVAL = 0.01
SOURCE_OFF = 2.0
THIRD_OCTAVE = 2 ** (1 / 6) - 2 ** (-1 / 6)


def check_range(kind, print_listing, **limits):
    """Reports on 400 listings, and checks how many have too little range in each band."""
    rows = report(simulate(400, print_listing))
    assert rows, kind
    for hz in sorted({row.hz for row in rows}):
        outcomes = [row.basis == "rejected: less than 35 dB above the noise" for row in rows if row.hz == hz]
        check(f"{kind}, at {hz:g} Hz", outcomes, **limits)


def band(hz, seconds=2.4, meter_seconds=0.02, fan_db=None, fan_seconds=0, ending_seconds=2):
    """Simulates a band as hall.py does, with a source of 90 dB and noise of 35 dB.

    A fan runs on for `fan_seconds` once the decay is down to it, and then fades as the room does.
    """
    def print_listing(seed):
        random.seed(seed)
        print(f"interval_us {round(INTERVAL * 1e6)}\nhz {hz}")
        fade = 10 ** (-6 * INTERVAL / seconds)
        kept = math.exp(-INTERVAL / meter_seconds) if meter_seconds else 0
        samples = hz * THIRD_OCTAVE * INTERVAL
        fan_off = SOURCE_OFF + seconds * (90 - fan_db) / 60 + fan_seconds if fan_db else 0
        room = meter = noise = 10 ** 3.5
        for index in range(round((SOURCE_OFF + seconds + fan_seconds + ending_seconds) / INTERVAL)):
            time = index * INTERVAL
            source = 10 ** 9 if 0.2 < time <= SOURCE_OFF else 0
            source += 10 ** (fan_db / 10) if time < fan_off else 0
            room = source + (room - source) * fade
            heard = (room + noise) * random.gammavariate(samples, 1 / samples)
            meter = heard + (meter - heard) * kept
            print(round(100 * math.log10(meter)))

    return print_listing


# These have over 50 dB of range.
check_range("the chamber", chamber.print_listing, most=8)
check_range("a slower room", band(50, seconds=5), most=8)
check_range("a slower meter", band(50, meter_seconds=0.04), most=8)
check_range("no smoothing", band(250, meter_seconds=0), most=8)
check_range("a long ending", band(50, ending_seconds=20), most=8)
check_range("a faster room", band(50, seconds=1.5), most=20)  # One waver is more of so short a decay.

# These have 28 dB. A fan that soon stops looks like a waver, so fewer of those are caught.
LEAST_CAUGHT = {
    50: {0.5: 35, 1: 140, 2: 330, 3: 355},
    100: {0.5: 22, 1: 245, 2: 385, 3: 395},
    250: {0.5: 8, 1: 245, 2: 395, 3: 400},
}
for hz, counts in LEAST_CAUGHT.items():
    for fan_seconds, least in counts.items():
        check_range(f"a fan for {fan_seconds} s", band(hz, fan_db=62, fan_seconds=fan_seconds), least=least)

check_range("a fan and a long ending", band(50, fan_db=62, fan_seconds=2, ending_seconds=20), least=330)
finish()
