"""Prints a simulated measurement of a hall, as text for rdrpack. Takes an optional seed."""
import math
import random
import sys

INTERVAL = 0.01
LENGTH = 600
SOURCE_ON, SOURCE_OFF = 0.2, 2.0
METER_TIME_CONSTANT = 0.02

# Hz, seconds to fade by 60 dB, steady level in dB, noise in dB
BANDS = [
    (125, 2.4, 80, 53),
    (250, 2.1, 85, 44),
    (500, 1.9, 88, 36),
    (1000, 1.7, 88, 31),
    (2000, 1.4, 86, 27),
    (4000, 1.0, 82, 25),
]


def curve(hz, seconds, steady_db, noise_db, relative_width):
    fade = 10 ** (-6 * INTERVAL / seconds)
    # A narrow band has few independent samples in each interval, so its energy varies more.
    samples = hz * relative_width * INTERVAL
    noise = 10 ** (noise_db / 10)
    room, meter = 0, noise
    for index in range(LENGTH):
        source = 10 ** (steady_db / 10) if SOURCE_ON < index * INTERVAL <= SOURCE_OFF else 0
        room = source + (room - source) * fade
        heard = (room + noise) * random.gammavariate(samples, 1 / samples)
        meter = heard + (meter - heard) * math.exp(-INTERVAL / METER_TIME_CONSTANT)
        yield round(100 * math.log10(meter))


def print_measurement(bands, octaves_per_band, seed):
    relative_width = 2 ** (octaves_per_band / 2) - 2 ** (-octaves_per_band / 2)
    random.seed(seed)
    print("interval_us", round(INTERVAL * 1e6))
    print("hz", *(band[0] for band in bands))
    for row in zip(*(curve(*band, relative_width) for band in bands)):
        print(*row)


def print_listing(seed):
    print_measurement(BANDS, octaves_per_band=1, seed=seed)


def seed_argument():
    return int(sys.argv[1]) if len(sys.argv) > 1 else 0


if __name__ == "__main__":
    print_listing(seed_argument())
