"""Does as hall.py does, for some third-octave bands of a reverberation chamber."""
from hall import print_measurement, seed_argument

# Hz, seconds to fade by 60 dB, steady level in dB, noise in dB
BANDS = [
    (50, 2.6, 88, 35),
    (100, 2.4, 90, 33),
    (200, 2.2, 90, 31),
    (400, 2.0, 90, 28),
    (800, 1.8, 88, 26),
]


def print_listing(seed):
    print_measurement(BANDS, octaves_per_band=1 / 3, seed=seed)


if __name__ == "__main__":
    print_listing(seed_argument())
