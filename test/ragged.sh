#!/bin/sh
# Runs worked cases of ragged decays. Each line of ragged_bands.txt is one band of a listing: the
# file's name, the interval, the frequency and then the levels.
set -eu
. "$(dirname "$0")/helpers.sh"

python3 - "$project/test/ragged_bands.txt" <<'END'
import itertools, sys
lines = [line.split() for line in open(sys.argv[1])]
for (name, interval), bands in itertools.groupby(lines, lambda words: words[:2]):
    rows = "\n".join(map(" ".join, zip(*(band[2:] for band in bands))))
    with open(name, "w") as listing:
        listing.write(f"interval_us {interval}\nhz {rows}\n")
END

expect_table() {
  expect_exit 0 "$PROGRAM" "$@"
  diff - out
}

# These four only dip or waver, and go on falling to their noise.
expect_table report chamber.txt <<'END'
chamber.txt
Hz  lost  cutoff s  noise dB  range dB  T60 s  basis
50     0     1.910      32.7      52.2      -  rejected: the decay isn't straight

END

expect_table report hall.txt <<'END'
hall.txt
Hz  lost  cutoff s  noise dB  range dB  T60 s  basis
50     0     2.070      35.9      51.5  1.583  T30 over 2.230-2.880 s, r2 0.901, curved: T20 1.076

END

expect_table report lecture.txt <<'END'
lecture.txt
Hz  lost  cutoff s  noise dB  range dB  T60 s  basis
50     0     2.050      35.7      51.4  1.393  T30 over 2.180-2.790 s, r2 0.942, curved: T20 1.025

END

expect_table report unsmoothed.txt <<'END'
unsmoothed.txt
 Hz  lost  cutoff s  noise dB  range dB  T60 s  basis
250     0     2.060      35.3      48.4      -  rejected: the decay isn't straight

END

# So do all of these, so none is left out.
expect_table average m1.txt m2.txt m3.txt m4.txt m5.txt m6.txt <<'END'
average of 6 files
 Hz  used  lost  cutoff s  noise dB  range dB  T60 s  spread s  basis
 50     6     0     2.010      36.4      53.1  2.695         -  T30 over 2.190-3.550 s, r2 0.951
400     6     0     2.000      36.4      53.4  1.977     0.124  T30 over 2.190-3.160 s, r2 0.992
800     6     0     1.980      36.5      53.5  1.842     0.067  T30 over 2.130-3.040 s, r2 0.994

END

# These really settle at a loud noise, before a quieter ending.
expect_table average fan.txt <<'END'
average of 1 file
 Hz  used  lost  cutoff s  noise dB  range dB  T60 s  spread s  basis
 50     0     -         -         -         -      -         -  rejected: less than 35 dB above the noise
100     0     -         -         -         -      -         -  rejected: less than 35 dB above the noise
250     0     -         -         -         -      -         -  rejected: less than 35 dB above the noise

END

expect_table report flat.txt <<'END'
flat.txt
 Hz  lost  cutoff s  noise dB  range dB  T60 s  basis
500     0     0.450      62.0      28.0      -  rejected: less than 35 dB above the noise

END

# simulate BAND SEED prints one third-octave band, given as in chamber.py. Its source stops at 2.0 s.
simulate() {
  PYTHONPATH="$project/examples" python3 -Bc "import hall; hall.print_measurement([$1], 1 / 3, $2)"
}

# A trough while the source is on isn't its decay, and a crest isn't its steady level.
simulate '(50, 2.6, 88, 60)' 2658 > weak.txt
expect_table report --csv weak.txt <<'END'
file,hz,lost,t60_s,method,note
weak.txt,50,0,,,less than 35 dB above the noise
END

for n in $(seq 13 24); do simulate '(100, 0.8, 90, 30)' "$n" > "low$n.txt"; done
expect_exit 0 "$PROGRAM" average --csv low*.txt
awk -F, 'END { if (!(0.64 <= $4 && $4 <= 0.96)) { print "a 0.8 s room got " $0; exit 1 } }' out
