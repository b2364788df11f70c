#!/bin/sh
# Compares 20 averages of simulated measurements with the truth in examples/chamber.py.
set -eu
. "$(dirname "$0")/helpers.sh"

for group in $(seq 20); do
  for n in $(seq 12); do python3 -B "$project/examples/chamber.py" $((12 * group + n)) > "$n.txt"; done
  "$PROGRAM" average ./*.txt
done > out

python3 - <<'END'
from statistics import mean
rows = [line.split() for line in open("out") if line.strip()]
for hz, seconds in [(50, 2.6), (100, 2.4), (200, 2.2), (400, 2.0), (800, 1.8)]:
    estimates = [float(row[6]) for row in rows if row[0] == str(hz) and row[6] != "-"]
    assert len(estimates) == 20 and abs(mean(estimates) / seconds - 1) < 0.04, (hz, estimates)
END
