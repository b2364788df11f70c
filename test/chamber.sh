#!/bin/sh
# Runs README.md's example of an average as it's shown, and compares 20 averages of simulated
# measurements with the truth in examples/chamber.py.
set -eu
. "$(dirname "$0")/helpers.sh"
mkdir tmp examples
(cd tmp && build_old_tools)
cp "$project"/examples/*.py examples
ln -s "$PROGRAM" tmp/main

expect_exit 0 sh -ec "$(grep '^    .*tmp/chamber' "$project/README.md")"
sed -n '/^average of 12 files$/,/^```$/p' "$project/README.md" | tr -d '`' | diff - out

expect_exit 0 "$PROGRAM" report tmp/chamber*.rdr
[ "$(grep -c '^ 50 .* rejected: ' out)" = 12 ]

for group in $(seq 20); do
  for n in $(seq 12); do python3 examples/chamber.py $((12 * group + n)) > "$n.txt"; done
  "$PROGRAM" average ./*.txt
done > out

python3 - <<'END'
from statistics import mean
rows = [line.split() for line in open("out") if line.strip()]
for hz, seconds in [(50, 2.6), (100, 2.4), (200, 2.2), (400, 2.0), (800, 1.8)]:
    estimates = [float(row[6]) for row in rows if row[0] == str(hz) and row[6] != "-"]
    assert len(estimates) == 20 and abs(mean(estimates) / seconds - 1) < 0.04, (hz, estimates)
END
