#!/bin/sh
# Compares the reports on 50 simulated measurements with the truth in examples/hall.py.
set -eu
. "$(dirname "$0")/helpers.sh"
build_old_tools

for seed in $(seq 50); do python3 "$project/examples/hall.py" "$seed" | ./rdrpack > "$seed.rdr"; done
expect_exit 0 "$PROGRAM" report ./*.rdr

python3 - <<'END'
from statistics import mean
rows = [line.split() for line in open("out") if line.strip()]
def band(hz): return [row for row in rows if row[0] == str(hz)]

assert [" ".join(row[5:]) for row in band(125)] == ["- rejected: less than 35 dB above the noise"] * 50
for hz, seconds, noise in [(250, 2.1, 44), (500, 1.9, 36), (1000, 1.7, 31), (4000, 1.0, 25)]:
    estimates = [float(row[5]) for row in band(hz) if row[5] != "-"]
    assert len(estimates) >= 45 and abs(mean(estimates) / seconds - 1) < 0.04, (hz, estimates)
    assert all(abs(float(row[2]) - 2.0) < 0.15 for row in band(hz)), (hz, "cutoff")
    assert all(abs(float(row[3]) - noise) < 2 for row in band(hz)), (hz, "noise")
END
