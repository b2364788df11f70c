#!/bin/sh
# Checks that what's left of a decay isn't taken for a source that was lost.
set -eu
. "$(dirname "$0")/helpers.sh"

# This gap takes all of the 400 Hz band's source, and the first 18 dB of its decay.
python3 -B "$project/examples/chamber.py" 16 | awk '2 < NR && NR <= 264 { $4 = "?" } 1' > gap.txt
expect_exit 1 "$PROGRAM" report --csv gap.txt
expect_text out 'gap.txt,400,262,,,damage may hide the cutoff'
