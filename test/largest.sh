#!/bin/sh
# Runs the largest record that the format holds, 255 bands of 65,535 levels, through every command,
# and its listing through report and average.
set -eu
. "$(dirname "$0")/helpers.sh"
build_old_tools

# Every band is cut off at 1 s, and fades from 90 dB to 30 dB in 1.2 s.
python3 - > large.txt <<'END'
print("interval_us 100")
print("hz", *range(1, 256))
for index in range(65535):
    level = max(300, 900 - round(max(index - 10000, 0) / 20))
    print(" ".join([str(level)] * 255))
END
./rdrpack < large.txt > large.rdr

expect_exit 0 "$PROGRAM" unpack large.rdr
cmp large.txt out

expect_exit 0 "$PROGRAM" report large.rdr
[ "$(grep -c ' 1.000  *30.0  *60.0  1.200  T30' out)" = 255 ]

sed 's/large.rdr/large.txt/' out > expected
expect_exit 0 "$PROGRAM" report large.txt
cmp expected out

expect_exit 0 "$PROGRAM" average large.rdr large.txt
[ "$(grep -c ' 2  *0  *1.000  *30.0  *60.0  1.200  *0.000  T30' out)" = 255 ]

expect_exit 0 "$PROGRAM" report --csv large.rdr
[ "$(grep -c '^large.rdr,[0-9]*,0,1.200,T30,$' out)" = 255 ]

expect_exit 0 "$PROGRAM" average --csv large.rdr large.txt
[ "$(grep -c '^[0-9]*,2,0,1.200,0.000,T30,$' out)" = 255 ]
