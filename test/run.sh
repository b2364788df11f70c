#!/bin/sh
# Tests the built program, $PROGRAM, on files from the old packer.
set -eu
. "$(dirname "$0")/helpers.sh"
build_old_tools

printf 'interval_us 5000\nhz 500 1000\n900 3\n897 0\n893 -400\n' > small.txt
./rdrpack < small.txt > small.rdr
expect_exit 0 "$PROGRAM" unpack small.rdr
diff small.txt out

zero_byte small.rdr 34
expect_exit 1 "$PROGRAM" unpack small.rdr
./rdrunpack < small.rdr | diff - out
expect_text err '2 levels lost'

# A listing matches the old one even where that fills in a record from the next.
{ head -c 36 small.rdr; ./rdrpack < small.txt; } > joined.rdr
expect_exit 1 "$PROGRAM" unpack joined.rdr
./rdrunpack < joined.rdr | diff - out

expect_exit 2 "$PROGRAM" unpack missing
expect_text err 'no such file or folder'

expect_exit 0 "$PROGRAM" --help
expect_text out usage
