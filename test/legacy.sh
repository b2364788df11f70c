#!/bin/sh
# Tests the old C tools by themselves.
set -eu
. "$(dirname "$0")/helpers.sh"
build_old_tools

# The expected bytes follow FORMAT.md, with Python's CRC. The steps are 0, -64, 63 and then 64,
# which is too large for a difference.
printf 'interval_us 5000\nhz 500\n-5\n-5\n-69\n-6\n58\n' > small.txt
python3 - > expected.rdr <<'END'
import binascii, struct, sys
def crc(data): return struct.pack(">I", binascii.crc32(data))
def sealed(data): return data + crc(data)
def run(index, level, steps):
    return sealed(struct.pack(">BBHhB", 0xFF, 0, index, level, len(steps)) + crc(steps)) + steps
header = sealed(b"RDR1" + struct.pack(">IHBH", 5000, 5, 1, 500))
sys.stdout.buffer.write(header + run(0, -5, b"\x40\x80\x7f") + run(4, 58, b""))
END
./rdrpack < small.txt > small.rdr
cmp expected.rdr small.rdr

for row in '2001' '1.5' '?' '1 2' ''; do
  printf 'interval_us 5000\nhz 500\n%s\n' "$row" > bad.txt
  expect_exit 2 ./rdrpack < bad.txt
  expect_text err 'line 3'
done

./rdrunpack < small.rdr | diff small.txt -

# The second difference is byte 33. Its level and the next are lost, up to the full value.
zero_byte small.rdr 33
printf 'interval_us 5000\nhz 500\n-5\n-5\n?\n?\n58\n' > damaged.txt
./rdrunpack < small.rdr | diff damaged.txt -

zero_byte small.rdr 12
expect_exit 2 ./rdrunpack < small.rdr
expect_text err 'bad header'
