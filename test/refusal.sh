#!/bin/sh
# Checks that a file of the wrong kind is refused by how it begins, and that a right one can
# come through a pipe.
set -eu
. "$(dirname "$0")/helpers.sh"
build_old_tools

# This has the longest header that there can be.
{ echo interval_us 5000; echo hz $(seq 255); seq -s ' ' 255; } > wide.txt
./rdrpack < wide.txt > wide.rdr

python3 - <<'END'
import os, random, resource, subprocess, time

refused = (2, b"", b"decay: /dev/stdin: not a decay record, or its header is damaged\n")

def start(command):
    pipes = dict(stdin=subprocess.PIPE, stdout=subprocess.PIPE, stderr=subprocess.PIPE)
    return subprocess.Popen([os.environ["PROGRAM"], command, "/dev/stdin"], bufsize=0, **pipes)

def finish(process):
    return process.wait(timeout=20), process.stdout.read(), process.stderr.read()

# The pipe stays open, so a program that waits for any more of it never finishes.
def expect_refused(command, beginning):
    with start(command) as process:
        process.stdin.write(beginning)
        assert finish(process) == refused, (command, beginning)

packed, listing = open("wide.rdr", "rb").read(), open("wide.txt", "rb").read()
header = packed[:525]
random.seed(1)
for command in ["report", "unpack"]:
    for at in [*range(11), *random.sample(range(11, 524), 10), 524]:
        expect_refused(command, header[:at] + bytes([header[at] ^ 1]) + header[at + 1:])
    for size in range(4): expect_refused(command, packed[:size] + b"!")
    for size in range(11): expect_refused(command, listing[:size] + b"!")
    expect_refused(command, bytes(4096))

    for beginning in [b"", b"RDR1", header[:-1]]:
        with open("huge", "wb") as file:
            file.write(beginning)
            file.truncate(1 << 30)
        result = subprocess.run([os.environ["PROGRAM"], command, "huge"], capture_output=True)
        assert result.returncode == 2 and b"not a decay record" in result.stderr

expect_refused("unpack", listing)
assert resource.getrusage(resource.RUSAGE_CHILDREN).ru_maxrss < 100_000, "over 100 MB"

for command, name, contents in [
    ("unpack", "wide.rdr", packed), ("report", "wide.rdr", packed), ("report", "wide.txt", listing)
]:
    expected = subprocess.check_output([os.environ["PROGRAM"], command, name])
    with start(command) as process:
        for at in range(600):
            process.stdin.write(contents[at:at + 1])
            time.sleep(0.02 if at < 12 else 0.001)
        output, _ = process.communicate(contents[600:], timeout=20)
    assert (process.returncode, output) == (0, expected.replace(name.encode(), b"/dev/stdin"))
END
