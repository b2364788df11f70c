#!/bin/sh
# Checks that report accepts just the listings that rdrpack does, blames the same line for the rest,
# and reads the same numbers.
set -eu
. "$(dirname "$0")/helpers.sh"
build_old_tools

python3 - <<'END'
import os, random, re, subprocess

rows = [b"%d -7\n" % max(300, min(900, 1100 - 40 * index)) for index in range(32)]
good = b" 5000\nhz 500 1000\n" + b"".join(rows)
pieces = [bytes([byte]) for byte in b" \t\r\n\v\f\0\xa0+-019.x_"]
pieces += [b"", b"0" * 30, b"9" * 30, b"2000", b"2001", b"65535", b"65536", b"4294967295", b"hz"]

random.seed(1)
os.mkdir("listed")
os.mkdir("packed")
names, accepted, bad_lines = [str(number) for number in range(2000)], [], []
for name in names:
    text = bytearray(good)
    for _ in range(random.randint(1, 2)):
        at = random.choice([random.randrange(30), random.randint(0, len(text)), len(text)])
        text[at:at + random.choice([0, 0, 0, 1, 4, 999])] = random.choice(pieces)
    text = b"interval_us" + text
    open(f"listed/{name}", "wb").write(text)
    old = subprocess.run("./rdrpack", input=text, capture_output=True)
    if old.returncode == 0:
        open(f"packed/{name}", "wb").write(old.stdout)
        accepted.append(name)
    else:
        bad_lines.append((name, re.search(r"line \d+", old.stderr.decode())[0]))

def report(folder, files):
    command = [os.environ["PROGRAM"], "report", *files]
    return subprocess.run(command, cwd=folder, capture_output=True, text=True)

listed = report("listed", names)
assert len(accepted) > 100 and len(bad_lines) > 100
assert re.findall(r"decay: (\d+): (line \d+):", listed.stderr) == bad_lines
assert listed.stdout == report("packed", accepted).stdout
END
