#!/bin/sh
# Has Python read back the sheets of files with awkward names.
set -eu
. "$(dirname "$0")/helpers.sh"
build_old_tools
python3 "$project/examples/hall.py" | ./rdrpack > hall.rdr

python3 - <<'END'
import csv, io, os, subprocess

def report(*arguments):
    return subprocess.check_output([os.environ["PROGRAM"], "report", *arguments]).decode()

for name in [b'"', b'",', b'a,"b",c', b'a\n,b', b'a\r\n"b', b'\\",', b'\xff,', b'--csv']:
    os.link("hall.rdr", name)
    title = report("--", name).split("\n")[0]
    header, *rows = csv.reader(io.StringIO(report("--csv", "--", name), newline=""), strict=True)
    assert [(row[0], len(row)) for row in rows] == [(title, len(header))] * 6, (name, rows)
END
