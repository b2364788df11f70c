#!/bin/sh
# Runs README.md's examples of sheets as they're shown, and has Python read back awkward names.
set -eu
. "$(dirname "$0")/helpers.sh"
mkdir tmp examples
(cd tmp && build_old_tools)
cp "$project"/examples/*.py examples
ln -s "$PROGRAM" tmp/main

expect_exit 0 sh -ec "$(grep -E '^    .*(examples/|--csv)' "$project/README.md")"
sed -n '/^file,hz,/,/^```$/p' "$project/README.md" | sed '$d' | diff - tmp/hall.csv
sed -n '/^hz,used,/,/^```$/p' "$project/README.md" | sed '$d' | diff - tmp/chamber.csv

python3 - <<'END'
import csv, io, os, subprocess

def report(*arguments): return subprocess.check_output(["tmp/main", "report", *arguments]).decode()

for name in [b'"', b'",', b'a,"b",c', b'a\n,b', b'a\r\n"b', b'\\",', b'\xff,', b'--csv']:
    os.link("tmp/hall.rdr", name)
    title = report("--", name).split("\n")[0]
    header, *rows = csv.reader(io.StringIO(report("--csv", "--", name), newline=""), strict=True)
    assert [(row[0], len(row)) for row in rows] == [(title, len(header))] * 6, (name, rows)
END
