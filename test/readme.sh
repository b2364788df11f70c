#!/bin/sh
# Runs README.md's examples as they're shown, in order. An example is some indented commands, and
# then a fenced block with what they print.
set -eu
. "$(dirname "$0")/helpers.sh"
mkdir tmp examples
(cd tmp && build_old_tools)
cp "$project"/examples/*.py examples
ln -s "$PROGRAM" tmp/main

python3 - "$project/README.md" <<'END'
import re, subprocess, sys

readme = open(sys.argv[1], encoding="utf-8").read()
examples = re.findall(r"((?:^    .*\n)+)\n```\n([^`]*)```", readme, re.MULTILINE)
assert len(examples) == 4, examples
for commands, shown in examples:
    printed = subprocess.check_output(["sh", "-ec", commands]).decode()
    ending = "" if "--csv" in commands else "\n"  # A blank line follows a table.
    assert printed == shown + ending, f"\n{commands}printed:\n{printed}"
END

# It says that none of the twelve has an estimate of its own at 50 Hz.
expect_exit 0 "$PROGRAM" report tmp/chamber*.rdr
[ "$(grep -c '^ 50 .* rejected: ' out)" = 12 ]
