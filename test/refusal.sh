#!/bin/sh
# Checks that a file of the wrong kind is refused by how it begins.
set -eu

python3 - <<'END'
import os, subprocess

refused = (2, b"", b"decay: /dev/stdin: not a decay record, or its header is damaged\n")

def start(command):
    pipes = dict(stdin=subprocess.PIPE, stdout=subprocess.PIPE, stderr=subprocess.PIPE)
    return subprocess.Popen([os.environ["PROGRAM"], command, "/dev/stdin"], bufsize=0, **pipes)

def finish(process):
    return process.wait(timeout=20), process.stdout.read(), process.stderr.read()

# The pipe stays open, so a program that waits for any more of it never finishes.
def expect_refused(command, beginning):
    with start(command) as process:
        process.stdin.write(beginning)
        assert finish(process) == refused, (command, beginning)

for command in ["report", "unpack"]:
    expect_refused(command, bytes(4096))
END
