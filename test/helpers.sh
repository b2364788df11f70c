# Shared by the scripts in this folder, each of which runs in an empty folder of its own.
project=$(cd "$(dirname "$0")/.." && pwd)

build_old_tools() { make -s -C "$project/legacy" OUT="$PWD"; }

# Runs a command, saves what it prints in the files out and err, and checks its exit code.
expect_exit() {
  expected_code=$1
  shift
  code=0
  "$@" > out 2> err || code=$?
  if [ "$code" != "$expected_code" ]; then
    echo "$*: expected exit code $expected_code, but got $code: $(cat err)"
    exit 1
  fi
}

expect_text() {
  grep -qF -- "$2" "$1" || { echo "expected '$2' in $1, but got: $(cat "$1")"; exit 1; }
}

# zero_byte FILE OFFSET
zero_byte() { dd if=/dev/zero of="$1" bs=1 seek="$2" count=1 conv=notrunc 2> /dev/null; }
