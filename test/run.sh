#!/bin/sh
# Tests the output and exit codes of the built program, $PROGRAM. It runs in an empty folder.
set -eu

# Runs a command, saves what it prints in the files out and err, and checks its exit code.
expect_exit() {
  expected_code=$1
  shift
  code=0
  "$@" > out 2> err || code=$?
  if [ "$code" != "$expected_code" ]; then
    echo "$*: expected exit code $expected_code, but got $code: $(cat err)"
    exit 1
  fi
}

expect_text() {
  grep -qF -- "$2" "$1" || { echo "expected '$2' in $1, but got: $(cat "$1")"; exit 1; }
}

cat > diagram <<'END'
 0 1 2 3 4 5 6 7
+-+-+-+-+-+-+-+-+
| Kind|  Count  |
+-+-+-+-+-+-+-+-+
END

expect_exit 0 "$PROGRAM" layout diagram
expect_text out '     3      5  Count'

expect_exit 2 "$PROGRAM" layout missing
expect_text err 'no such file or folder'

expect_exit 0 "$PROGRAM" --help
expect_text out usage

expect_exit 0 "$PROGRAM" build diagram kind=5 count=31
expect_text out bf
expect_exit 1 "$PROGRAM" build diagram kind=8 count=0
expect_text err '8 is too large for `Kind`'
