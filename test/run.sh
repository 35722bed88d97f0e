#!/bin/sh
# Tests the output and exit codes of the built program, $PROGRAM. It runs in an empty folder.
set -e
example=$(dirname "$0")/../example

# Runs the program with its output going to $2, and checks that it exits with $1.
expect_exit() {
  expected=$1
  output=$2
  shift 2
  code=0
  "$PROGRAM" "$@" > "$output" 2> err || code=$?
  [ "$code" = "$expected" ] || { echo "$*: exit code $code, not $expected: $(cat err)"; exit 1; }
}

expect_exit 1 out "$example/production.json" "$example/standby.json"
diff "$example/report.txt" out

expect_exit 2 out "$example/production.json" missing.json
grep -q 'missing.json: no such file' err

if [ -w /dev/full ]; then
  expect_exit 3 /dev/full "$example/production.json" "$example/standby.json"
fi

expect_exit 0 out --help
grep -q 'PRODUCTION STANDBY' out
grep -q -e '--tier N' out
