#!/bin/sh
# Tests the output and exit codes of the built program, $PROGRAM. It runs in an empty folder.
set -eu

# Runs a command, saves what it prints in the files out and err, and checks its exit code.
expect_exit() {
  expected_code=$1
  shift
  code=0
  "$@" > out 2> err || code=$?
  if [ "$code" != "$expected_code" ]; then
    echo "$*: expected exit code $expected_code, but got $code: $(cat err)"
    exit 1
  fi
}

expect_text() {
  grep -qF -- "$2" "$1" || { echo "expected '$2' in $1, but got: $(cat "$1")"; exit 1; }
}

example="$(dirname "$0")/../example"
site='--latitude 52.21 --longitude 14.12 --altitude 110'

expect_exit 0 "$PROGRAM" "$example/balloon.csv" "$example/ground.csv" "$example/weights.csv" $site
diff "$example/report.txt" out

expect_exit 0 "$PROGRAM" "$example/balloon.csv" "$example/ground.csv" "$example/kernels.csv" $site \
  --prior "$example/prior.csv" --min-response 0.5 --launch-reach 5
diff "$example/report-with-prior.txt" out

expect_exit 1 "$PROGRAM" missing missing missing $site
expect_text err 'no such file or folder'

expect_exit 2 "$PROGRAM"

expect_exit 0 "$PROGRAM" --help
expect_text out usage
expect_text out '--min-ground-rise DEGREES'
