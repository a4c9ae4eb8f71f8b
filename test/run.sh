#!/bin/sh
# Tests the exit codes of the built program, $PROGRAM. It runs in an empty folder.
set -eu

# Runs the program, and checks its exit code and a part of what it prints.
expect() {
  expected_code=$1
  expected_text=$2
  shift 2
  code=0
  "$PROGRAM" "$@" > printed 2>&1 || code=$?
  if [ "$code" != "$expected_code" ] || ! grep -qF -- "$expected_text" printed; then
    echo "$*: expected $expected_code and '$expected_text', but got $code: $(cat printed)"
    exit 1
  fi
}

echo '<gpx/>' > run.gpx
expect 0 'usage: runjoin [options] FIRST SECOND [MORE...]' --help
expect 0 '--replace' --help
expect 1 "isn't a FIT file" run.gpx run.gpx -o out.fit
expect 2 'no such file or folder' missing run.gpx -o out.fit
[ ! -e out.fit ]
