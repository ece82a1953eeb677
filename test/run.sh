#!/bin/sh
# Runs the built program, $PROGRAM, on the examples and a real disk. It starts in an empty folder.
set -eu
examples=$(dirname "$0")/../examples

# Runs the program, saves what it prints in the file printed, and checks its exit code.
expect_exit() {
  expected_code=$1
  shift
  code=0
  "$PROGRAM" "$@" > printed 2>&1 || code=$?
  if [ "$code" != "$expected_code" ]; then
    echo "$*: expected exit code $expected_code, but got $code: $(cat printed)"
    exit 1
  fi
}

mkdir plan
expect_exit 0 "$examples/workshop.json" plan
grep -q '"identity": 101' plan/radios/Väst.json

# The hall has a dead spot behind its racking. Its plan takes the place of the workshop's.
expect_exit 1 "$examples/assembly-hall.json" plan/
grep -q 'Slingan, forward: no contact from 343.0 m' printed
test "$(ls plan/radios | wc -l)" -eq 10

# The same factory always gives the same plan.
expect_exit 1 "$examples/assembly-hall.json" again
diff -r plan again

# A folder that holds the factory's own file is never replaced.
cp "$examples/workshop.json" plan/
expect_exit 2 plan/workshop.json plan
cmp "$examples/workshop.json" plan/workshop.json
