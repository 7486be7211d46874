#!/bin/sh
# Runs the built program with a standard output that can't be written.
set -eu

printf 'current_ua,duration_ms\n600,5\n' > pulse.csv

# The second cutoff ends the channel, which alone would give exit code 1.
for cutoff in 100 1; do
  code=0
  "$PROGRAM" --limit 1000 --cutoff $cutoff --out out-$cutoff pulse.csv > /dev/full 2> errors ||
    code=$?

  test $code = 3 || { echo "--cutoff $cutoff: exit code $code"; exit 1; }
  grep -q '^current-budget: ' errors
  test "$(grep -c '^1,' out-$cutoff/channel-1.csv)" = 1
done
