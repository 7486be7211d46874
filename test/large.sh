#!/bin/sh
# Runs eight long programs through the built program, and checks that no step or skip goes missing.
set -eu

steps=25000

# Every 50th step fills the supply for a millisecond, and the rest can never fit.
awk -v steps=$steps 'BEGIN {
  print "current_ua,duration_ms"
  for (step = 1; step <= steps; step++) print (step % 50 ? 1001 : 1000) ",1"
}' > long.csv

"$PROGRAM" --limit 1000 --patience 0s --out out \
  long.csv long.csv long.csv long.csv long.csv long.csv long.csv long.csv > summary

for channel in 1 2 3 4 5 6 7 8; do
  trace=out/channel-$channel.csv
  awk -F, -v steps=$steps '
    NR > 1 && ($1 != NR - 1 || $4 != ($2 == "ran" ? 1000 : 0)) { wrong = 1 }
    END { exit wrong || NR != steps + 1 }' $trace

  skipped=$(grep -c ,skipped, $trace)
  grep -qx "channel $channel: $((steps - skipped)) ran, $skipped skipped, finished" summary
  test "$(grep -c "^[0-9.]*,$channel,[0-9]*,skipped," out/log.csv)" = "$skipped"
done

grep -q ,ran, out/channel-?.csv
