#!/bin/sh
# Runs eight competing channels through the built program, and checks its files against the limit.
set -eu

limit=1000
steps=40
for channel in 1 2 3 4 5 6 7 8; do
  awk -v channel=$channel -v steps=$steps 'BEGIN {
    print "current_ua,duration_ms"
    for (step = 0; step < steps; step++) print (step * 7 + channel * 3) % 23 * 100 - 1100 "," channel
  }' > $channel.csv
done

"$PROGRAM" --limit $limit --patience 10ms --out out ?.csv > summary
test "$(grep -c 'finished$' summary)" = 8
test "$(cat out/channel-?.csv | grep -c -e ,ran, -e ,skipped,)" = $((8 * steps))
test "$(cat out/channel-?.csv | grep -c ,skipped,)" = "$(grep -c ,skipped, out/log.csv)"
grep -q ,granted, out/log.csv

# By the real clock, no pulse ends early and none is skipped early. Each printed time is rounded to
# a microsecond, so a difference of two may be one short.
for channel in 1 2 3 4 5 6 7 8; do
  awk -F, -v duration=$channel '
    $2 == "ran" && $7 - $6 < duration - 0.0015 || $2 == "skipped" && $5 < 10 { print; exit 1 }
  ' out/channel-$channel.csv
done

# Adds up the current at each pulse's start and end. At the same time, an end comes first.
awk -F, '$2 == "ran" { size = $4 < 0 ? -$4 : $4; print $6, size; print $7, -size }' out/channel-?.csv |
  LC_ALL=C sort -k1,1n -k2,2n |
  awk -v limit=$limit '{ total += $2 } total > limit { print total " uA at " $1 " ms"; exit 1 }'
