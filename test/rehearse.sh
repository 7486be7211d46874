#!/bin/sh
# Rehearses eight programs of 100,000 steps through the built program, and stops one by a signal.
set -eu

steps=100000
for channel in 1 2 3 4 5 6 7 8; do
  awk -v channel=$channel -v steps=$steps 'BEGIN {
    print "current_ua,duration_ms"
    for (step = 0; step < steps; step++)
      print (step * 7 + channel * 3) % 23 * 100 - 1100 "," channel * 1000 + step % 7
  }' > $channel.csv
done

rehearse() { "$PROGRAM" --rehearse --patience 20s --cutoff 500 "$@" ?.csv; }

# Without --out, nothing is written.
rehearse --limit 3000 > report
test "$(ls | wc -l)" -eq 9
test "$(grep -c 'finished$' report)" = 8

# The report and the files are the same each time, and the log is in time order.
rehearse --limit 3000 --out first > first.report &
rehearse --limit 3000 --out second > second.report
wait $!
cmp report first.report
cmp report second.report
for file in first/*; do cmp "$file" "second/${file#first/}"; done
test "$(cat first/channel-?.csv | wc -l)" -eq $((8 * (steps + 1)))
awk -F, 'NR > 2 && $1 < time { exit 1 } { time = $1 + 0 }' first/log.csv

enough=$(sed -n 's/.*no waits from \([0-9]*\) uA$/\1/p' report)
test "$(rehearse --limit "$enough" | grep -c 'waited 0.000 ms')" = 8
test "$(rehearse --limit $((enough - 1)) | grep -c 'waited 0.000 ms')" -lt 8

# With no current and no patience, every pulse is skipped, so this has the most rows to write.
"$PROGRAM" --rehearse --limit 0 --patience 0s --out stopped ?.csv > summary &
pid=$!
until grep -qs ,waiting, stopped/log.csv; do
  kill -0 $pid
  sleep 0.05
done

kill -TERM $pid
code=0
wait $pid || code=$?

test $code = 143
test "$(wc -l < summary)" -eq 8
test "$(grep -c 'stopped$' summary)" = 8
test "$(grep -c ,stopped, stopped/log.csv)" = 8
for channel in 1 2 3 4 5 6 7 8; do
  trace=stopped/channel-$channel.csv
  tail -n 1 $trace | grep -q ,stopped,
  counts="$(grep -c ,ran, $trace || true) ran, $(grep -c ,skipped, $trace || true) skipped"
  grep -qx "channel $channel: $counts, stopped" summary
done
