#!/bin/sh
# Stops the built program by a signal in the middle of a long pulse.
set -eu

printf 'current_ua,duration_ms\n600,30000\n' > long.csv
"$PROGRAM" --limit 1000 --patience 30s --out out long.csv long.csv > summary &
pid=$!

# The log shows the second channel's wait while the run is still going.
until grep -qs ,waiting, out/log.csv; do
  kill -0 $pid
  sleep 0.05
done

kill -TERM $pid
code=0
wait $pid || code=$?

test $code = 143
test "$(grep -c 'stopped$' summary)" = 2
test "$(cat out/channel-?.csv | grep -c ,stopped,)" = 2
test "$(grep -c ,stopped, out/log.csv)" = 2
