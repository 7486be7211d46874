#!/bin/sh
# Rehearses and runs competing programs of joined steps, and checks that no group is split.
set -eu

# A group is a pulse, a rest, and a pulse that's twice as large for half as long.
write_programs() {
  for channel in 1 2 3 4 5 6 7 8; do
    awk -v channel=$channel -v groups="$1" 'BEGIN {
      print "current_ua,duration_ms,joined"
      for (group = 0; group < groups; group++) {
        current = (group * 7 + channel * 3) % 23 * 50 - 550
        print current "," 2 * channel ","
        print "0,1,yes"
        print 0 - 2 * current "," channel ",yes"
      }
    }' > $channel.csv
  done
}

check_groups() {
  test "$(cat "$1"/channel-?.csv | wc -l)" -eq $((8 * (3 * $2 + 1)))
  grep -q ,granted, "$1/log.csv"
  grep -q ,skipped, "$1/log.csv"
  awk -F, 'NR > 1 && $7 > 1000 { print; exit 1 }' "$1/log.csv"
  awk -F, '
    FNR > 1 && $1 % 3 != 1 && ($2 != before || $5 != 0) { print; exit 1 }
    { before = $2 }' "$1"/channel-?.csv
}

write_programs 33334
"$PROGRAM" --rehearse --limit 1000 --patience 20ms --out rehearsed ?.csv > report
check_groups rehearsed 33334
test "$(grep -c 'charge 0 nC, planned 0 nC$' report)" = 8

write_programs 20
"$PROGRAM" --limit 1000 --patience 20ms --out real ?.csv > summary
check_groups real 20

# One group of 100,000 steps, whose last is its largest.
awk 'BEGIN {
  print "current_ua,duration_ms,joined"
  for (step = 1; step <= 100000; step++) print step ",1,yes"
}' > long.csv

"$PROGRAM" --rehearse --limit 100000 --patience 0s long.csv long.csv > report
grep -qx 'channel 1: 100000 ran, 0 skipped, finished' report
grep -qx 'channel 2: 0 ran, 100000 skipped, finished' report

# In a real run, another channel's pulse ends while that group's skips are still being written.
printf 'current_ua,duration_ms\n600,5\n' > pulse.csv
"$PROGRAM" --limit 1000 --patience 0s --out long pulse.csv long.csv > summary
grep -qx 'channel 2: 0 ran, 100000 skipped, finished' summary
tail -qn 1 long/channel-?.csv | awk -F, 'NR == 2 && $7 <= end { print; exit 1 } { end = $7 }'
