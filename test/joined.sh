#!/bin/sh
# Rehearses and runs eight competing programs of joined pairs, and checks that none is split.
set -eu

# Both halves of a pair are the same size, so the second always fits.
write_programs() {
  for channel in 1 2 3 4 5 6 7 8; do
    awk -v channel=$channel -v pairs="$1" 'BEGIN {
      print "current_ua,duration_ms,joined"
      for (pair = 0; pair < pairs; pair++) {
        current = (pair * 7 + channel * 3) % 21 * 100 - 1000
        print current "," channel ","
        print 0 - current "," channel ",yes"
      }
    }' > $channel.csv
  done
}

check_pairs() {
  test "$(cat "$1"/channel-?.csv | wc -l)" -eq $((8 * (2 * $2 + 1)))
  grep -q ,granted, "$1/log.csv"
  awk -F, 'NR > 1 && $7 > 1000 { print; exit 1 }' "$1/log.csv"
  awk -F, '
    FNR > 1 && $1 % 2 == 0 && before == "ran" && ($2 != "ran" || $5 != 0) { print; exit 1 }
    { before = $2 }' "$1"/channel-?.csv
}

write_programs 50000
"$PROGRAM" --rehearse --limit 1000 --patience 20ms --out rehearsed ?.csv > report
check_pairs rehearsed 50000

write_programs 20
"$PROGRAM" --limit 1000 --patience 20ms --out real ?.csv > summary
check_pairs real 20
