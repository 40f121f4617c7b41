#!/bin/sh
# Runs the built program, $PROGRAM, on long files that staff have to mend.
set -eu

# 10,000 visitors who are all here now, and five coming trips for each, with the name retyped.
awk 'BEGIN {
  print "visitor,date,direction"
  for (n = 0; n < 10000; n++) printf "\"Ruiz, Ana-Luz %d\",2026-12-20,entry\n", n
}' > here.csv
awk 'BEGIN {
  print "visitor,entry,exit"
  for (month = 1; month < 10; month += 2)
    for (n = 0; n < 10000; n++)
      printf "\"RUIZ,ANA — LUZ %d\",2027-%02d-11,2027-%02d-20\n", n, month, month
}' > plans.csv

# No row is for the trip that's under way, so each one says what to do.
timeout 120 "$PROGRAM" here.csv --plans plans.csv --today 2027-01-07 --yearly 60 > out
test "$(grep -c '^  Still here?' out)" = 50000

# One bad row refuses the whole file, and its line is named.
for row in '"Bo,2026-12-01,entry",,' '”,2026-12-01,entry' '"Bo,,\rCy",,'; do
  code=0
  printf '%b\n' "$row" | cat here.csv - |
    "$PROGRAM" - --entry 2027-03-01 --days 30 --yearly 60 > out 2> err || code=$?
  test "$code" = 1
  test ! -s out
  grep -q 'line 10002:' err
done
