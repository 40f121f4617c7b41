#!/bin/sh
# Runs the built program, $PROGRAM, on the invented histories and on large inputs.
set -eu
examples=$(dirname "$0")/../examples

"$PROGRAM" "$examples/histories.csv" --entry 2027-03-01 --days 30 \
  --per-visit 45 --yearly 60 --rolling 90/180 > out
diff "$examples/report.txt" out

code=0
"$PROGRAM" missing.csv --entry 2027-03-01 --days 30 --yearly 60 2> err || code=$?
test "$code" = 1
grep -q 'no such file' err

# A report that can't be written mustn't pass for a whole one.
code=0
"$PROGRAM" "$examples/histories.csv" --entry 2027-03-01 --days 30 --yearly 60 \
  > /dev/full 2> err || code=$?
test "$code" = 3
grep -q 'the output is incomplete' err

# 10,000 visitors, of whom every tenth leaves and returns on one day.
awk 'BEGIN {
  print "visitor,date,direction"
  for (n = 0; n < 10000; n++) {
    printf "V%d,2026-01-01,entry\nV%d,2026-01-10,exit\n", n, n
    printf "V%d,2026-01-%d,entry\nV%d,2026-01-20,exit\n", n, n % 10 ? 11 : 10, n
  }
}' > many.csv
"$PROGRAM" many.csv --entry 2027-03-01 --days 30 --yearly 60 --rolling 90/180 > out
test "$(tail -n 1 out)" = 'The old counter misjudges 1,000 of 10,000 histories.'

# A stay that's too long for a limit mustn't cost each visitor a search of the whole calendar.
timeout 120 "$PROGRAM" many.csv --entry 2027-03-01 --days 121 --yearly 60 > out
test "$(grep -c 'none for a stay this long' out)" = 10000

# The longest trip and the longest window that the calendar allows.
printf 'visitor,date,direction\nAna,0001-01-01,entry\nAna,9999-12-30,exit\n' > long.csv
"$PROGRAM" long.csv --entry 9999-12-30 --days 2 --yearly 365 --rolling 3652058/3652425 > out
grep -qF 'Last permitted day  9999-12-30 (1 day)' out
grep -qF '3,652,058 of 3,652,058 days' out
test "$(grep -c 'Days in' out)" = 9999

"$PROGRAM" "$examples/histories.csv" --plans "$examples/plans.csv" --rolling 90/180 > out
diff "$examples/plans_report.txt" out

# 50,000 trips, five for each visitor. The fifth is a day too many for the year.
awk 'BEGIN {
  print "visitor,entry,exit"
  for (month = 9; month > 0; month -= 2)
    for (n = 0; n < 10000; n++) printf "V%d,2027-%02d-01,2027-%02d-10\n", n, month, month
}' > plans.csv
timeout 120 "$PROGRAM" many.csv --plans plans.csv --yearly 49 --rolling 90/180 > out
test "$(grep -c 'days): approved' out)" = 40000
test "$(grep -c '2027-01-10 (10 days): refused' out)" = 10000
test "$(tail -n 1 out)" = 'The old counter misjudges 14,000 of 50,000 trips.'

# 250 drivers with 200 two-day trips each, latest first. Each has days for 80 trips in a year.
awk 'BEGIN {
  print "visitor,entry,exit"
  for (trip = 199; trip >= 0; trip--) {
    month = sprintf("%d-%02d", 2027 + int(trip / 100), 1 + int(trip % 100 / 9))
    day = 1 + 3 * (trip % 100 % 9)
    for (n = 0; n < 250; n++) printf "V%d,%s-%02d,%s-%02d\n", n, month, day, month, day + 1
  }
}' > drivers.csv
timeout 120 "$PROGRAM" many.csv --plans drivers.csv --yearly 160 --rolling 120/180 > out
test "$(grep -c 'days): approved' out)" = 40000
test "$(grep -c 'days): refused' out)" = 10000

# Plans that span the calendar.
printf 'visitor,date,direction\nAna,,\n' > new.csv
printf 'visitor,entry,exit\nAna,5000-01-01,9999-12-31\nAna,0001-01-01,5000-01-01\n' > far.csv
timeout 120 "$PROGRAM" new.csv --plans far.csv --rolling 3652058/3652425 > out
grep -qF 'Last permitted day  4999-12-30' out
grep -qF 'Limited by          the trip from 5000-01-01 to 9999-12-31' out

"$PROGRAM" "$examples/in_country.csv" --plans "$examples/in_country_plans.csv" \
  --today 2027-01-07 --rolling 90/180 > out
diff "$examples/in_country_report.txt" out

# The 10,000 visitors are all here now. That trip leaves days for just three of the five others.
awk 'BEGIN { for (n = 0; n < 10000; n++) printf "V%d,2026-12-20,entry\n", n }' |
  cat many.csv - > here.csv
awk 'BEGIN {
  print "visitor,entry,exit"
  for (n = 0; n < 10000; n++) printf "V%d,2026-12-20,2027-01-10\n", n
} NR > 1' plans.csv > current.csv
timeout 120 "$PROGRAM" here.csv --plans current.csv --today 2027-01-07 --yearly 49 > out
test "$(grep -c 'Days left           42$' out)" = 10000
test "$(grep -c 'days): approved' out)" = 40000
test "$(grep -c 'days): refused' out)" = 20000

# The most days that can be left.
printf 'visitor,date,direction\nAna,0001-01-01,entry\n' > first.csv
printf 'visitor,entry,exit\nAna,0001-01-01,9999-12-31\n' > always.csv
timeout 120 "$PROGRAM" first.csv --plans always.csv --today 0001-01-01 --per-visit 3652425 > out
grep -qF 'Days left           3,652,058' out
