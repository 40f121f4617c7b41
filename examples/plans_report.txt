Limits: 90 days in any 180

Emi Sato, 2027-06-01 to 2027-07-30 (60 days): approved
  Last permitted day  2027-08-29 (90 days)
  Limited by          90 days in any 180
  Earliest entry      2027-06-01
  Count on entry day  1 of 90 days in any 180
  Old counter         approved

Bo Lindqvist, 2027-04-01 to 2027-04-30 (30 days): approved
  Last permitted day  2027-06-29 (90 days)
  Limited by          90 days in any 180
  Earliest entry      2027-04-01
  Count on entry day  81 of 90 days in any 180
  Days in 2026        old 80, new 80
  Old counter         approved

Emi Sato, 2027-03-01 to 2027-04-09 (40 days): refused
  Last permitted day  2027-03-30 (30 days)
  Limited by          the trip from 2027-06-01 to 2027-07-30
  Earliest entry      2027-10-29
  Count on entry day  1 of 90 days in any 180
  Old counter         approved
  MISJUDGED           the old counter approves a stay that breaks a limit

Bo Lindqvist, 2027-04-20 to 2027-04-24 (5 days): refused
  Last permitted day  none
  Limited by          the trip from 2027-04-01 to 2027-04-30
  Earliest entry      2027-04-30
  Count on entry day  90 of 90 days in any 180
  Days in 2026        old 80, new 80
  Old counter         approved
  MISJUDGED           the old counter approves a stay that overlaps another

The old counter misjudges 2 of 4 trips.
