Limits: 90 days in any 180

Cy Okafor, 2026-12-20 to 2027-01-28 (40 days): approved
  Last permitted day  2027-02-17 (60 days)
  Limited by          90 days in any 180
  Days left           41
  Count on entry day  31 of 90 days in any 180
  Days in 2026        old 30, new 30
  Old counter         approved

Cy Okafor, 2027-02-10 to 2027-03-11 (30 days): refused
  Last permitted day  2027-03-01 (20 days)
  Limited by          90 days in any 180
  Earliest entry      2027-03-10
  Count on entry day  71 of 90 days in any 180
  Days in 2026        old 30, new 30
  Old counter         approved
  MISJUDGED           the old counter approves a stay that breaks a limit

The old counter misjudges 1 of 2 trips.
