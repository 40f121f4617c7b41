Planned stay: 30 days, 2027-03-01 to 2027-03-30
Limits: 45 days per visit; 60 days per calendar year; 90 days in any 180

Ana Ruiz: approved
  Last permitted day  2027-04-14 (45 days)
  Limited by          45 days per visit
  Earliest entry      2027-03-01
  Count on entry day  1 of 45 days per visit; 1 of 60 days per calendar year; 1 of 90 days in any 180
  Days in 2026        old 15, new 15
  Old counter         approved

Bo Lindqvist: refused
  Last permitted day  2027-03-10 (10 days)
  Limited by          90 days in any 180
  Earliest entry      2027-04-01
  Count on entry day  1 of 45 days per visit; 1 of 60 days per calendar year; 81 of 90 days in any 180
  Days in 2026        old 80, new 80
  Old counter         approved
  MISJUDGED           the old counter approves a stay that breaks a limit

Chidi Eze: approved
  Last permitted day  2027-03-30 (30 days)
  Limited by          60 days per calendar year
  Earliest entry      2027-03-01
  Count on entry day  1 of 45 days per visit; 31 of 60 days per calendar year; 31 of 90 days in any 180
  Days in 2027        old 31, new 30
  Old counter         refused
  MISJUDGED           the old counter refuses a stay that the limits allow, and miscounts 2027

Dana Novak: undecided
  To resolve    the entry on 2026-03-09 has no exit record
  Days in 2026  old 14, new undecided
  Old counter   approved
  MISJUDGED     the old counter gives a verdict though a record is missing

Emi Sato: approved
  Last permitted day  2027-04-14 (45 days)
  Limited by          45 days per visit
  Earliest entry      2027-03-01
  Count on entry day  1 of 45 days per visit; 1 of 60 days per calendar year; 1 of 90 days in any 180
  Old counter         approved

The old counter misjudges 3 of 5 histories.
