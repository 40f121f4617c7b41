visitor,date,direction
Ana Ruiz,2026-07-04,entry
Ana Ruiz,2026-07-18,exit
Bo Lindqvist,2026-10-13,entry
Bo Lindqvist,2026-12-31,exit
Chidi Eze,2027-01-02,entry
Chidi Eze,2027-01-16,exit
Chidi Eze,2027-01-16,entry
Chidi Eze,2027-01-31,exit
Dana Novak,2026-03-09,entry
Dana Novak,2026-08-01,entry
Dana Novak,2026-08-14,exit
Emi Sato,,
