visitor,entry,exit
Cy Okafor,2026-12-20,2027-01-28
Cy Okafor,2027-02-10,2027-03-11
