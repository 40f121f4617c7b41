visitor,date,direction
Cy Okafor,2026-10-01,entry
Cy Okafor,2026-10-30,exit
Cy Okafor,2026-12-20,entry
