visitor,entry,exit
Emi Sato,2027-06-01,2027-07-30
Bo Lindqvist,2027-04-01,2027-04-30
Emi Sato,2027-03-01,2027-04-09
Bo Lindqvist,2027-04-20,2027-04-24
