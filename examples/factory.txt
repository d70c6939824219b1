Garment factory, Narayanganj (made-up figures)

The extra fill can come off on Tue 2027-08-17.
The settlement target of 650.0 mm is reached on Tue 2027-08-17.

CALENDAR
Date            Day  Work                 Height m  Sand used m³  Strength kPa  Safety factor
Mon 2027-02-01    0  Lift 1: add 1.500 m     1.500         9,000         11.00           2.09
Mon 2027-03-01   28  Lift 2: add 1.000 m     2.500        15,000         13.16           1.50
Sun 2027-05-02   90  Lift 3: add 1.000 m     3.500        21,000         18.39           1.50
Thu 2027-06-17  136  Lift 4: add 0.750 m     4.250        25,500         22.33           1.50
Sat 2027-07-17  166  Lift 5: add 0.500 m     4.750        28,500         24.98           1.50
Tue 2027-08-17  197  Remove extra fill
The safety factor must be at least 1.50. The plan uses 28,500 of 30,000 m³ of sand.

SETTLEMENT STILL TO COME, on Tue 2027-08-17
Settled so far                             650.4 mm
To come if the 4.750 m of fill stays on    144.8 mm
To come under the final load of 70.00 kPa   19.5 mm
