Garment factory, Narayanganj (made-up figures)

The extra fill can come off on Tue 2027-08-17.
The settlement target of 650.0 mm is reached on Tue 2027-08-17.

CALENDAR
Date            Day  Work                 Height m  Sand used m³  Strength kPa  Safety factor
Mon 2027-02-01    0  Lift 1: add 1.500 m     1.500         9,000         11.00           2.09
Mon 2027-03-01   28  Lift 2: add 1.000 m     2.500        15,000         13.16           1.50
Sun 2027-05-02   90  Lift 3: add 1.000 m     3.500        21,000         18.39           1.50
Thu 2027-06-17  136  Lift 4: add 0.750 m     4.250        25,500         22.33           1.50
Sat 2027-07-17  166  Lift 5: add 0.500 m     4.750        28,500         24.98           1.50
Tue 2027-08-17  197  Remove extra fill
The safety factor must be at least 1.50. The plan uses 28,500 of 30,000 m³ of sand.

SETTLEMENT CURVES
* settled   . where it would end under the fill so far   - target
 mm
  0 |**
 50 |  *****
100 |       ****
150 |           ***
200 |              ****
250 | ........         ******
300 |                        *****
350 |                             ****
400 |         ...................     *****
450 |                                      *****
500 |                                           *****
550 |                                                *****
600 |                            ..............           ****
650 |---------------------------------------------------------****
700 |                                          .........
750 |
800 |                                                   ..........
     +---------+---------+---------+---------+---------+---------+
day  0         32        65        98        131       164       197

Morning of      Day  Fill m  Water kPa  Strength kPa  Settled mm  To come mm
Mon 2027-02-01    0   0.000       0.00         11.00         0.0       651.0
Wed 2027-02-17   16   1.500      21.64         12.34        64.6       586.3
Fri 2027-03-05   32   2.500      34.37         13.65       122.1       528.8
Mon 2027-03-22   49   2.500      27.17         15.45       196.2       454.8
Wed 2027-04-07   65   2.500      21.77         16.80       247.1       403.9
Sat 2027-04-24   82   2.500      17.21         17.94       287.7       363.2
Mon 2027-05-10   98   3.500      29.91         19.27       341.2       309.8
Wed 2027-05-26  114   3.500      23.97         20.75       397.9       253.1
Sat 2027-06-12  131   3.500      18.94         22.01       442.6       208.3
Mon 2027-06-28  147   4.250      26.77         23.43       498.3       153.4
Thu 2027-07-15  164   4.250      21.16         24.83       549.6       102.9
Sat 2027-07-31  180   4.750      24.37         26.28       605.2        54.2
Tue 2027-08-17  197   4.750      19.25         27.56       650.4        19.5
Water is the highest pressure from the fill, and strength is at the weakest depth.
To come is under the final load, if that replaced the fill on that day.

SETTLEMENT STILL TO COME, on Tue 2027-08-17
Settled so far                             650.4 mm
To come if the 4.750 m of fill stays on    144.8 mm
To come under the final load of 70.00 kPa   19.5 mm
