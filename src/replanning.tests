// The example, forecast again from several records.
import ./example { example_site, with_record }
import ./report { report_for }
import ./site { Site }

test "late lifts are recorded, and the gap runs from the last" {
  site = with_record(example_site(), "2027-10-10", [
    "2027-02-04", "2027-03-13", "2027-05-22", "2027-10-08",
  ])
  printed = report_for(site)
  expect printed.contains("""
    Forecast on Sun 2027-10-10.
    The extra fill can come off on Tue 2027-11-09.
    The settlement target of 650.0 mm is reached on Tue 2027-11-09.

    CALENDAR
    Date            Day  Work                   Height m  Sand used m³  Strength kPa  Safety factor
    Thu 2027-02-04    3  Lift 1: added 1.500 m     1.500         9,000         11.00           2.09
    Sat 2027-03-13   40  Lift 2: added 1.000 m     2.500        15,000         13.70           1.56
    Sat 2027-05-22  110  Lift 3: added 1.000 m     3.500        21,000         19.00           1.55
    Fri 2027-10-08  249  Lift 4: added 0.750 m     4.250        25,500         25.62           1.72
    Sat 2027-10-16  257  Lift 5: add 0.500 m       4.750        28,500         26.09           1.56
    Tue 2027-11-09  281  Remove extra fill
    The safety factor must be at least 1.50. The plan uses 28,500 of 30,000 m³ of sand.

    SETTLEMENT CURVES
    """)
  expect printed.ends_with("""
    SETTLEMENT STILL TO COME, on Tue 2027-11-09
    Settled so far                             651.2 mm
    To come if the 4.750 m of fill stays on    144.0 mm
    To come under the final load of 70.00 kPa   13.5 mm

    """)
}

test "slow clay puts off the rest, and shows that a lift was unsafe" {
  site = with_record(
    example_site(),
    "2027-04-05",
    ["2027-02-01", "2027-03-01"],
    [("2027-02-15", 32.0), ("2027-02-28", 54.5), ("2027-03-18", 109.0), ("2027-04-04", 150.5)],
  )
  printed = report_for(site)
  expect printed.contains("""
    Forecast on Mon 2027-04-05.
    The extra fill can come off on Thu 2028-02-24.
    The settlement target of 650.0 mm is reached on Thu 2028-02-24.
    Warning: lift 2 went on with a safety factor of 1.38, below 1.50.

    CALENDAR
    Date            Day  Work                   Height m  Sand used m³  Strength kPa  Safety factor
    Mon 2027-02-01    0  Lift 1: added 1.500 m     1.500         9,000         11.00           2.09
    Mon 2027-03-01   28  Lift 2: added 1.000 m     2.500        15,000         12.16           1.38
    Wed 2027-07-21  170  Lift 3: add 1.000 m       3.500        21,000         18.40           1.50
    Sat 2027-10-23  264  Lift 4: add 0.750 m       4.250        25,500         22.33           1.50
    Thu 2027-12-23  325  Lift 5: add 0.500 m       4.750        28,500         24.97           1.50
    Thu 2028-02-24  388  Remove extra fill
    The safety factor must be at least 1.50. The plan uses 28,500 of 30,000 m³ of sand.

    PLATE READINGS
    Morning of      Day  Plate mm  Forecast mm
    Mon 2027-02-15   14      32.0         32.2
    Sun 2027-02-28   27      54.5         55.5
    Thu 2027-03-18   45     109.0        108.2
    Sun 2027-04-04   62     150.5        149.2
    The forecast uses 49% of the cv and ch that were entered.

    SETTLEMENT CURVES
    """)
  expect printed.ends_with("""
    SETTLEMENT STILL TO COME, on Thu 2028-02-24
    Settled so far                             650.1 mm
    To come if the 4.750 m of fill stays on    145.1 mm
    To come under the final load of 70.00 kPa   19.8 mm

    """)
}

test "if the target was reached before today, the last morning is today's" {
  site = with_record(
    Site { ..example_site(), final_load_kpa: 110 },
    "2027-09-10",
    ["2027-02-01", "2027-03-01", "2027-05-02", "2027-06-17", "2027-06-21"],
    [("2027-09-10", 730.0)],
  )
  printed = report_for(site)
  expect printed.contains("""
    Forecast on Fri 2027-09-10.
    The extra fill can come off on Sat 2027-09-11.
    The settlement target of 650.0 mm is reached on Tue 2027-08-10.
    Warning: the final load of 110.00 kPa is heavier than the fill's 85.50 kPa.
    Warning: the final load would have a safety factor of 1.36, below 1.50.
    Warning: lift 5 went on with a safety factor of 1.36, below 1.50.

    CALENDAR
    Date            Day  Work                   Height m  Sand used m³  Strength kPa  Safety factor
    Mon 2027-02-01    0  Lift 1: added 1.500 m     1.500         9,000         11.00           2.09
    Mon 2027-03-01   28  Lift 2: added 1.000 m     2.500        15,000         13.16           1.50
    Sun 2027-05-02   90  Lift 3: added 1.000 m     3.500        21,000         18.39           1.50
    Thu 2027-06-17  136  Lift 4: added 0.750 m     4.250        25,500         22.33           1.50
    Mon 2027-06-21  140  Lift 5: added 0.500 m     4.750        28,500         22.75           1.36
    Sat 2027-09-11  222  Remove extra fill
    The safety factor must be at least 1.50. The plan uses 28,500 of 30,000 m³ of sand.

    PLATE READINGS
    Morning of      Day  Plate mm  Forecast mm
    Fri 2027-09-10  221     730.0        706.7
    The forecast uses 100% of the cv and ch that were entered.

    SETTLEMENT CURVES
    """)
  expect printed.ends_with("""
    SETTLEMENT STILL TO COME, on Fri 2027-09-10
    Settled so far                              706.7 mm
    To come if the 4.750 m of fill stays on      88.5 mm
    To come under the final load of 110.00 kPa  316.3 mm

    """)
}

test "slow clay can miss the deadline, and an unsafe lift is still warned of" {
  site = with_record(
    example_site(),
    "2027-05-12",
    ["2027-02-01", "2027-04-02"],
    [("2027-04-01", 60.0), ("2027-05-11", 121.3)],
  )
  printed = report_for(site)
  expect printed.contains("""
    Forecast on Wed 2027-05-12.
    No removal date.
    The settlement target of 650.0 mm isn't reached by the deadline, Fri 2028-03-31.
    Warning: lift 2 went on with a safety factor of 1.40, below 1.50.

    CALENDAR
    Date            Day  Work                   Height m  Sand used m³  Strength kPa  Safety factor
    Mon 2027-02-01    0  Lift 1: added 1.500 m     1.500         9,000         11.00           2.09
    Fri 2027-04-02   60  Lift 2: added 1.000 m     2.500        15,000         12.26           1.40
    Sun 2028-01-02  335  Lift 3: add 1.000 m       3.500        21,000         18.39           1.50
    Lifts 4 to 5 are left out: even on the deadline, lift 4 would have a safety factor of 1.38.
    The safety factor must be at least 1.50. The plan uses 21,000 of 30,000 m³ of sand.

    PLATE READINGS
    Morning of      Day  Plate mm  Forecast mm
    Thu 2027-04-01   59      60.0         60.6
    Tue 2027-05-11   99     121.3        119.2
    The forecast uses 25% of the cv and ch that were entered.

    SETTLEMENT CURVES
    """)
  expect printed.ends_with("""
    SETTLEMENT STILL TO COME, on Fri 2028-03-31
    Settled so far                             392.6 mm
    To come if the 3.500 m of fill stays on    193.3 mm
    To come under the final load of 70.00 kPa  258.4 mm
    This much fill would never reach the target, however long it stayed on.

    """)
}

test "on a deadline that's a day off, no working day is left" {
  site = with_record(example_site(), "2028-03-31", ["2027-02-01"], [])
  printed = report_for(site)
  expect printed.contains("""
    Forecast on Fri 2028-03-31.
    No removal date.
    The settlement target of 650.0 mm isn't reached by the deadline, Fri 2028-03-31.

    CALENDAR
    Date            Day  Work                   Height m  Sand used m³  Strength kPa  Safety factor
    Mon 2027-02-01    0  Lift 1: added 1.500 m     1.500         9,000         11.00           2.09
    Lifts 2 to 5 are left out: no working day is left for lift 2 by the deadline.
    The safety factor must be at least 1.50. The plan uses 9,000 of 30,000 m³ of sand.

    SETTLEMENT CURVES
    """)
  expect printed.ends_with("""
    SETTLEMENT STILL TO COME, on Fri 2028-03-31
    Settled so far                             250.6 mm
    To come if the 1.500 m of fill stays on      0.5 mm
    To come under the final load of 70.00 kPa  400.3 mm
    This much fill would never reach the target, however long it stayed on.

    """)
}
