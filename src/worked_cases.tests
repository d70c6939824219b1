// Whole sites with known answers, run through the command. Those with a record are in
// replanning.tests.
import server/scenarios
import ./example { example_site }
import ./main { run_on, run_on_json }
import ./samples { on }
import ./site { Site }

with scenarios

test "a site with only the required fields has Fridays off, and lifts a day apart" {
  result = run_on_json("""
    \{"soil": \{"drainage": "top", "layers": [\{"thickness_m": 3, "mv_m2_per_mn": 1,
      "cv_m2_per_year": 8, "strength_kpa": 12, "strength_gain": 0.25}]},
    "fill": \{"lifts_m": [1, 1, 1], "unit_weight_kn_m3": 18, "area_m2": 2000, "sand_m3": 6000,
      "safety_factor": 1.4},
    "calendar": \{"start": "2027-02-04", "deadline": "2028-03-31"},
    "target_settlement_mm": 120, "final_load_kpa": 40}
    """)
  expect result.exit_code == 0
  expect result.stdout.starts_with("""
    The extra fill can come off on Sat 2027-09-25.
    The settlement target of 120.0 mm is reached on Fri 2027-09-24.

    CALENDAR
    Date            Day  Work                 Height m  Sand used m³  Strength kPa  Safety factor
    Thu 2027-02-04    0  Lift 1: add 1.000 m     1.000         2,000         12.00           3.42
    Sat 2027-02-06    2  Lift 2: add 1.000 m     2.000         4,000         12.00           1.71
    Sun 2027-05-16  101  Lift 3: add 1.000 m     3.000         6,000         14.73           1.40
    Sat 2027-09-25  233  Remove extra fill
    The safety factor must be at least 1.40. The plan uses 6,000 of 6,000 m³ of sand.

    SETTLEMENT CURVES
    """)
  expect result.stdout.ends_with("""
    SETTLEMENT STILL TO COME, on Fri 2027-09-24
    Settled so far                             120.1 mm
    To come if the 3.000 m of fill stays on     41.9 mm
    To come under the final load of 40.00 kPa    8.7 mm

    """)
}

test "with square drains, the example's last lift waits a month longer" {
  var site = example_site()
  edit drains = site.soil.drains else panic("the example has drains")
  drains.pattern = :square
  result = run_on(site)
  expect result.stdout.contains("Tue 2027-08-17  197  Lift 5: add 0.500 m")
  expect result.stdout.contains("Wed 2027-09-22  233  Remove extra fill")
}

test "square drains that stop short, with a two-day weekend, take two months longer" {
  var site = example_site()
  edit drains = site.soil.drains else panic("the example has drains")
  drains.pattern = :square
  drains.depth_m = 9
  site.calendar.weekend = [:friday, :saturday]
  result = run_on(site)
  expect result.exit_code == 0
  expect result.stdout.starts_with("""
    Garment factory, Narayanganj (made-up figures)

    The extra fill can come off on Thu 2027-10-21.
    The settlement target of 650.0 mm is reached on Thu 2027-10-21.

    CALENDAR
    Date            Day  Work                 Height m  Sand used m³  Strength kPa  Safety factor
    Mon 2027-02-01    0  Lift 1: add 1.500 m     1.500         9,000         11.00           2.09
    Sun 2027-03-07   34  Lift 2: add 1.000 m     2.500        15,000         13.21           1.50
    Wed 2027-05-19  107  Lift 3: add 1.000 m     3.500        21,000         18.40           1.50
    Tue 2027-07-13  162  Lift 4: add 0.750 m     4.250        25,500         22.36           1.50
    Tue 2027-08-17  197  Lift 5: add 0.500 m     4.750        28,500         24.97           1.50
    Thu 2027-10-21  262  Remove extra fill
    The safety factor must be at least 1.50. The plan uses 28,500 of 30,000 m³ of sand.

    SETTLEMENT CURVES
    """)
  expect result.stdout.ends_with("""
    SETTLEMENT STILL TO COME, on Thu 2027-10-21
    Settled so far                             650.2 mm
    To come if the 4.750 m of fill stays on    145.0 mm
    To come under the final load of 70.00 kPa   24.9 mm

    """)
}

test "the example's fill comes off on the Saturday after a Friday deadline" {
  var site = example_site()
  site.calendar.deadline = on("2027-08-20")
  site.target_settlement_mm = 656
  result = run_on(site)
  expect result.exit_code == 0
  expect result.stdout.starts_with("""
    Garment factory, Narayanganj (made-up figures)

    The extra fill can come off on Sat 2027-08-21.
    The settlement target of 656.0 mm is reached on Fri 2027-08-20.
    That meets the deadline, but the next working day comes after it.

    CALENDAR
    Date            Day  Work                 Height m  Sand used m³  Strength kPa  Safety factor
    Mon 2027-02-01    0  Lift 1: add 1.500 m     1.500         9,000         11.00           2.09
    Mon 2027-03-01   28  Lift 2: add 1.000 m     2.500        15,000         13.16           1.50
    Sun 2027-05-02   90  Lift 3: add 1.000 m     3.500        21,000         18.39           1.50
    Thu 2027-06-17  136  Lift 4: add 0.750 m     4.250        25,500         22.33           1.50
    Sat 2027-07-17  166  Lift 5: add 0.500 m     4.750        28,500         24.98           1.50
    Sat 2027-08-21  201  Remove extra fill
    The safety factor must be at least 1.50. The plan uses 28,500 of 30,000 m³ of sand.

    SETTLEMENT CURVES
    """)
  expect result.stdout.ends_with("""
    SETTLEMENT STILL TO COME, on Fri 2027-08-20
    Settled so far                             657.1 mm
    To come if the 4.750 m of fill stays on    138.1 mm
    To come under the final load of 70.00 kPa   14.7 mm

    """)
}

test "a target of 400 mm is reached without the example's last two lifts" {
  site = Site { ..example_site(), target_settlement_mm: 400, final_load_kpa: 45 }
  result = run_on(site)
  expect result.exit_code == 0
  expect result.stdout.starts_with("""
    Garment factory, Narayanganj (made-up figures)

    The extra fill can come off on Thu 2027-05-27.
    The settlement target of 400.0 mm is reached on Thu 2027-05-27.

    CALENDAR
    Date            Day  Work                 Height m  Sand used m³  Strength kPa  Safety factor
    Mon 2027-02-01    0  Lift 1: add 1.500 m     1.500         9,000         11.00           2.09
    Mon 2027-03-01   28  Lift 2: add 1.000 m     2.500        15,000         13.16           1.50
    Sun 2027-05-02   90  Lift 3: add 1.000 m     3.500        21,000         18.39           1.50
    Thu 2027-05-27  115  Remove extra fill
    Lifts 4 to 5 are left out: the target is reached first.
    The safety factor must be at least 1.50. The plan uses 21,000 of 30,000 m³ of sand.

    SETTLEMENT CURVES
    """)
  expect result.stdout.ends_with("""
    SETTLEMENT STILL TO COME, on Thu 2027-05-27
    Settled so far                             400.9 mm
    To come if the 3.500 m of fill stays on    185.0 mm
    To come under the final load of 45.00 kPa   32.8 mm

    """)
}

test "a level of 5 m under 95 kPa has three warnings, and two reasons against its top-up" {
  site = Site { ..example_site(), finished_level_m: 5, final_load_kpa: 95 }
  result = run_on(site)
  expect result.exit_code == 0
  expect result.stdout.starts_with("""
    Garment factory, Narayanganj (made-up figures)

    The fill can't be levelled to 5.000 m on Tue 2027-08-17.
    The settlement target of 650.0 mm is reached on Tue 2027-08-17.
    Warning: the final load of 95.00 kPa is heavier than the fill's 85.50 kPa.
    Warning: the final load would have a safety factor of 1.49, below 1.50.
    Warning: the final load of 95.00 kPa is lighter than the 105.92 kPa of fill that the level needs.

    CALENDAR
    Date            Day  Work                 Height m  Sand used m³  Strength kPa  Safety factor
    Mon 2027-02-01    0  Lift 1: add 1.500 m     1.500         9,000         11.00           2.09
    Mon 2027-03-01   28  Lift 2: add 1.000 m     2.500        15,000         13.16           1.50
    Sun 2027-05-02   90  Lift 3: add 1.000 m     3.500        21,000         18.39           1.50
    Thu 2027-06-17  136  Lift 4: add 0.750 m     4.250        25,500         22.33           1.50
    Sat 2027-07-17  166  Lift 5: add 0.500 m     4.750        28,500         24.98           1.50
    Tue 2027-08-17  197  Leave as it is          4.750
    The top-up of 1.134 m can't go on: it needs 5,304 m³ more sand than there is.
    The top-up of 1.134 m can't go on: it would have a safety factor of 1.33.
    The safety factor must be at least 1.50. The plan uses 28,500 of 30,000 m³ of sand.

    SETTLEMENT CURVES
    """)
  expect result.stdout.ends_with("""
    SETTLEMENT STILL TO COME, on Tue 2027-08-17
    Settled so far                             650.4 mm
    To come if the 4.750 m of fill stays on    144.8 mm
    To come under the final load of 95.00 kPa  233.1 mm

    """)
}

test "a level of 0 under no final load keeps the fill that has sunk, and warns of it" {
  site = Site { ..example_site(), finished_level_m: 0, final_load_kpa: 0 }
  result = run_on(site)
  expect result.exit_code == 0
  expect result.stdout.starts_with("""
    Garment factory, Narayanganj (made-up figures)

    The fill can be levelled to 0.000 m on Tue 2027-08-17.
    The settlement target of 650.0 mm is reached on Tue 2027-08-17.
    Warning: the final load of 0.00 kPa is lighter than the 11.72 kPa of fill that the level needs.

    CALENDAR
    Date            Day  Work                        Height m  Sand used m³  Strength kPa  Safety factor
    Mon 2027-02-01    0  Lift 1: add 1.500 m            1.500         9,000         11.00           2.09
    Mon 2027-03-01   28  Lift 2: add 1.000 m            2.500        15,000         13.16           1.50
    Sun 2027-05-02   90  Lift 3: add 1.000 m            3.500        21,000         18.39           1.50
    Thu 2027-06-17  136  Lift 4: add 0.750 m            4.250        25,500         22.33           1.50
    Sat 2027-07-17  166  Lift 5: add 0.500 m            4.750        28,500         24.98           1.50
    Tue 2027-08-17  197  Remove 4.099 m (24,594 m³)     0.651
    The safety factor must be at least 1.50. The plan uses 28,500 of 30,000 m³ of sand.

    SETTLEMENT CURVES
    """)
  expect result.stdout.ends_with("""
    SETTLEMENT STILL TO COME, on Tue 2027-08-17
    Settled so far                            650.4 mm
    To come if the 4.750 m of fill stays on   144.8 mm
    To come under the final load of 0.00 kPa    0.0 mm

    """)
}

test "a first lift that the clay could never carry leaves the calendar with no table" {
  var site = example_site()
  site.fill.lifts_m = [2.5, 1, 1]
  result = run_on(site)
  expect result.exit_code == 1
  expect result.stdout.starts_with("""
    Garment factory, Narayanganj (made-up figures)

    No removal date.
    The settlement target of 650.0 mm isn't reached by the deadline, Fri 2028-03-31.

    CALENDAR
    Lifts 1 to 3 are left out: even on the deadline, lift 1 would have a safety factor of 1.25.
    The clay could never carry lift 1: its safety factor would be 1.25 at best.
    The safety factor must be at least 1.50. The plan uses 0 of 30,000 m³ of sand.

    SETTLEMENT CURVES
    """)
  expect result.stdout.ends_with("""
    SETTLEMENT STILL TO COME, on Fri 2028-03-31
    Settled so far                               0.0 mm
    To come if the 0.000 m of fill stays on      0.0 mm
    To come under the final load of 70.00 kPa  651.0 mm
    This much fill would never reach the target, however long it stayed on.

    """)
}
