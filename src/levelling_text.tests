import server/scenarios
import ./example { example_site, planned_dates, with_level, with_record }
import ./main { run_on }
import ./plan { height_after, make }
import ./printout { expect_report_of, expected_lead, final_load_of, safe_load, weight_of }
import ./report { text }
import ./samples { Nudge, SampleRecord, SampleSite, as_of, on, small_site }
import ./site { Site }
import ./units { Metres, Millimetres }

with scenarios

// Checks the verdict's sentence, and the calendar from its last row. The level has to leave the
// exit code, the curves and what's still to come as they were.
fn expect_levelling(site: Site, verdict: Str, ending: Str) {
  result = run_on(site)
  expect result.exit_code == 0
  expect result.stdout.contains("\n{verdict}\nThe settlement target")
  expect result.stdout.contains("\n{ending}\n\nSETTLEMENT CURVES")

  plain = run_on(Site { ..site, finished_level_m: none })
  expect result.stdout.cut_text("CURVES").1 == plain.stdout.cut_text("CURVES").1
}

test "the builders are told how much fill to remove" {
  verdict = "The fill can be levelled to 2.000 m on Tue 2027-08-17."
  expect_levelling(with_level(example_site(), 2), verdict, """
    Sat 2027-07-17  166  Lift 5: add 0.500 m            4.750        28,500         24.98           1.50
    Tue 2027-08-17  197  Remove 2.080 m (12,480 m³)     2.670
    The safety factor must be at least 1.50. The plan uses 28,500 of 30,000 m³ of sand.
    """)
}

test "a top-up counts toward the sand, and not toward the fill's weight" {
  var site = example_site()
  site.fill.sand_m3 = 32_000
  verdict = "The fill can be levelled to 4.200 m on Tue 2027-08-17."
  expect_levelling(with_level(site, 4.2, final_load_kpa: 93), verdict, """
    Tue 2027-08-17  197  Top up 0.315 m (1,890 m³)     5.065
    The safety factor must be at least 1.50. The plan uses 30,390 of 32,000 m³ of sand.
    """)
  expect run_on(with_level(site, 4.2, final_load_kpa: 93)).stdout
    .contains("Warning: the final load of 93.00 kPa is heavier than the fill's 85.50 kPa.\n")
}

test "fill that's just high enough is left as it is" {
  verdict = "The fill can be levelled to 3.913 m on Tue 2027-08-17."
  expect_levelling(with_level(example_site(), 3.913, final_load_kpa: 90), verdict, """
    Tue 2027-08-17  197  Leave as it is          4.750
    The safety factor must be at least 1.50. The plan uses 28,500 of 30,000 m³ of sand.
    """)
}

test "a level of 0 keeps the fill that has sunk by the removal's morning" {
  var site = example_site()
  site.fill.area_m2 = 5912.5
  site.target_settlement_mm = 657
  verdict = "The fill can be levelled to 0.000 m on Sat 2027-08-21."
  expect_levelling(with_level(site, 0, final_load_kpa: 30), verdict, """
    Sat 2027-08-21  201  Remove 4.090 m (24,182.125 m³)     0.660
    The height allows for 659.2 mm settled and 0.0 mm to come on Sat 2027-08-21.
    The safety factor must be at least 1.50. The plan uses 28,084.375 of 30,000 m³ of sand.
    """)
}

test "what settles over the holidays before the removal stays in the fill" {
  var site = example_site()
  for day in 17..=26 { site.calendar.holidays.add(on("2027-08-{day}")) }
  verdict = "The fill can be levelled to 2.000 m on Sat 2027-08-28."
  expect_levelling(with_level(site, 2, final_load_kpa: 60), verdict, """
    Sat 2027-08-28  208  Remove 2.076 m (12,456 m³)     2.674
    The height allows for 673.4 mm settled and 0.0 mm to come on Sat 2027-08-28.
    The safety factor must be at least 1.50. The plan uses 28,500 of 30,000 m³ of sand.
    """)
  expect run_on(with_level(site, 2, final_load_kpa: 60)).stdout.contains("""
    SETTLEMENT STILL TO COME, on Tue 2027-08-17
    Settled so far                             650.4 mm
    """)
}

test "with a record, the fill to move goes by the lifts that went on" {
  var site = with_record(example_site(), "2027-09-16", planned_dates[..4])
  site.fill.sand_m3 = 26_000
  verdict = "The fill can be levelled to 1.500 m on Thu 2027-09-16."
  expect_levelling(with_level(site, 1.5), verdict, """
    Thu 2027-09-16  227  Remove 2.088 m (12,528 m³)     2.162
    Lift 5 is left out: lift 5 needs 2,500 m³ more sand than there is.
    The safety factor must be at least 1.50. The plan uses 25,500 of 26,000 m³ of sand.
    """)
}

test "fill that has sunk with a plate that's ahead isn't taken off" {
  site = with_record(example_site(), "2027-08-17", planned_dates, [("2027-08-17", 715)])
  result = run_on(with_level(site, 2))
  expect result.exit_code == 0 and not result.stdout.contains("Warning")
  expect result.stdout.contains("""
    Tue 2027-08-17  197  Remove 2.015 m (12,090 m³)     2.735
    The height allows for the plate's lead of 64.6 mm.
    The safety factor must be at least 1.50. The plan uses 28,500 of 30,000 m³ of sand.
    """)
  expect result.stdout.contains("Settled so far                             650.4 mm\n")
}

// The pace is 49%, and the 2.650 m that stays weighs just the final load.
test "the plate's lead counts below full pace too" {
  site = with_record(example_site(), "2027-04-05", planned_dates[..2], [
    ("2027-02-28", 55),
    ("2027-03-28", 133),
    ("2027-04-04", 150.5),
  ])
  result = run_on(with_level(site, 1.998, final_load_kpa: 47.7))
  expect result.exit_code == 0
  expect result.stdout.contains("""
    The settlement target of 650.0 mm is reached on Thu 2028-02-24.
    Warning: lift 2 went on with a safety factor of 1.38, below 1.50.

    CALENDAR
    """)
  expect result.stdout.contains("""
    Thu 2028-02-24  388  Remove 2.100 m (12,600 m³)     2.650
    The height allows for the plate's lead of 1.3 mm.
    The safety factor must be at least 1.50. The plan uses 28,500 of 30,000 m³ of sand.
    """)
}

test "a top-up that's short of sand doesn't go on, and no fill comes off" {
  verdict = "The fill can't be levelled to 4.200 m on Tue 2027-08-17."
  expect_levelling(with_level(example_site(), 4.2, final_load_kpa: 93), verdict, """
    Tue 2027-08-17  197  Leave as it is          4.750
    The top-up of 0.315 m can't go on: it needs 390 m³ more sand than there is.
    The safety factor must be at least 1.50. The plan uses 28,500 of 30,000 m³ of sand.
    """)
}

// The clay's 27.56 kPa gives 5.670 m of fill a safety factor of 1.38.
test "nobody is sent for a top-up's sand without hearing that it's unsafe" {
  var site = example_site()
  site.fill.sand_m3 = 34_019.95
  verdict = "The fill can't be levelled to 5.000 m on Tue 2027-08-17."
  expect_levelling(with_level(site, 5), verdict, """
    Tue 2027-08-17  197  Leave as it is          4.750
    The top-up of 0.920 m can't go on: it needs 0.05 m³ more sand than there is.
    The top-up of 0.920 m can't go on: it would have a safety factor of 1.38.
    The safety factor must be at least 1.50. The plan uses 28,500 of 34,019.95 m³ of sand.
    """)
}

// The 4.778 m that's needed weighs 86.004 kPa.
test "a top-up that's held back still has its warning and its allowances" {
  var site = with_record(
    example_site(),
    "2027-08-20",
    ["2027-02-01", "2027-03-01", "2027-05-02", "2027-06-17", "2027-07-10"],
    [("2027-08-15", 705)],
  )
  site.fill.sand_m3 = 28_600
  result = run_on(with_level(site, 4.05))
  expect result.exit_code == 0
  expect result.stdout.contains("""
    The fill can't be levelled to 4.050 m on Sat 2027-08-21.
    The settlement target of 650.0 mm is reached on Sun 2027-08-15.
    Warning: the final load of 70.00 kPa is lighter than the 86.01 kPa of fill that the level needs.
    Warning: lift 5 went on with a safety factor of 1.46, below 1.50.
    """)
  expect result.stdout.contains("""
    Sat 2027-08-21  201  Leave as it is            4.750
    The height allows for the plate's lead of 53.8 mm.
    The height allows for 664.1 mm settled and 10.1 mm to come on Sat 2027-08-21.
    The top-up of 0.028 m can't go on: it needs 68 m³ more sand than there is.
    The safety factor must be at least 1.50. The plan uses 28,500 of 28,600 m³ of sand.
    """)
}

test "with no removal date, a finished level changes nothing" {
  var site = example_site()
  site.calendar.deadline = on("2027-07-31")
  result = run_on(with_level(site, 2))
  expect result.exit_code == 1 and result == run_on(site)
}

// A drawn level is seldom near a limit, so this moves it to each one and to either side.
fn expect_levels_are_reported(take site: Site, nudge: Nudge) {
  plan = make(site)
  morning = plan.removal?.morning else plan.last_morning()
  sunk = morning.settlement_mm + morning.still_to_come_mm + expected_lead(site, plan)
  sunk_mm = sunk.units.ceil_div(10)
  sand_mm = site.fill.sand_m3.units / site.fill.area_m2.units
  carried_mm = safe_load(site, morning.strength_kpa) / weight_of(site, 0.001)
  final_load_mm = final_load_of(site) / weight_of(site, 0.001)
  for height_mm in [0, height_after(plan.stages).units, sand_mm, carried_mm, final_load_mm] {
    site.finished_level_m = Metres.units(max(height_mm + nudge - sunk_mm, 0))
    expect_report_of(site, plan, text(site, plan))
  }
}

test "any level gets the fill that it needs, within the sand and the clay's limit" (
  sample: SampleSite,
  nudge: Nudge,
) {
  var site = sample.site()
  site.target_settlement_mm = site.target_settlement_mm.div(10, :up)  // so that most reach it
  expect_levels_are_reported(site, nudge)
}

test "with any record, a level gets the fill that it needs" (sample: SampleRecord, nudge: Nudge) {
  expect_levels_are_reported(sample.site(), nudge)
}

type DaysAgo = Int where 0 <= it <= 20
type PlateTenths = Int where 1300 <= it <= 3000

// A drawn record's plate is seldom far from its forecast. These go from half pace to well ahead,
// and today is a Friday.
test "with any latest reading, a level gets the fill that it needs" (
  days_ago: DaysAgo,
  tenths: PlateTenths,
  nudge: Nudge,
) {
  site = as_of(small_site(), 64, [0, 2, 27], [(5, 40), (64 - days_ago, Millimetres.units(tenths))])
  expect_levels_are_reported(site, nudge)
}
