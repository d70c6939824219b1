import server/scenarios
import ./example { example_site, planned_dates, with_level, with_record }
import ./main { run_on }
import ./plan { make }
import ./printout { expect_report_of, load_per_hundredth, safe_load, weight_of }
import ./report { report_for, text }
import ./samples { Nudge, SampleSite, as_of, on, small_site }

with scenarios

// What follows the dates in the example's verdict, under another final load.
fn after_verdict(final_load_kpa: Kpa) -> Text {
  result = run_on(Site { ..example_site(), final_load_kpa })
  expect result.exit_code == 0
  (_, some(rest)) = result.stdout.cut_text("is reached on Tue 2027-08-17.\n")
    else panic("the final load moves no date")
  rest.cut_text("\nCALENDAR").0
}

// The fill weighs 85.5 kPa, and the clay's 27.56 kPa carries 94.43 with a safety factor of 1.50.
test "a final load that's too heavy for the example draws a warning" {
  expect after_verdict(200)
    == "Warning: the final load of 200.00 kPa is heavier than the fill's 85.50 kPa.\n"
      + "Warning: the final load would have a safety factor of 0.70, below 1.50.\n"
  expect after_verdict(94.44).ends_with("a safety factor of 1.49, below 1.50.\n")
  expect after_verdict(94.43)
    == "Warning: the final load of 94.43 kPa is heavier than the fill's 85.50 kPa.\n"
  expect after_verdict(85.5) == ""
  expect after_verdict(0) == ""
}

// A drawn final load is seldom near either limit, so this moves it to each one and to either side.
test "a final load is warned of exactly when it's over the fill's weight or the clay's limit" (
  sample: SampleSite,
  nudge: Nudge,
) {
  var site = sample.site()
  site.target_settlement_mm = site.target_settlement_mm.div(10, :up)  // so that most reach it
  plan = make(site)
  weight = weight_of(site, height_after(plan.stages))
  for load in [weight, safe_load(site, plan.last_morning().strength_kpa)] {
    site.final_load_kpa = Kpa.units(max(load / load_per_hundredth + nudge, 0))
    expect_report_of(site, make(site), report_for(site))
  }
}

test "the least and the greatest final load get their warnings, on the strongest ground" {
  var site = small_site()
  site.soil.layers[0].strength_kpa = 1e5
  site.soil.layers[0].mv_m2_per_mn = 0.009
  site.fill.safety_factor = 100
  site.target_settlement_mm = 0.1
  site.final_load_kpa = 0.01
  report = report_for(site)
  expect report.contains("can come off") and not report.contains("Warning")

  site.final_load_kpa = 100_000
  expect report_for(site).contains("""
    Warning: the final load of 100000.00 kPa is heavier than the fill's 20.00 kPa.
    Warning: the final load would have a safety factor of 5.14, below 100.00.
    """)
}

test "a final load that's lighter than the fill which stays draws a warning" {
  result = run_on(with_level(example_site(), 4))
  expect result.exit_code == 0
  expect result.stdout.contains("""
    The fill can be levelled to 4.000 m on Tue 2027-08-17.
    The settlement target of 650.0 mm is reached on Tue 2027-08-17.
    Warning: the final load of 70.00 kPa is lighter than the 84.06 kPa of fill that the level needs.

    CALENDAR
    """)
  expect result.stdout.contains("Tue 2027-08-17  197  Remove 0.080 m (480 m³)     4.670\n")

  // 0.651 m of fill weighs 11.718 kPa.
  expect run_on(with_level(example_site(), 0, final_load_kpa: 0)).stdout
    .contains("of 0.00 kPa is lighter than the 11.72 kPa")
  expect run_on(with_level(example_site(), 0, final_load_kpa: 11.71)).stdout
    .contains("is lighter than the 11.72 kPa")
  expect not run_on(with_level(example_site(), 0, final_load_kpa: 11.72)).stdout.contains("Warning")
}

test "a light final load is warned of after its other warnings" {
  expect run_on(with_level(example_site(), 5, final_load_kpa: 95)).stdout.contains("""
    Warning: the final load of 95.00 kPa is heavier than the fill's 85.50 kPa.
    Warning: the final load would have a safety factor of 1.49, below 1.50.
    Warning: the final load of 95.00 kPa is lighter than the 105.92 kPa of fill that the level needs.
    """)
}

// The clay has gained nothing yet, so the three lifts have factors of 2.57, 1.28 and 0.85.
test "each recorded lift that missed the safety factor draws a warning, with no removal date too" {
  var site = as_of(small_site(), 3, [0, 1, 2])
  site.calendar.deadline = on("2027-02-21")
  site.fill.safety_factor = 1.29
  expect report_for(site).contains("""
    isn't reached by the deadline, Sun 2027-02-21.
    Warning: lift 2 went on with a safety factor of 1.28, below 1.29.
    Warning: lift 3 went on with a safety factor of 0.85, below 1.29.

    CALENDAR
    """)

  site.fill.safety_factor = 1.28
  expect report_for(site).count("Warning") == 1
}

test "the warnings of recorded lifts follow those of the final load" {
  site = Site { ..as_of(small_site(), 3, [0, 1, 2]), final_load_kpa: 61 }
  expect report_for(site).contains("""
    Warning: the final load of 61.00 kPa is heavier than the fill's 60.00 kPa.
    Warning: lift 3 went on with a safety factor of 0.85, below 1.25.
    """)
}

test "the plate draws a warning if it's more than 10% above the printed forecast" {
  var site = small_site()
  site.soil.layers[0].mv_m2_per_mn = 1.08
  expect make(site).forecasts[2].settlement_mm == 16
  expect not report_for(as_of(site, 2, [0], [(2, 17.6)])).contains("Warning")
  expect report_for(as_of(site, 2, [0], [(2, 17.7)]))
    .contains("Warning: the plate shows 17.7 mm against a forecast of 16.0 mm.\n\nCALENDAR")

  // Only the latest reading counts.
  expect not report_for(as_of(site, 2, [0], [(1, 500), (2, 16)])).contains("Warning")
}

// The settlement goes by the root of the pace, so there's a wide step from 1% to 2%.
test "below full pace, the plate draws no warning" {
  report = report_for(as_of(small_site(), 20, [0], [(20, 6)]))
  expect report.contains("""
    Wed 2027-03-10   20       6.0          4.7
    The forecast uses 1% of the cv and ch that were entered.
    """)
  expect not report.contains("Warning")
}

test "any settlement before the first lift draws the plate's warning" {
  expect report_for(as_of(small_site(), 2, [], [(2, 0.1)]))
    .contains("Warning: the plate shows 0.1 mm against a forecast of 0.0 mm.\n")
  expect not report_for(as_of(small_site(), 2, [], [(2, 0)])).contains("Warning")
}

test "a plate that's well ahead draws a warning, and moves no date" {
  site = with_record(
    example_site(),
    "2027-02-28",
    ["2027-02-01"],
    [("2027-02-11", 52.0), ("2027-02-28", 120.4)],
  )
  printed = report_for(site)
  expect printed.contains("""
    Forecast on Sun 2027-02-28.
    The extra fill can come off on Tue 2027-08-17.
    The settlement target of 650.0 mm is reached on Tue 2027-08-17.
    Warning: the plate shows 120.4 mm against a forecast of 96.2 mm.

    CALENDAR
    Date            Day  Work                   Height m  Sand used m³  Strength kPa  Safety factor
    Mon 2027-02-01    0  Lift 1: added 1.500 m     1.500         9,000         11.00           2.09
    Mon 2027-03-01   28  Lift 2: add 1.000 m       2.500        15,000         13.16           1.50
    Sun 2027-05-02   90  Lift 3: add 1.000 m       3.500        21,000         18.39           1.50
    Thu 2027-06-17  136  Lift 4: add 0.750 m       4.250        25,500         22.33           1.50
    Sat 2027-07-17  166  Lift 5: add 0.500 m       4.750        28,500         24.98           1.50
    Tue 2027-08-17  197  Remove extra fill
    The safety factor must be at least 1.50. The plan uses 28,500 of 30,000 m³ of sand.

    PLATE READINGS
    Morning of      Day  Plate mm  Forecast mm
    Thu 2027-02-11   10      52.0         44.1
    Sun 2027-02-28   27     120.4         96.2
    The forecast uses 100% of the cv and ch that were entered.

    SETTLEMENT CURVES
    """)
  expect printed.ends_with("""
    SETTLEMENT STILL TO COME, on Tue 2027-08-17
    Settled so far                             650.4 mm
    To come if the 4.750 m of fill stays on    144.8 mm
    To come under the final load of 70.00 kPa   19.5 mm

    """)
}

// The plate really read 150.5 mm on the last date.
test "a mistyped latest reading still sets the pace, and the earlier ones draw a warning" {
  site = with_record(
    example_site(),
    "2027-04-05",
    ["2027-02-01", "2027-03-01"],
    [("2027-02-28", 55), ("2027-03-28", 133), ("2027-04-04", 250.5)],
  )
  printed = report_for(site)
  expect printed.contains("""
    Forecast on Mon 2027-04-05.
    The extra fill can come off on Tue 2027-08-17.
    The settlement target of 650.0 mm is reached on Tue 2027-08-17.
    Warning: the readings disagree: 133.0 mm on Sun 2027-03-28 against a forecast of 217.0 mm.

    CALENDAR
    """)
  expect printed.contains("Sun 2027-05-02   90  Lift 3: add 1.000 m")
  expect printed.contains("""
    Sun 2027-02-28   27      55.0         96.2
    Sun 2027-03-28   55     133.0        217.0
    Sun 2027-04-04   62     250.5        238.6
    The forecast uses 100% of the cv and ch that were entered.
    """)
}

// The first reading is 5.1 mm behind, the second just 5 mm, and the third just 10%.
test "with no removal date, readings that disagree still draw the last warning" {
  var site = example_site()
  site.calendar.deadline = on("2027-06-30")
  plate_mm: List<(Str, Millimetres)> = [
    ("2027-02-06", 19.6),
    ("2027-02-08", 27.8),
    ("2027-03-28", 195.3),
    ("2027-04-04", 270),
  ]
  result = run_on(with_level(with_record(site, "2027-04-05", planned_dates[..2], plate_mm), 4))
  expect result.exit_code == 1 and not result.stdout.contains("height allows")
  expect result.stdout.contains("""
    No removal date.
    The settlement target of 650.0 mm isn't reached by the deadline, Wed 2027-06-30.
    Warning: the plate shows 270.0 mm against a forecast of 238.6 mm.
    Warning: the readings disagree: 19.6 mm on Sat 2027-02-06 against a forecast of 24.7 mm.

    CALENDAR
    """)
}

type Slip = five_mm_low(Nudge) | a_tenth_low(Nudge) | nothing_settled | doubled | not_read

fn Slip.reading_for(self, forecast_mm: Millimetres) -> Millimetres? {
  tenths = match self {
    :five_mm_low(nudge) => forecast_mm.units - 50 + nudge
    :a_tenth_low(nudge) => forecast_mm.units - forecast_mm.units / 10 + nudge
    :nothing_settled => 0
    :doubled => forecast_mm.units * 2
    :not_read => return none
  }

  Millimetres.units(max(tenths, 0))
}

type PlateMillimetres = Int where 80 <= it <= 200

// The latest reading can slow the pace or be well ahead. The others' forecasts lie on each side of
// 50 mm, where 5 mm is a tenth.
test "the most recent reading that's far behind is warned of, and changes no plan" (
  latest_mm: PlateMillimetres,
  slips: [Slip; 4],
) {
  latest = (40, Millimetres(latest_mm))
  plan = make(as_of(small_site(), 40, [0, 2, 27], [latest]))
  var plate = List<(Int, Millimetres)>()
  for at, day in [1, 5, 20, 39] {
    if slips[at].reading_for(plan.forecasts[day].settlement_mm) is some(settled_mm) {
      plate.push((day, settled_mm))
    }
  }

  site = as_of(small_site(), 40, [0, 2, 27], plate + [latest])
  expect make(site) == plan
  expect_report_of(site, plan, text(site, plan))
}
