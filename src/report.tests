import ./calendar { Calendar }
import ./fill { Fill }
import ./plan { make }
import ./printout {
  expect_report_of, expected_lead, final_load_of, load_per_hundredth, safe_load, weight_of,
}
import ./record { Record }
import ./samples { Nudge, OneToTwenty, SampleRecord, SampleSite, as_of, on, small_site }
import ./soil { Soil }

pub fn report_for(site: Site) -> Text { text(site, make(site)) }

// Terzaghi's series gives 14.708 kPa on day 27. The steps lag it slightly, and are rounded down.
test "the calendar has each lift and the removal" {
  report = report_for(small_site())
  expect report.starts_with("The extra fill can come off on Mon 2027-04-19.\n")
  expect report.contains("""
    Date            Day  Work                 Height m  Sand used m³  Strength kPa  Safety factor
    Thu 2027-02-18    0  Lift 1: add 1.000 m     1.000           100         10.00           2.57
    Sat 2027-02-20    2  Lift 2: add 1.000 m     2.000           200         10.00           1.28
    Wed 2027-03-17   27  Lift 3: add 1.000 m     3.000           300         14.69           1.25
    Mon 2027-04-19   60  Remove extra fill
    """)
}

test "a missed target gives no removal date anywhere" {
  var site = small_site()
  site.calendar.deadline = on("2027-04-18")
  report = report_for(site)
  expect report.starts_with("""
    No removal date.
    The settlement target of 200.0 mm isn't reached by the deadline, Sun 2027-04-18.
    """)
  for words in ["Remove", "come off", "2027-04-19", "never reach"] {
    expect not report.contains(words)
  }
}

test "a removal after the deadline is pointed out" {
  var site = small_site()
  site.target_settlement_mm = 196
  expect not report_for(site).contains("comes after it")

  site.calendar.deadline = on("2027-04-16")
  expect report_for(site).starts_with("""
    The extra fill can come off on Sat 2027-04-17.
    The settlement target of 196.0 mm is reached on Fri 2027-04-16.
    That meets the deadline, but the next working day comes after it.
    """)
}

test "with a record, the verdict begins with today" {
  var site = small_site()
  site.record = Record { today: on("2027-02-20"), lift_dates: [] }
  expect report_for(site).starts_with("Forecast on Sat 2027-02-20.\nThe extra fill can come off")

  site.record = Record { today: site.calendar.deadline, lift_dates: [] }
  expect report_for(site).starts_with("Forecast on Wed 2027-06-30.\nNo removal date.\n")
}

test "a recorded lift's row says that it was added" {
  expect report_for(as_of(small_site(), 2, [0])).contains("""
    Thu 2027-02-18    0  Lift 1: added 1.000 m     1.000           100         10.00           2.57
    Sat 2027-02-20    2  Lift 2: add 1.000 m       2.000           200         10.00           1.28
    """)
}

test "if the target was reached before today, the verdict still says when" {
  report = report_for(as_of(small_site(), 64, [0, 2, 27]))
  expect report.starts_with("""
    Forecast on Fri 2027-04-23.
    The extra fill can come off on Sat 2027-04-24.
    The settlement target of 200.0 mm is reached on Mon 2027-04-19.
    """)
  expect report.contains("STILL TO COME, on Fri 2027-04-23\n")
}

// The clay has gained nothing yet, so the three lifts have factors of 2.57, 1.28 and 0.85.
test "each recorded lift that missed the safety factor draws a warning, with no removal date too" {
  var site = as_of(small_site(), 3, [0, 1, 2])
  site.calendar.deadline = on("2027-02-21")
  site.fill.safety_factor = 1.29
  expect report_for(site).contains("""
    isn't reached by the deadline, Sun 2027-02-21.
    Warning: lift 2 went on with a safety factor of 1.28, below 1.29.
    Warning: lift 3 went on with a safety factor of 0.85, below 1.29.

    CALENDAR
    """)

  site.fill.safety_factor = 1.28
  expect report_for(site).count("Warning") == 1
}

test "the warnings of recorded lifts follow those of the final load" {
  site = Site { ..as_of(small_site(), 3, [0, 1, 2]), final_load_kpa: 61 }
  expect report_for(site).contains("""
    Warning: the final load of 61.00 kPa is heavier than the fill's 60.00 kPa.
    Warning: lift 3 went on with a safety factor of 0.85, below 1.25.
    """)
}

test "the plate draws a warning if it's more than 10% above the printed forecast" {
  var site = small_site()
  site.soil.layers[0].mv_m2_per_mn = 1.08
  expect make(site).forecasts[2].settlement_mm == 16
  expect not report_for(as_of(site, 2, [0], [(2, 17.6)])).contains("Warning")
  expect report_for(as_of(site, 2, [0], [(2, 17.7)]))
    .contains("Warning: the plate shows 17.7 mm against a forecast of 16.0 mm.\n\nCALENDAR")

  // Only the latest reading counts.
  expect not report_for(as_of(site, 2, [0], [(1, 500), (2, 16)])).contains("Warning")
}

// The settlement goes by the root of the pace, so there's a wide step from 1% to 2%.
test "below full pace, the plate draws no warning" {
  report = report_for(as_of(small_site(), 20, [0], [(20, 6)]))
  expect report.contains("""
    Wed 2027-03-10   20       6.0          4.7
    The forecast uses 1% of the cv and ch that were entered.
    """)
  expect not report.contains("Warning")
}

test "any settlement before the first lift draws the plate's warning" {
  expect report_for(as_of(small_site(), 2, [], [(2, 0.1)]))
    .contains("Warning: the plate shows 0.1 mm against a forecast of 0.0 mm.\n")
  expect not report_for(as_of(small_site(), 2, [], [(2, 0)])).contains("Warning")
}

type Slip = five_mm_low(Nudge) | a_tenth_low(Nudge) | nothing_settled | doubled | not_read

fn Slip.reading_for(self, forecast_mm: Millimetres) -> Millimetres? {
  tenths = match self {
    :five_mm_low(nudge) => forecast_mm.units - 50 + nudge
    :a_tenth_low(nudge) => forecast_mm.units - forecast_mm.units / 10 + nudge
    :nothing_settled => 0
    :doubled => forecast_mm.units * 2
    :not_read => return none
  }

  Millimetres.units(max(tenths, 0))
}

type PlateMillimetres = Int where 80 <= it <= 200

// The latest reading can slow the pace or be well ahead. The others' forecasts lie on each side of
// 50 mm, where 5 mm is a tenth.
test "the most recent reading that's far behind is warned of, and changes no plan" (
  latest_mm: PlateMillimetres,
  slips: [Slip; 4],
) {
  latest = (40, Millimetres(latest_mm))
  plan = make(as_of(small_site(), 40, [0, 2, 27], [latest]))
  var plate = List<(Int, Millimetres)>()
  for at, day in [1, 5, 20, 39] {
    if slips[at].reading_for(plan.forecasts[day].settlement_mm) is some(settled_mm) {
      plate.push((day, settled_mm))
    }
  }

  site = as_of(small_site(), 40, [0, 2, 27], plate + [latest])
  expect make(site) == plan
  expect_report_of(site, plan, text(site, plan))
}

// A drawn final load is seldom near either limit, so this moves it to each one and to either side.
test "a final load is warned of exactly when it's over the fill's weight or the clay's limit" (
  sample: SampleSite,
  nudge: Nudge,
) {
  var site = sample.site()
  site.target_settlement_mm = site.target_settlement_mm.div(10, :up)  // so that most reach it
  plan = make(site)
  weight = weight_of(site, height_after(plan.stages))
  for load in [weight, safe_load(site, plan.last_morning().strength_kpa)] {
    site.final_load_kpa = Kpa.units(max(load / load_per_hundredth + nudge, 0))
    expect_report_of(site, make(site), report_for(site))
  }
}

// A drawn level is seldom near a limit, so this moves it to each one and to either side.
fn expect_levels_are_reported(take site: Site, nudge: Nudge) {
  plan = make(site)
  morning = plan.removal?.morning else plan.last_morning()
  sunk = morning.settlement_mm + morning.still_to_come_mm + expected_lead(site, plan)
  sunk_mm = sunk.units.ceil_div(10)
  sand_mm = site.fill.sand_m3.units / site.fill.area_m2.units
  carried_mm = safe_load(site, morning.strength_kpa) / weight_of(site, 0.001)
  final_load_mm = final_load_of(site) / weight_of(site, 0.001)
  for height_mm in [0, height_after(plan.stages).units, sand_mm, carried_mm, final_load_mm] {
    site.finished_level_m = Metres.units(max(height_mm + nudge - sunk_mm, 0))
    expect_report_of(site, plan, text(site, plan))
  }
}

test "any level gets the fill that it needs, within the sand and the clay's limit" (
  sample: SampleSite,
  nudge: Nudge,
) {
  var site = sample.site()
  site.target_settlement_mm = site.target_settlement_mm.div(10, :up)  // so that most reach it
  expect_levels_are_reported(site, nudge)
}

test "so does any level with a record" (sample: SampleRecord, nudge: Nudge) {
  expect_levels_are_reported(sample.site(), nudge)
}

type DaysAgo = Int where 0 <= it <= 20
type PlateTenths = Int where 1300 <= it <= 3000

// A drawn record's plate is seldom far from its forecast. These go from half pace to well ahead,
// and today is a Friday.
test "and so does any level with any latest reading" (
  days_ago: DaysAgo,
  tenths: PlateTenths,
  nudge: Nudge,
) {
  site = as_of(small_site(), 64, [0, 2, 27], [(5, 40), (64 - days_ago, Millimetres.units(tenths))])
  expect_levels_are_reported(site, nudge)
}

// Each of these clays is within a hair of its final settlement in a few weeks, and never gets
// there.
test "a target of all the fill's settlement, or a hair more, is never reached" {
  var site = small_site()
  (thickness_m, mv, target_mm): (Metres, F64, Millimetres) =
    each((2, 1.2, 144), (4, 1.0, 240), (4, 0.9999, 240))
  site.soil.layers[0].thickness_m = thickness_m
  site.soil.layers[0].mv_m2_per_mn = mv
  site.soil.layers[0].cv_m2_per_year = 200.0
  site.target_settlement_mm = target_mm
  report = report_for(site)
  expect report.starts_with("No removal date.\n")
  expect report.contains("This much fill would never reach the target")
}

type TenthsOver = Int where -1 <= it <= 1

// The deadline leaves time to settle as far as floats can tell. In the end the ground settles by
// mv × thickness × load, which is worked out here in whole micrometres.
test "given long enough, there's a removal date or a warning, whichever is true" (
  mv_tenths: OneToTwenty,
  quarter_metres: OneToTwenty,
  lift_tenths: OneToTwenty,
  tenths_over: TenthsOver,
) {
  final_micrometres = 50 * mv_tenths * quarter_metres * lift_tenths
  var site = small_site()
  site.soil.layers[0].mv_m2_per_mn = F64(mv_tenths) / 10.0
  site.soil.layers[0].thickness_m = Metres.units(quarter_metres * 250)
  site.soil.layers[0].cv_m2_per_year = 1000.0
  site.fill.lifts_m = [Metres.units(lift_tenths * 100)]
  site.target_settlement_mm = Millimetres.units(max(final_micrometres / 100 + tenths_over, 1))

  report = report_for(site)
  is_within_reach = site.target_settlement_mm.units * 100 < final_micrometres
  expect report.contains("can come off") == is_within_reach
  expect report.contains("never reach") == not is_within_reach
}

test "a lift that goes on on the deadline counts toward what's still to come" {
  var site = small_site()
  site.calendar.deadline = site.calendar.start
  report = report_for(site)
  expect report.contains("no working day is left for lift 2 by the deadline")
  expect report.contains("To come if the 1.000 m of fill stays on     80.0 mm\n")
  expect report.contains("To come under the final load of 50.00 kPa  200.0 mm\n")
}

test "the least and the greatest final load get their warnings, on the strongest ground" {
  var site = small_site()
  site.soil.layers[0].strength_kpa = 1e5
  site.soil.layers[0].mv_m2_per_mn = 0.009
  site.fill.safety_factor = 100
  site.target_settlement_mm = 0.1
  site.final_load_kpa = 0.01
  report = report_for(site)
  expect report.contains("can come off") and not report.contains("Warning")

  site.final_load_kpa = 100_000
  expect report_for(site).contains("""
    Warning: the final load of 100000.00 kPa is heavier than the fill's 20.00 kPa.
    Warning: the final load would have a safety factor of 5.14, below 100.00.
    """)
}

test "a site's name can't send commands to the terminal" {
  expect report_for(Site { ..small_site(), name: "ঢাকা\u{1b}[2J" }).starts_with("ঢাকা\u{fffd}[2J\n")
}

test "any soil and any fill get a report" (soil: Soil, fill: Fill, is_target_small: Bool) {
  // A site like this is refused as it's read.
  if not soil.keeps_thickness_under(F64(fill.load_kpa(fill.full_height_m()))) { return }

  site = Site {
    soil,
    fill,
    calendar: Calendar { start: on("2027-02-18"), deadline: on("2027-02-22") },
    target_settlement_mm: if is_target_small { 0.1 } else { 1_000_000 },
    final_load_kpa: 0,
  }

  expect report_for(site).contains("SETTLEMENT STILL TO COME")
  expect report_for(Site { ..site, finished_level_m: 1000 }).contains("SETTLEMENT STILL TO COME")
}
