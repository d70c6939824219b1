import ./calendar { Calendar }
import ./fill { Fill }
import ./plan { make }
import ./record { Record }
import ./samples { OneToTwenty, as_of, on, small_site }
import ./soil { Soil }

pub fn report_for(site: Site) -> Text { text(site, make(site)) }

// Terzaghi's series gives 14.708 kPa on day 27. The steps lag it slightly, and are rounded down.
test "the calendar has each lift and the removal" {
  report = report_for(small_site())
  expect report.starts_with("The extra fill can come off on Mon 2027-04-19.\n")
  expect report.contains("""
    Date            Day  Work                 Height m  Sand used m³  Strength kPa  Safety factor
    Thu 2027-02-18    0  Lift 1: add 1.000 m     1.000           100         10.00           2.57
    Sat 2027-02-20    2  Lift 2: add 1.000 m     2.000           200         10.00           1.28
    Wed 2027-03-17   27  Lift 3: add 1.000 m     3.000           300         14.69           1.25
    Mon 2027-04-19   60  Remove extra fill
    """)
}

test "a missed target gives no removal date anywhere" {
  var site = small_site()
  site.calendar.deadline = on("2027-04-18")
  report = report_for(site)
  expect report.starts_with("""
    No removal date.
    The settlement target of 200.0 mm isn't reached by the deadline, Sun 2027-04-18.
    """)
  for words in ["Remove", "come off", "2027-04-19", "never reach"] {
    expect not report.contains(words)
  }
}

test "a removal after the deadline is pointed out" {
  var site = small_site()
  site.target_settlement_mm = 196
  expect not report_for(site).contains("comes after it")

  site.calendar.deadline = on("2027-04-16")
  expect report_for(site).starts_with("""
    The extra fill can come off on Sat 2027-04-17.
    The settlement target of 196.0 mm is reached on Fri 2027-04-16.
    That meets the deadline, but the next working day comes after it.
    """)
}

test "with a record, the verdict begins with today" {
  var site = small_site()
  site.record = Record { today: on("2027-02-20"), lift_dates: [] }
  expect report_for(site).starts_with("Forecast on Sat 2027-02-20.\nThe extra fill can come off")

  site.record = Record { today: site.calendar.deadline, lift_dates: [] }
  expect report_for(site).starts_with("Forecast on Wed 2027-06-30.\nNo removal date.\n")
}

test "a recorded lift's row says that it was added" {
  expect report_for(as_of(small_site(), 2, [0])).contains("""
    Thu 2027-02-18    0  Lift 1: added 1.000 m     1.000           100         10.00           2.57
    Sat 2027-02-20    2  Lift 2: add 1.000 m       2.000           200         10.00           1.28
    """)
}

test "if the target was reached before today, the verdict still says when" {
  report = report_for(as_of(small_site(), 64, [0, 2, 27]))
  expect report.starts_with("""
    Forecast on Fri 2027-04-23.
    The extra fill can come off on Sat 2027-04-24.
    The settlement target of 200.0 mm is reached on Mon 2027-04-19.
    """)
  expect report.contains("STILL TO COME, on Fri 2027-04-23\n")
}

// Each of these clays is within a hair of its final settlement in a few weeks, and never gets
// there.
test "a target of all the fill's settlement, or a hair more, is never reached" {
  var site = small_site()
  (thickness_m, mv, target_mm): (Metres, F64, Millimetres) =
    each((2, 1.2, 144), (4, 1.0, 240), (4, 0.9999, 240))
  site.soil.layers[0].thickness_m = thickness_m
  site.soil.layers[0].mv_m2_per_mn = mv
  site.soil.layers[0].cv_m2_per_year = 200.0
  site.target_settlement_mm = target_mm
  report = report_for(site)
  expect report.starts_with("No removal date.\n")
  expect report.contains("This much fill would never reach the target")
}

type TenthsOver = Int where -1 <= it <= 1

// The deadline leaves time to settle as far as floats can tell. In the end the ground settles by
// mv × thickness × load, which is worked out here in whole micrometres.
test "given long enough, there's a removal date or a warning, whichever is true" (
  mv_tenths: OneToTwenty,
  quarter_metres: OneToTwenty,
  lift_tenths: OneToTwenty,
  tenths_over: TenthsOver,
) {
  final_micrometres = 50 * mv_tenths * quarter_metres * lift_tenths
  var site = small_site()
  site.soil.layers[0].mv_m2_per_mn = F64(mv_tenths) / 10.0
  site.soil.layers[0].thickness_m = Metres.units(quarter_metres * 250)
  site.soil.layers[0].cv_m2_per_year = 1000.0
  site.fill.lifts_m = [Metres.units(lift_tenths * 100)]
  site.target_settlement_mm = Millimetres.units(max(final_micrometres / 100 + tenths_over, 1))

  report = report_for(site)
  is_within_reach = site.target_settlement_mm.units * 100 < final_micrometres
  expect report.contains("can come off") == is_within_reach
  expect report.contains("never reach") == not is_within_reach
}

test "a lift that goes on on the deadline counts toward what's still to come" {
  var site = small_site()
  site.calendar.deadline = site.calendar.start
  report = report_for(site)
  expect report.contains("no working day is left for lift 2 by the deadline")
  expect report.contains("To come if the 1.000 m of fill stays on     80.0 mm\n")
  expect report.contains("To come under the final load of 50.00 kPa  200.0 mm\n")
}

test "a site's name can't send commands to the terminal" {
  expect report_for(Site { ..small_site(), name: "ঢাকা\u{1b}[2J" }).starts_with("ঢাকা\u{fffd}[2J\n")
}

test "any soil and any fill get a report" (soil: Soil, fill: Fill, is_target_small: Bool) {
  // A site like this is refused as it's read.
  if not soil.keeps_thickness_under(F64(fill.load_kpa(fill.full_height_m()))) { return }

  site = Site {
    soil,
    fill,
    calendar: Calendar { start: on("2027-02-18"), deadline: on("2027-02-22") },
    target_settlement_mm: if is_target_small { 0.1 } else { 1_000_000 },
    final_load_kpa: 0,
  }

  expect report_for(site).contains("SETTLEMENT STILL TO COME")
  expect report_for(Site { ..site, finished_level_m: 1000 }).contains("SETTLEMENT STILL TO COME")
}
