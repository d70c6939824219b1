import server/scenarios
import ./example { example_site, planned_dates, with_record }
import ./main { run_on }
import ./plan { make, stage_days }
import ./printout { best_strength, expect_report_of, safe_load, weight_of }
import ./record { Record }
import ./report { report_for, text }
import ./samples { Nudge, OneToTwenty, SampleSite, as_of, on, small_site }
import ./soil { Layer }
import ./units { CubicMetres }

with scenarios

test "a lift that's short of sand is left out, and so is a smaller one after it" {
  var site = small_site()
  site.fill.lifts_m = [1, 1, 1, 0.1]
  site.fill.sand_m3 = 299.99
  plan = make(site)
  expect stage_days(plan) == [0, 2]
  expect plan.removal is none
  expect why_left_out(site, plan) == :short_of_sand(1000)  // 0.01 m³
}

test "a shortage of sand is the reason, even if the target is reached without that lift" {
  var site = small_site()
  site.fill.sand_m3 = 299.99
  site.target_settlement_mm = 150
  plan = make(site)
  expect plan.removal is not none
  expect why_left_out(site, plan) == :short_of_sand(1000)  // 0.01 m³
}

test "nothing goes on if the first lift is too heavy" {
  var site = small_site()
  site.fill.lifts_m = [2.1, 0.1]
  plan = make(site)
  expect plan.stages.is_empty() and plan.removal is none
  expect why_left_out(site, plan) == :too_weak(1.22)
}

test "the clay's best strength is that of the layer that ends weakest, under the earlier lifts" {
  var site = small_site()
  site.fill.lifts_m = [2.1]
  expect never_carried(site, make(site)) == 1.22

  // Under the first lift, the soft clay would reach 20 kPa, and this layer stays at 12.
  site.soil.layers.push(Layer { ..site.soil.layers[0], strength_kpa: 12.0, strength_gain: 0.0 })
  site.fill.lifts_m = [2, 1]
  expect never_carried(site, make(site)) == 1.02
}

// In floats, 9 + 0.18 × 30 is just under 14.4, but the solver gets to 14.4, which carries 2.96 m.
test "a lift that a longer wait gets on, by a hair, isn't said to be beyond the clay" {
  var site = small_site()
  site.soil.layers[0] = Layer {
    thickness_m: 0.5,
    mv_m2_per_mn: 0.2,
    cv_m2_per_year: 300.0,
    strength_kpa: 9.0,
    strength_gain: 0.18,
  }

  site.fill.lifts_m = [1.5, 1.46]
  expect make(site).stages.size == 2

  site.calendar.deadline = site.calendar.start
  expect never_carried(site, make(site)) is none

  site.fill.lifts_m = [1.5, 1.461]
  expect never_carried(site, make(site)) == 1.24
}

test "a lift can run out of working days" {
  var site = small_site()
  site.calendar.deadline = on("2027-02-19")
  expect why_left_out(site, make(site)) == :out_of_days
}

// The clay can first carry lift 2 on day 26, which is Tuesday 2027-03-16.
test "the gap isn't blamed for working days on which the clay was too weak anyway" {
  var site = small_site()
  site.fill.lifts_m = [2, 1]
  site.fill.min_gap_days = Int.max_value()
  site.calendar.weekend = [:tuesday]
  site.calendar.deadline = on("2027-03-17")
  expect why_left_out(site, make(site)) == :gap_too_long

  site.calendar.deadline = on("2027-03-16")
  expect why_left_out(site, make(site)) == :out_of_days
}

test "no more fill goes on once the target is reached" {
  var site = small_site()
  site.target_settlement_mm = 50
  plan = make(site)
  expect stage_days(plan) == [0, 2]
  expect plan.removal is not none
  expect why_left_out(site, plan) == :not_needed
}

test "if today is the deadline and a day off, no day is left for the first lift" {
  var site = small_site()
  site.calendar.deadline = on("2027-02-26")
  site.record = Record { today: site.calendar.deadline, lift_dates: [] }
  plan = make(site)
  expect plan.stages.is_empty() and why_left_out(site, plan) == :out_of_days
}

test "the gap isn't blamed for working days before today" {
  var site = small_site()
  site.fill.min_gap_days = 100
  site.calendar.deadline = on("2027-02-26")  // a Friday
  site = as_of(site, 7, [0])
  expect why_left_out(site, make(site)) == :gap_too_long

  site = as_of(site, 8, [0])
  expect why_left_out(site, make(site)) == :out_of_days
}

test "the builders are told how much sand is missing" {
  var site = small_site()
  site.fill.sand_m3 = 280.5
  report = report_for(site)
  expect report.contains("Lift 3 is left out: lift 3 needs 19.5 m³ more sand than there is.\n")
  expect report.contains("The plan uses 200 of 280.5 m³ of sand.\n")
  expect report.contains("This much fill would never reach the target")
  expect not report.contains("still reached")
}

test "once the target is reached, all the missing sand is still given, with no hope of a date" {
  var site = as_of(small_site(), 30, [0])
  site.fill.sand_m3 = 150
  site.target_settlement_mm = 20
  expect report_for(site).contains("""
    Lifts 2 to 3 are left out: lift 2 needs 50 m³ more sand than there is.
    All the lifts together need 150 m³ more sand than there is.
    The safety factor must
    """)
}

// The last amount of sand that a report says is missing.
fn sand_to_order(report: Str) -> CubicMetres? {
  line = try report.lines().last_where(line => line.contains("more sand than there is"))
  [.., amount, "m³", _, _, _, _, _] = line.words().list() else panic("the line has an amount")
  CubicMetres.read(amount.replace(",", "")) else panic("it's a number")
}

test "one order of the sand that's asked for covers every lift, with none over" (
  sample: SampleSite,
) {
  site = sample.site()
  report = report_for(site)
  if report.contains("could never carry") { return }

  ordered = sand_to_order(report) else return
  expect (site.fill.sand_m3 + ordered).units
    == site.fill.area_m2.units * site.fill.lifts_m.sum().units
}

test "a lift that isn't needed is said to be, and sand isn't blamed" {
  var site = small_site()
  site.target_settlement_mm = 50
  expect report_for(site).contains("Lift 3 is left out: the target is reached first.\nThe safety")
}

test "the builders are told when the clay is too weak" {
  var site = small_site()
  site.soil.layers[0].strength_kpa = 4.0
  expect report_for(site).contains(
    "Lifts 1 to 3 are left out: even on the deadline, lift 1 would have a safety factor of 1.02.\n"
  )
}

// The ground is quick enough to settle as far as floats can tell, and the second lift is within a
// millimetre of the most that the clay could ever carry.
test "a lift that's said to be beyond the clay stays off, with any sand and any wait" (
  sample: SampleSite,
  nudge: Nudge,
) {
  var site = sample.site()
  for edit layer in site.soil.layers { layer.cv_m2_per_year *= 1e5 }
  first_m = site.fill.lifts_m[0]
  most_mm = safe_load(site, best_strength(site, 1)) / weight_of(site, 0.001)
  site.fill.lifts_m = [first_m, Metres.units(max(most_mm + nudge - first_m.units, 1))]
  plan = make(site)
  report = text(site, plan)
  expect_report_of(site, plan, report)
  if not report.contains("could never carry") { return }

  site.fill.sand_m3 = 100_000_000_000
  site.calendar.deadline = on("2028-06-30")
  site.target_settlement_mm = 1_000_000
  expect make(site).stages.size == plan.stages.size
}

// There are two lifts, so that the gap moves only the last, and it often runs past the deadline.
test "the gap is blamed just when the lift would go on without it" (
  sample: SampleSite,
  days: OneToTwenty,
) {
  var site = sample.site()
  site.fill.lifts_m.truncate(2)
  site.fill.sand_m3 = 100_000_000_000
  site.calendar.deadline = site.calendar.date(days) else panic("it's near 2027")
  site.target_settlement_mm = 1_000_000
  plan = make(site)
  report = text(site, plan)
  expect_report_of(site, plan, report)

  site.fill.min_gap_days = 1
  expect report.contains("min_gap_days") == (make(site).stages.size > plan.stages.size)
}

test "1 m³ of missing sand, which delays the removal by a month, is reported" {
  var site = example_site()
  site.fill.sand_m3 = 28_499
  result = run_on(site)
  expect result.exit_code == 0
  expect result.stdout.contains("""
    Thu 2027-09-16  227  Remove extra fill
    Lift 5 is left out: lift 5 needs 1 m³ more sand than there is.
    The target is still reached, but more sand may bring the removal forward.
    """)
}

// The soft clay would have 11 + 0.25 × 27 = 17.75 kPa at best, under 81 kPa of fill.
test "the builders aren't sent for sand for a lift that the clay could never carry" {
  var site = example_site()
  site.fill.lifts_m = [1.5, 3, 0.5]
  site.fill.sand_m3 = 14_000
  site.target_settlement_mm = 200
  site.final_load_kpa = 25
  result = run_on(site)
  expect result.exit_code == 0
  expect result.stdout.contains("""
    Sun 2027-05-09   97  Remove extra fill
    Lifts 2 to 3 are left out: lift 2 needs 13,000 m³ more sand than there is.
    The clay could never carry lift 2: its safety factor would be 1.12 at best.
    The safety factor must be at least 1.50. The plan uses 9,000 of 14,000 m³ of sand.
    """)
}

test "a lift that misses the deadline is said to be beyond the clay, if no wait would get it on" {
  var site = example_site()
  site.fill.lifts_m = [1.5, 3]
  site.final_load_kpa = 200
  result = run_on(site)
  expect result.exit_code == 1 and not result.stdout.contains("Warning")
  expect result.stdout.contains("""
    Lift 2 is left out: even on the deadline, lift 2 would have a safety factor of 1.12.
    The clay could never carry lift 2: its safety factor would be 1.12 at best.
    The safety factor must be at least 1.50. The plan uses 9,000 of 30,000 m³ of sand.
    """)
}

test "the builders are told how much sand all the lifts are short of" {
  var site = example_site()
  site.fill.sand_m3 = 20_000
  site.target_settlement_mm = 350
  site.final_load_kpa = 50
  result = run_on(site)
  expect result.exit_code == 0
  expect result.stdout.contains("""
    The settlement target of 350.0 mm is reached on Sat 2027-06-05.
    Warning: the final load of 50.00 kPa is heavier than the fill's 45.00 kPa.
    """)
  expect result.stdout.contains("""
    Lifts 3 to 5 are left out: lift 3 needs 1,000 m³ more sand than there is.
    All the lifts together need 8,500 m³ more sand than there is.
    The target is still reached, but more sand may bring the removal forward.
    """)
}

test "a long gap is blamed for the lifts that it keeps off, and the calendar isn't" {
  var site = example_site()
  site.fill.min_gap_days = 500
  result = run_on(site)
  expect result.exit_code == 1
  expect result.stdout.contains("""
    Lifts 2 to 5 are left out: min_gap_days leaves no working day for lift 2 by the deadline.
    The safety factor must be at least 1.50. The plan uses 9,000 of 30,000 m³ of sand.
    """)
}

test "the calendar is blamed if the only day left is a Friday" {
  var site = example_site()
  site.fill.lifts_m = [0.5, 0.5]
  site.calendar.start = on("2027-02-04")
  site.calendar.deadline = on("2027-02-05")
  result = run_on(site)
  expect result.exit_code == 1
  expect result.stdout.contains(
    "Lift 2 is left out: no working day is left for lift 2 by the deadline.\n"
  )
}

// The example has four lifts on and sand for no more. It reaches the target on 2027-09-16.
test "more sand may bring the removal forward only until the target's morning" {
  var site = example_site()
  site.fill.sand_m3 = 26_000
  expect run_on(with_record(site, "2027-09-15", planned_dates[..4])).stdout.contains("""
    Thu 2027-09-16  227  Remove extra fill
    Lift 5 is left out: lift 5 needs 2,500 m³ more sand than there is.
    The target is still reached, but more sand may bring the removal forward.
    The safety factor must be at least 1.50. The plan uses 25,500 of 26,000 m³ of sand.
    """)

  for today in ["2027-09-16", "2027-09-17"] {
    expect run_on(with_record(site, today, planned_dates[..4])).stdout.contains("""
      Lift 5 is left out: lift 5 needs 2,500 m³ more sand than there is.
      The safety factor must be at least 1.50. The plan uses 25,500 of 26,000 m³ of sand.
      """)
  }
}
