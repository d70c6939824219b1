// Reads a printed report back, as a builder would, and checks it against the site and its plan. It
// uses none of the report's code, nor the fill's or the calendar's arithmetic.
import time { Date }
import ./forecast { Forecast }
import ./plan { Plan, Removal }
import ./samples { on }
import ./site { Site }
import ./units { CubicMetres, Factor, Kpa, Metres, Millimetres }

const day_names: List<Text> = [
  "monday", "tuesday", "wednesday", "thursday", "friday", "saturday", "sunday",
]

fn day_name(date: Date) -> Text {
  day_names[time.days_between(on("2024-01-01"), date) % 7]  // That was a Monday.
}

fn number<D: Decimal>(word: Str) -> D {
  D.read(word.replace(",", "")) else panic("the report has a number here")
}

// The day that words such as "Thu" and "2027-02-18" name.
fn day_named(site: Site, name: Str, date_word: Str) -> Int {
  date = on(date_word.trim_suffix("."))
  expect name.lower_ascii() == day_name(date)[..3]
  time.days_between(site.calendar.start, date)
}

// The day that a sentence ends with.
fn day_at_end(site: Site, line: Str) -> Int {
  [.., name, date] = line.words().list() else panic("the sentence has a date")
  day_named(site, name, date)
}

// The day that a table's row begins with, both as a date and as a number.
fn day_of_row(site: Site, words: [Str]) -> Int {
  day = day_named(site, words[0], words[1])
  expect words[2] == "{day}"
  day
}

fn is_worked(site: Site, date: Date) -> Bool {
  not site.calendar.holidays.has(date)
    and site.calendar.weekend.all(day_off => day_off.name != day_name(date))
}

// Such as "Thu 2027-02-18".
fn with_weekday(date: Date) -> Text {
  "{day_name(date)[..1].upper_ascii()}{day_name(date)[1..3]} {date}"
}

fn expect_working_day(site: Site, date_word: Str) { expect is_worked(site, on(date_word)) }

fn day_of(site: Site, date: Date) -> Int { time.days_between(site.calendar.start, date) }

fn today_of(site: Site) -> Int { day_of(site, site.record?.today else site.calendar.start) }

fn recorded_days(site: Site) -> List<Int> {
  record = site.record else return []
  record.lift_dates.map(date => day_of(site, date))
}

fn only_line(report: Str, words: Str) -> Text {
  lines = report.lines().filter(line => line.contains(words))
  expect lines.size == 1
  lines[0]
}

fn lifts_height(site: Site, lifts: Int) -> Metres { site.fill.lifts_m[..lifts].sum() }

fn last_forecast(plan: Plan) -> Forecast { plan.forecasts[plan.forecasts.size - 1] }

// Loads are in hundred-thousandths of a kPa, and a Kpa counts hundredths.
pub const load_per_hundredth = 1000

pub fn weight_of(site: Site, height_m: Metres) -> Int {
  site.fill.unit_weight_kn_m3.units * height_m.units
}

pub fn final_load_of(site: Site) -> Int { site.final_load_kpa.units * load_per_hundredth }

// The clay fails under 5.14 times its strength.
fn failure_load(strength: Kpa) -> Int { strength.units * load_per_hundredth * 514 / 100 }

fn factor_under(load: Int, strength: Kpa) -> Factor {
  Factor.units(failure_load(strength) * 100 / load)
}

// The most that the clay carries with the site's safety factor.
pub fn safe_load(site: Site, strength: Kpa) -> Int {
  failure_load(strength) * 100 / site.fill.safety_factor.units
}

// Volumes are in hundred-thousandths of a m³.
fn sand_needed(site: Site, height_m: Metres) -> Int { site.fill.area_m2.units * height_m.units }

fn sand_missing(site: Site, height_m: Metres) -> Int {
  sand_needed(site, height_m) - site.fill.sand_m3.units
}

fn volume(units: Int) -> Text {
  CubicMetres.units(units).text().without_trailing_zeros().with_commas()
}

// The removal day's work, as the builders should be told it.
data ExpectedRemoval {
  verdict: Text = "The extra fill can come off",
  row: Text = "Remove extra fill",
  top_up_m: Metres = 0,
  obstacle_lines: Text = "",
}

pub fn expected_lead(site: Site, plan: Plan) -> Millimetres {
  latest = site.record?.plate.last() else return 0
  latest.settled_mm - plan.forecasts[day_of(site, latest.date)].settlement_mm
}

// This works from the removal morning's settlements and the plate, in whole millimetres.
fn expected_height(site: Site, plan: Plan) -> Metres? {
  morning = try plan.removal?.morning
  sunk = morning.settlement_mm + morning.still_to_come_mm + expected_lead(site, plan)
  (try site.finished_level_m) + Metres.units((sunk.units + 9) / 10)
}

fn expected_removal(site: Site, plan: Plan) -> ExpectedRemoval {
  (some(level_m), some(morning), some(needed_m)) = (
    site.finished_level_m,
    plan.removal?.morning,
    expected_height(site, plan),
  ) else return ExpectedRemoval {}
  lifts_m = lifts_height(site, plan.stages.size)
  moved_m = (needed_m - lifts_m).abs()
  amount = "{moved_m} m ({volume(sand_needed(site, moved_m))} m³)"
  verdict = "The fill can be levelled to {level_m} m"
  if needed_m < lifts_m {
    return ExpectedRemoval { verdict, row: "Remove {amount} {needed_m}" }
  }

  if needed_m == lifts_m {
    return ExpectedRemoval { verdict, row: "Leave as it is {needed_m}" }
  }

  var reasons = List<Text>()
  missing = sand_missing(site, needed_m)
  if missing > 0 {
    reasons.push("it needs {volume(missing)} m³ more sand than there is")
  }

  factor = factor_under(weight_of(site, needed_m), morning.strength_kpa)
  if factor < site.fill.safety_factor { reasons.push("it would have a safety factor of {factor}") }
  if reasons.is_empty() {
    return ExpectedRemoval { verdict, row: "Top up {amount} {needed_m}", top_up_m: moved_m }
  }

  ExpectedRemoval {
    verdict: "The fill can't be levelled to {level_m} m",
    row: "Leave as it is {lifts_m}",
    obstacle_lines: reasons.map(why => "The top-up of {moved_m} m can't go on: {why}.\n").join(""),
  }
}

fn expect_verdict(site: Site, plan: Plan, report: Str) {
  target = only_line(report, "The settlement target of {site.target_settlement_mm} mm")
  deadline = time.days_between(site.calendar.start, site.calendar.deadline)
  var verdict = report
  if site.record is not none {
    (first, some(rest)) = report.cut('\n') else panic("the verdict has several lines")
    expect first.starts_with("Forecast on ") and day_at_end(site, first) == today_of(site)
    verdict = rest
  }

  if plan.removal?.day is some(removal) {
    reached = plan.forecasts.find_where(
      forecast => forecast.settlement_mm >= site.target_settlement_mm
    ) else panic("the target is reached")
    expect target.contains("is reached on") and day_at_end(site, target) == reached
    expect max(reached, today_of(site)) == plan.forecasts.size - 1 <= removal
    expected = expected_removal(site, plan)
    expect verdict.starts_with("{expected.verdict} on ")
    expect day_at_end(site, only_line(report, expected.verdict)) == removal
    expect report.count("extra fill") == if site.finished_level_m is none { 2 } else { 0 }
    expect report.contains("comes after it") == (removal > deadline)
    expect not report.contains("No removal date") and not report.contains("never reach")
  } else {
    expect target.contains("isn't reached") and day_at_end(site, target) == deadline
    expect verdict.starts_with("No removal date.\n")
    for words in ["come off", "levelled"] { expect not report.contains(words) }
  }
}

fn expected_heavier_than_fill(site: Site, plan: Plan) -> List<Text> {
  weight = weight_of(site, lifts_height(site, plan.stages.size))
  if plan.removal is none or final_load_of(site) <= weight { return [] }
  shown = Kpa.units(weight / load_per_hundredth)
  ["the final load of {site.final_load_kpa} kPa is heavier than the fill's {shown} kPa"]
}

fn expected_unsafe_final_load(site: Site, plan: Plan) -> List<Text> {
  if plan.removal is none or site.final_load_kpa == 0 { return [] }
  factor = factor_under(final_load_of(site), last_forecast(plan).strength_kpa)
  if factor >= site.fill.safety_factor { return [] }
  ["the final load would have a safety factor of {factor}, below {site.fill.safety_factor}"]
}

fn expected_lighter_than_level(site: Site, plan: Plan) -> List<Text> {
  needed_m = expected_height(site, plan) else return []
  weight = weight_of(site, needed_m)
  if final_load_of(site) >= weight { return [] }
  shown = Kpa.units((weight + load_per_hundredth - 1) / load_per_hundredth)
  load = site.final_load_kpa
  ["the final load of {load} kPa is lighter than the {shown} kPa of fill that the level needs"]
}

fn expected_unsafe_lifts(site: Site, plan: Plan) -> List<Text> {
  least = site.fill.safety_factor
  var warnings = List<Text>()
  for lift, day in recorded_days(site) {
    weight = weight_of(site, lifts_height(site, lift + 1))
    factor = factor_under(weight, plan.forecasts[day].strength_kpa)
    if factor < least {
      warnings.push("lift {lift + 1} went on with a safety factor of {factor}, below {least}")
    }
  }

  warnings
}

fn expected_plate_ahead(site: Site, plan: Plan) -> List<Text> {
  latest = site.record?.plate.last() else return []
  forecast = plan.forecasts[day_of(site, latest.date)].settlement_mm
  if plan.pace < 100 or 10 * (latest.settled_mm - forecast).units <= forecast.units { return [] }
  ["the plate shows {latest.settled_mm} mm against a forecast of {forecast} mm"]
}

fn expected_disagreement(site: Site, plan: Plan) -> List<Text> {
  plate = site.record?.plate else []
  for at, earlier in reverse plate {
    forecast = plan.forecasts[day_of(site, earlier.date)].settlement_mm
    shortfall = forecast - earlier.settled_mm
    if at < plate.size - 1 and shortfall > 5 and shortfall * 10 > forecast {
      shown = "{earlier.settled_mm} mm on {with_weekday(earlier.date)}"
      return ["the readings disagree: {shown} against a forecast of {forecast} mm"]
    }
  }

  []
}

// The warnings end the verdict's paragraph, in this order.
fn expect_warnings(site: Site, plan: Plan, report: Str) {
  warnings = expected_heavier_than_fill(site, plan)
    + expected_unsafe_final_load(site, plan)
    + expected_lighter_than_level(site, plan)
    + expected_unsafe_lifts(site, plan)
    + expected_plate_ahead(site, plan)
    + expected_disagreement(site, plan)
  expect report.count("Warning") == warnings.size
  expect report.contains(warnings.map(what => "Warning: {what}.\n").join("") + "\nCALENDAR\n")
}

fn expect_lift_rows(site: Site, plan: Plan, report: Str) {
  rows = report.lines().filter(line => line.contains(": add"))
  expect rows.size == plan.stages.size >= recorded_days(site).size

  var height_m: Metres = 0
  for lift, row in rows {
    words = row.words().list()
    [_, date, _, "Lift", count, verb, added, "m", height, sand, strength, factor] =
      words else panic("a lift's row has these columns")
    day = day_of_row(site, words)
    expect day == plan.stages[lift].day and count == "{lift + 1}:"
    if recorded_days(site).get(lift) is some(recorded) {
      expect verb == "added" and day == recorded
    } else {
      expect verb == "add" and day >= today_of(site)
      expect_working_day(site, date)
      expect number<Factor>(factor) >= site.fill.safety_factor
    }

    height_m += site.fill.lifts_m[lift]
    expect number<Metres>(added) == site.fill.lifts_m[lift] and number<Metres>(height) == height_m

    sand_m3 = number<CubicMetres>(sand)
    expect sand_m3.units == sand_needed(site, height_m)
    expect sand_m3 <= site.fill.sand_m3

    expect number<Kpa>(strength) == plan.forecasts[day].strength_kpa
    expect number<Factor>(factor) == factor_under(weight_of(site, height_m), number<Kpa>(strength))
  }
}

fn expect_removal_row(site: Site, plan: Plan, report: Str) {
  removal = plan.removal else {
    for words in ["Remove", "Top up", "Leave as it is"] { expect not report.contains(words) }
    return
  }

  (_, some(rows)) = report.cut_text("Safety factor\n") else panic("the calendar has a table")
  words = rows.lines()[plan.stages.size].words().list()
  expect day_of_row(site, words) == removal.day
  expect words[3..].join(" ") == expected_removal(site, plan).row
  expect_working_day(site, words[1])
}

// The gap is blamed if there's a working day on which the clay could have carried the lift, and
// then it has to cover every working day that's left.
fn expect_gap_or_calendar(site: Site, plan: Plan, line: Str) {
  next = plan.stages.size + 1
  weight = weight_of(site, lifts_height(site, next))
  var has_usable_day = false, has_day_after_gap = false
  for day, forecast in plan.forecasts {
    if day < today_of(site) { continue }
    date = site.calendar.start.plus_days(day) else panic("it's by the deadline")
    if plan.stages.last() is some(before) and day > before.day and is_worked(site, date) {
      if weight <= safe_load(site, forecast.strength_kpa) { has_usable_day = true }
      if day - before.day >= site.fill.min_gap_days { has_day_after_gap = true }
    }
  }

  if has_usable_day {
    expect line.ends_with(": min_gap_days leaves no working day for lift {next} by the deadline.")
    expect not has_day_after_gap
  } else {
    expect line.ends_with(": no working day is left for lift {next} by the deadline.")
  }
}

fn expect_left_out(site: Site, plan: Plan, report: Str) {
  (next, last) = (plan.stages.size + 1, site.fill.lifts_m.size)
  if next > last {
    expect not report.contains("left out")
    return
  }

  line = only_line(report, "left out")
  expect line.starts_with(
    if next == last { "Lift {next} is" } else { "Lifts {next} to {last} are" }
  )
  height_m = lifts_height(site, next)
  missing = sand_missing(site, height_m)
  factor = factor_under(weight_of(site, height_m), last_forecast(plan).strength_kpa)
  words = line.trim_suffix(".").words().list()
  if missing > 0 {
    [.., "needs", amount, "m³", "more", "sand", _, _, _] = words else panic("sand is missing")
    expect number<CubicMetres>(amount).units == missing
  } else if plan.removal is not none {
    expect line.ends_with("the target is reached first.")
  } else if factor < site.fill.safety_factor {
    [.., "safety", "factor", "of", printed] = words else panic("the clay is too weak")
    expect number<Factor>(printed) == factor
  } else {
    expect_gap_or_calendar(site, plan, line)
  }
}

// The weakest layer's strength under the whole weight of the first lifts. The samples' strengths
// and gains are whole hundredths, so this is exact until it's rounded down.
pub fn best_strength(site: Site, lifts: Int) -> Kpa {
  weight = weight_of(site, lifts_height(site, lifts))
  strengths = site.soil.layers.map(layer => {
    gained = number<Factor>("{layer.strength_gain}").units * weight / 100_000
    number<Kpa>("{layer.strength_kpa}") + Kpa.units(gained)
  })

  strengths.min() else panic("there's a layer")
}

// What follows the reason for leaving lifts out.
fn expected_advice(site: Site, plan: Plan) -> Text {
  next = plan.stages.size + 1
  if next > site.fill.lifts_m.size { return "" }

  height_m = lifts_height(site, next)
  best = factor_under(weight_of(site, height_m), best_strength(site, next - 1))
  if best < site.fill.safety_factor {
    return "The clay could never carry lift {next}: its safety factor would be {best} at best.\n"
  }

  if sand_missing(site, height_m) <= 0 { return "" }

  var advice = ""
  if next < site.fill.lifts_m.size {
    missing = volume(sand_missing(site, site.fill.lifts_m.sum()))
    advice.add("All the lifts together need {missing} m³ more sand than there is.\n")
  }

  is_reached_by_today = plan.forecasts[..today_of(site) + 1].any(
    forecast => forecast.settlement_mm >= site.target_settlement_mm
  )
  if plan.removal is not none and not is_reached_by_today {
    advice.add("The target is still reached, but more sand may bring the removal forward.\n")
  }

  advice
}

// The advice is all that comes between that reason and the rest of the calendar.
fn expect_advice(site: Site, plan: Plan, report: Str) {
  advice = expected_advice(site, plan)
  if plan.stages.size < site.fill.lifts_m.size {
    rest = "{expected_levelling_lines(site, plan)}The safety factor must"
    expect report.contains("{only_line(report, "left out")}\n{advice}{rest}")
  }

  for words in ["never carry", "All the lifts", "more sand may"] {
    expect report.count(words) == advice.count(words)
  }
}

// What the height allows for, beyond the figures at the report's end.
fn expected_allowances(site: Site, plan: Plan) -> Text {
  if site.finished_level_m is none { return "" }
  Removal { day, morning, .. } = plan.removal else return ""
  var lines = ""
  lead = expected_lead(site, plan)
  if lead > 0 {
    lines.add("The height allows for the plate's lead of {lead} mm.\n")
  }

  if day >= plan.forecasts.size {
    date = site.calendar.start.plus_days(day) else panic("the removal has a date")
    lines.add("The height allows for {morning.settlement_mm} mm settled and ")
    lines.add("{morning.still_to_come_mm} mm to come on {with_weekday(date)}.\n")
  }

  lines
}

fn expected_levelling_lines(site: Site, plan: Plan) -> Text {
  expected_allowances(site, plan) + expected_removal(site, plan).obstacle_lines
}

fn expect_levelling_lines(site: Site, plan: Plan, report: Str) {
  lines = expected_levelling_lines(site, plan)
  expect report.contains("\n{lines}The safety factor must")
  for words in ["height allows", "top-up"] { expect report.count(words) == lines.count(words) }
}

// The calendar's last line, which counts the sand of the lifts and of any top-up.
fn expect_totals(site: Site, plan: Plan, report: Str) {
  totals = only_line(report, "The plan uses")
  [.., required, "The", "plan", "uses", used, "of", there_is, _, _, _] =
    totals.words().list() else panic("the totals have these words")
  expect required == "{site.fill.safety_factor}."
  placed_m = lifts_height(site, plan.stages.size) + expected_removal(site, plan).top_up_m
  expect number<CubicMetres>(used).units == sand_needed(site, placed_m)
  expect number<CubicMetres>(used) <= number<CubicMetres>(there_is) == site.fill.sand_m3
}

fn expect_plate(site: Site, plan: Plan, report: Str) {
  plate = site.record?.plate else []
  expect report.contains("PLATE") == not plate.is_empty()
  latest = plate.last() else return
  (_, some(rest)) = report.cut_text(" of sand.\n\nPLATE READINGS\n") else panic("it has readings")
  lines = rest.cut_text("\n\nSETTLEMENT CURVES").0.lines()
  rows = lines[1..lines.size - 1]
  expect lines.last() == "The forecast uses {plan.pace}% of the cv and ch that were entered."
  expect rows.size == plate.size
  for at, row in rows {
    words = row.words().list()
    day = day_of_row(site, words)
    expect day == day_of(site, plate[at].date)
    expect words[3..].join(" ") == "{plate[at].settled_mm} {plan.forecasts[day].settlement_mm}"
    if at == rows.size - 1 { expect number<Millimetres>(words[4]) <= latest.settled_mm }
  }
}

fn expect_forecast_table(site: Site, plan: Plan, report: Str) {
  (_, some(rest)) = report.cut_text("To come mm\n") else panic("there's a table of forecasts")
  var days = List<Int>()
  for row in rest.cut_text("Water is").0.lines() {
    words = row.words().list()
    days.push(day_of_row(site, words))
    forecast = plan.forecasts[days[days.size - 1]]
    expect words[3..].join(" ")
      == "{forecast.fill_m} {forecast.water_pressure_kpa} {forecast.strength_kpa} "
        + "{forecast.settlement_mm} {forecast.still_to_come_mm}"
  }

  expect days.first() == 0 and days.last() == plan.forecasts.size - 1
}

fn millimetres_in(report: Str, label: Str) -> Millimetres {
  line = only_line(report, label)
  [.., amount, "mm"] = line.words().list() else panic("the line ends with a settlement")
  number<Millimetres>(amount)
}

fn expect_outlook(site: Site, plan: Plan, report: Str) {
  last = last_forecast(plan)
  expect day_at_end(site, only_line(report, "STILL TO COME")) == plan.forecasts.size - 1
  expect millimetres_in(report, "Settled so far") == last.settlement_mm
  expect millimetres_in(report, "under the final load of {site.final_load_kpa} kPa")
    == last.still_to_come_mm

  height_m = lifts_height(site, plan.stages.size)
  load_kpa = F64(height_m) * F64(site.fill.unit_weight_kn_m3)
  final_mm = site.soil.layers.sum(layer => layer.mv_m2_per_mn * F64(layer.thickness_m) * load_kpa)
  to_come = millimetres_in(report, "the {height_m} m of fill stays on")
  expect to_come >= 0 and F64(last.settlement_mm + to_come).is_near(final_mm, 0.0501)
  expect report.contains("never reach")
    == (final_mm <= F64(site.target_settlement_mm) * (1.0 + 1e-9))
}

pub fn expect_report_of(site: Site, plan: Plan, report: Str) {
  expect_verdict(site, plan, report)
  expect_warnings(site, plan, report)
  expect_lift_rows(site, plan, report)
  expect_removal_row(site, plan, report)
  expect_left_out(site, plan, report)
  expect_advice(site, plan, report)
  expect_levelling_lines(site, plan, report)
  expect_totals(site, plan, report)
  expect_plate(site, plan, report)
  expect_forecast_table(site, plan, report)
  expect_outlook(site, plan, report)
}
