// The plan, in words and tables for the builders.
part levelling_text

import printf
import time { Date }
import unicode
import ./calendar { weekday }
import ./chart { Curve }
import ./fill { is_safety_factor, lifts_mm }
import ./forecast { Forecast, can_reach_target, final_settlement_mm }
import ./left_out { LeftOut, never_carried, why_left_out }
import ./levelling { Allowance, Levelling, Obstacle, level_fill, sand_used_m3 }
import ./plan { Plan, Removal, height_after, is_plan_for }
import ./record { PlateReading }
import ./site { Site }
import ./units { CubicMetres, Factor, Kpa, Metres, Millimetres, VolumeUnits }
import ./warnings { Warning, warnings_for }

// These fall on the chart's ticks, and halfway between them.
const table_rows = 13

fn date_of(site: Site, day: Int) -> Date {
  claim time.epoch_day(result) == time.epoch_day(site.calendar.start) + day

  site.calendar.date(day) else panic("every day in a plan has a date")
}

// Such as "Thu 2027-02-18".
fn day_text(site: Site, day: Int) -> Text {
  date = date_of(site, day)
  name = weekday(date).name
  "{name[..1].upper_ascii()}{name[1..3]} {date}"
}

// Such as "24,182.125".
fn volume_text(units: VolumeUnits) -> Text {
  "{units / 100_000}.{Int(units % 100_000).zero_pad(5)}".without_trailing_zeros().with_commas()
}

// The words that tell this warning from the others.
spec fn opening_words(site: Site, warning: Warning) -> Text {
  load = site.final_load_kpa
  match warning {
    :heavier_than_fill(_) => "Warning: the final load of {load} kPa is heavier "
    :unsafe_final_load(_) => "Warning: the final load would have "
    :lighter_than_level(_) => "Warning: the final load of {load} kPa is lighter "
    :unsafe_lift(lift, _) => "Warning: lift {lift + 1} went on "
    :plate_ahead(_, _) => "Warning: the plate shows "
    :disagreement(_, _) => "Warning: the readings disagree: "
  }
}

fn warning_text(site: Site, warning: Warning) -> Text {
  claim result.starts_with(opening_words(site, warning))

  least = site.fill.safety_factor
  what = match warning {
    :heavier_than_fill(weight) =>
      "the final load of {site.final_load_kpa} kPa is heavier than the fill's {weight} kPa"
    :unsafe_final_load(factor) =>
      "the final load would have a safety factor of {factor}, below {least}"
    :lighter_than_level(weight) =>
      "the final load of {site.final_load_kpa} kPa is lighter than the "
        + "{weight} kPa of fill that the level needs"
    :unsafe_lift(lift, factor) =>
      "lift {lift + 1} went on with a safety factor of {factor}, below {least}"
    :plate_ahead(plate_mm, forecast_mm) =>
      "the plate shows {plate_mm} mm against a forecast of {forecast_mm} mm"
    :disagreement(plate, forecast_mm) => {
      shown = "{plate.settled_mm} mm on {day_text(site, site.calendar.day_of(plate.date))}"
      "the readings disagree: {shown} against a forecast of {forecast_mm} mm"
    }
  }

  "Warning: {what}.\n"
}

proof fn added_line_shows_its_opening(text: [u8], line: [u8], opening: [u8]) {
  claim if line.starts_with(opening) { (text + line).contains(opening) }
}

fn warning_lines(site: Site, warnings: [Warning]) -> Text {
  claim every warning in warnings { result.contains(opening_words(site, warning)) }

  var text = ""
  for warning in warnings {
    line = warning_text(site, warning)
    proof added_line_shows_its_opening(text, line, opening_words(site, warning))
    text.add(line)
  }

  text
}

fn removal_text(site: Site, plan: Plan, levelling: Levelling?) -> Text {
  proved require is_plan_for(site, plan)

  target = "The settlement target of {site.target_settlement_mm} mm"
  removal = plan.removal else {
    deadline = day_text(site, plan.last_day())
    return "No removal date.\n{target} isn't reached by the deadline, {deadline}.\n"
  }

  clause = levelling.map(levelling_clause) else "The extra fill can come off"
  var text = "{clause} on {day_text(site, removal.day)}.\n"
  text.add("{target} is reached on {day_text(site, removal.target_day)}.\n")
  if removal.day > site.calendar.deadline_day() {
    text.add("That meets the deadline, but the next working day comes after it.\n")
  }

  text
}

fn verdict(site: Site, plan: Plan, levelling: Levelling?) -> Text {
  proved require is_plan_for(site, plan)

  claim every warning in warnings_for(site, plan) { result.contains(opening_words(site, warning)) }

  var text = ""
  if site.record is not none { text.add("Forecast on {day_text(site, site.today())}.\n") }
  text.add(removal_text(site, plan, levelling))
  text.add(warning_lines(site, warnings_for(site, plan)))
  text
}

fn left_out_text(site: Site, lift: Int, reason: LeftOut) -> Text {
  last = site.fill.lifts_m.size
  subject = if lift == last { "Lift {lift} is" } else { "Lifts {lift} to {last} are" }
  why = match reason {
    :not_needed => "the target is reached first"
    :short_of_sand(missing) => "lift {lift} needs {volume_text(missing)} m³ more sand than there is"
    :too_weak(factor) => "even on the deadline, lift {lift} would have a safety factor of {factor}"
    :gap_too_long => "min_gap_days leaves no working day for lift {lift} by the deadline"
    :out_of_days => "no working day is left for lift {lift} by the deadline"
  }

  "{subject} left out: {why}.\n"
}

// What the builders need to know before they act on the reason for leaving lifts out.
fn advice_text(site: Site, plan: Plan, reason: LeftOut) -> Text {
  proved require is_plan_for(site, plan)

  lift = plan.stages.size + 1
  if never_carried(site, plan) is some(factor) {
    return "The clay could never carry lift {lift}: its safety factor would be {factor} at best.\n"
  }

  if reason is not :short_of_sand(_) { return "" }

  var text = ""
  if lift < site.fill.lifts_m.size {
    missing = site.fill.sand_missing_for(site.fill.full_height_m())
    text.add("All the lifts together need {volume_text(missing)} m³ more sand than there is.\n")
  }

  if plan.removal is some(removal) and removal.target_day > site.today() {
    text.add("The target is still reached, but more sand may bring the removal forward.\n")
  }

  text
}

// The figures that the builders are given for one lift.
data LiftRow {
  day: Size,
  added_m: Metres,
  height_m: Metres,
  sand_used_m3: CubicMetres,
  strength_kpa: Kpa,
  safety_factor: Factor,
}

fn lift_rows(site: Site, plan: Plan) -> List<LiftRow> {
  proved require is_plan_for(site, plan)

  // There's a row for each of the plan's lifts, with its day and that morning's strength.
  claim result.size == plan.stages.size
  claim every lift, row in result {
    row.day == plan.stages[lift].day
      and row.added_m == site.fill.lifts_m[lift]
      and row.height_m == plan.stages[lift].height_m
      and row.strength_kpa == plan.forecasts[row.day].strength_kpa
      and row.sand_used_m3.units == site.fill.area_m2.units * row.height_m.units
      and is_safety_factor(site.fill, row.height_m.units, row.strength_kpa, row.safety_factor)
  }

  // Builders who add just what each row says reach its height, with enough sand, and with enough
  // strength for each lift that's still to go on.
  claim every lift, row in result {
    row.height_m.units == lifts_mm(site.fill, lift + 1)
      and row.sand_used_m3 <= site.fill.sand_m3
      and if lift >= site.recorded_lifts() { row.safety_factor >= site.fill.safety_factor }
  }

  var rows = List<LiftRow>()
  for lift, stage in plan.stages {
    strength_kpa = plan.forecasts[stage.day].strength_kpa
    rows.push(LiftRow {
      day: stage.day,
      added_m: site.fill.lifts_m[lift],
      height_m: stage.height_m,
      sand_used_m3: site.fill.sand_for(stage.height_m),
      strength_kpa,
      safety_factor: site.fill.safety_at(stage.height_m, strength_kpa),
    })
  }

  rows
}

fn stage_table(site: Site, plan: Plan, levelling: Levelling?) -> Text {
  proved require is_plan_for(site, plan)

  var rows: List<List<Text>> = [
    ["Date", "Day", "Work", "Height m", "Sand used m³", "Strength kPa", "Safety factor"],
  ]

  for lift, row in lift_rows(site, plan) {
    verb = if lift < site.recorded_lifts() { "added" } else { "add" }
    rows.push([
      day_text(site, row.day),
      "{row.day}",
      "Lift {lift + 1}: {verb} {row.added_m} m",
      "{row.height_m}",
      volume_text(row.sand_used_m3.units),
      "{row.strength_kpa}",
      "{row.safety_factor}",
    ])
  }

  if plan.removal is some(Removal { day, .. }) {
    work: List<Text> = levelling.map(done => levelling_cells(site, done)) else ["Remove extra fill"]
    rows.push([day_text(site, day), "{day}"] + work)
  }

  unicode.format_table(rows, [:left, :right, :left, :right, :right, :right, :right])
}

fn calendar_section(site: Site, plan: Plan, levelling: Levelling?) -> Text {
  proved require is_plan_for(site, plan)

  var text = "CALENDAR\n"
  if not plan.stages.is_empty() { text.add(stage_table(site, plan, levelling)) }
  if why_left_out(site, plan) is some(reason) {
    text.add(left_out_text(site, plan.stages.size + 1, reason))
    text.add(advice_text(site, plan, reason))
  }

  if levelling is some(done) { text.add(levelling_lines(site, done, plan.last_day())) }

  used = volume_text(sand_used_m3(site, plan).units)
  text.add("The safety factor must be at least {site.fill.safety_factor}. ")
  text.add("The plan uses {used} of {volume_text(site.fill.sand_m3.units)} m³ of sand.\n")
  text
}

fn plate_section(site: Site, plan: Plan, plate: [PlateReading]) -> Text {
  var rows: List<List<Text>> = [["Morning of", "Day", "Plate mm", "Forecast mm"]]
  for reading in plate {
    day = site.calendar.day_of(reading.date)
    forecast_mm = plan.forecast_mm(site, reading)
    rows.push([day_text(site, day), "{day}", "{reading.settled_mm}", "{forecast_mm}"])
  }

  var text = "PLATE READINGS\n"
  text.add(unicode.format_table(rows, [:left, :right, :right, :right]))
  text.add("The forecast uses {plan.pace}% of the cv and ch that were entered.\n")
  text
}

fn curve(plan: Plan, mark: u8, value: fn(Forecast) -> Millimetres) -> Curve {
  Curve { mark, millimetres: plan.forecasts.map(forecast => F64(value(forecast))) }
}

fn forecast_table(site: Site, plan: Plan) -> Text {
  var rows: List<List<Text>> = [
    ["Morning of", "Day", "Fill m", "Water kPa", "Strength kPa", "Settled mm", "To come mm"],
  ]

  for day in chart.spread_days(plan.last_day(), table_rows) {
    forecast = plan.forecasts[day]
    rows.push([
      day_text(site, day),
      "{day}",
      "{forecast.fill_m}",
      "{forecast.water_pressure_kpa}",
      "{forecast.strength_kpa}",
      "{forecast.settlement_mm}",
      "{forecast.still_to_come_mm}",
    ])
  }

  unicode.format_table(rows, [:left, :right, :right, :right, :right, :right, :right])
}

fn curves_section(site: Site, plan: Plan) -> Text {
  curves = [
    curve(plan, '-', _ => site.target_settlement_mm),
    curve(plan, '.', forecast => final_settlement_mm(site, forecast.fill_m)),
    curve(plan, '*', forecast => forecast.settlement_mm),
  ]

  var text = "SETTLEMENT CURVES\n"
  text.add("* settled   . where it would end under the fill so far   - target\n")
  text.add(chart.draw(curves, plan.last_day()))
  text.add("\n{forecast_table(site, plan)}")
  text.add("Water is the highest pressure from the fill, and strength is at the weakest depth.\n")
  text.add("To come is under the final load, if that replaced the fill on that day.\n")
  text
}

fn outlook_section(site: Site, plan: Plan) -> Text {
  last = plan.last_morning()
  fill_m = height_after(plan.stages)
  final_mm = final_settlement_mm(site, fill_m)
  rows: List<List<Text>> = [
    ["Settled so far", "{last.settlement_mm} mm"],
    ["To come if the {fill_m} m of fill stays on", "{final_mm - last.settlement_mm} mm"],
    ["To come under the final load of {site.final_load_kpa} kPa", "{last.still_to_come_mm} mm"],
  ]

  var text = "SETTLEMENT STILL TO COME, on {day_text(site, plan.last_day())}\n"
  text.add(unicode.format_table(rows, [:left, :right]))
  if not can_reach_target(site, fill_m) {
    text.add("This much fill would never reach the target, however long it stayed on.\n")
  }

  text
}

pub fn text(site: Site, plan: Plan) -> Text {
  proved require is_plan_for(site, plan)

  // No warning is lost on its way to the builders.
  claim every warning in warnings_for(site, plan) { result.contains(opening_words(site, warning)) }

  levelling = level_fill(site, plan)
  var sections = List<Text>()
  if site.name is some(name) { sections.push("{printf.replace_control_chars(name)}\n") }
  sections.push(verdict(site, plan, levelling))
  sections.push(calendar_section(site, plan, levelling))
  if site.record is some(record) and not record.plate.is_empty() {
    sections.push(plate_section(site, plan, record.plate))
  }

  sections.push(curves_section(site, plan))
  sections.push(outlook_section(site, plan))
  sections.join("\n")
}
