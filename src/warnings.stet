// What the builders are warned of. It only reads the plan, so it moves no lift and no date.
import ./fill { is_carried, is_factor_under, is_safety_factor, lifts_mm, safety_under }
import ./levelling { is_needed_height, level_fill }
import ./plan { Plan, height_after, is_plan_for, last_morning_of }
import ./record { PlateReading }
import ./site { Site }
import ./units { ExactKpa, Factor, Kpa, Millimetres }

// What's wrong with putting the final load in place of the fill, or with the work so far.
pub type Warning =
  | heavier_than_fill(Kpa)  // the fill's weight, rounded down
  | unsafe(Factor)  // the final load's safety factor on the last morning
  | lighter_than_level(Kpa)  // the weight of the fill that the level needs, rounded up
  | unsafe_lift(lift: Size, factor: Factor)  // a recorded lift, counted from 0
  | plate_ahead(plate_mm: Millimetres, forecast_mm: Millimetres)  // on the latest reading's morning
  | disagreement(plate: PlateReading, forecast_mm: Millimetres)  // an earlier one, far behind

// The weight of the lifts that go on, in hundred-thousandths of a kPa.
spec fn fill_weight(site: Site, plan: Plan) -> Int {
  require is_plan_for(site, plan)

  site.fill.unit_weight_kn_m3.units * lifts_mm(site.fill, plan.stages.size)
}

spec fn final_load_outweighs_fill(site: Site, plan: Plan) -> Bool {
  require is_plan_for(site, plan)

  site.final_load_kpa.units * 1000 > fill_weight(site, plan)
}

// Safety factor × final load > 5.14 × strength, on the last morning.
spec fn final_load_is_unsafe(site: Site, plan: Plan) -> Bool {
  require is_plan_for(site, plan)

  strength = last_morning_of(plan).strength_kpa
  site.fill.safety_factor.units * site.final_load_kpa.units > 514 * strength.units
}

fn final_load_warnings(site: Site, plan: Plan) -> List<Warning> {
  proved require is_plan_for(site, plan)

  // A removal date comes with each warning that's true, and no other.
  claim result.any(warning => warning is :heavier_than_fill(_))
    == (plan.removal is not none and final_load_outweighs_fill(site, plan))
  claim result.any(warning => warning is :unsafe(_))
    == (plan.removal is not none and final_load_is_unsafe(site, plan))
  claim every warning in result {
    match warning {
      :heavier_than_fill(weight) => weight.units == fill_weight(site, plan) / 1000
      :unsafe(factor) => is_factor_under(
        site.final_load_kpa.units * 1000,
        last_morning_of(plan).strength_kpa,
        factor,
      )
      else => false
    }
  }

  var warnings = List<Warning>()
  if plan.removal is none or site.final_load_kpa == 0 { return warnings }

  load = ExactKpa.units(site.final_load_kpa.units * 1000)
  weight = site.fill.load_kpa(height_after(plan.stages))
  if load > weight {
    warnings.push(:heavier_than_fill(Kpa.units(weight.units / 1000)))
  }

  factor = safety_under(load, plan.last_morning().strength_kpa)
  if factor < site.fill.safety_factor { warnings.push(:unsafe(factor)) }
  warnings
}

// Final load < unit weight × the height that the level needs.
spec fn final_load_is_too_light(site: Site, plan: Plan) -> Bool {
  require is_plan_for(site, plan)

  any needed_mm: Int {
    is_needed_height(site, plan, needed_mm)
      and site.final_load_kpa.units * 1000 < site.fill.unit_weight_kn_m3.units * needed_mm
  }
}

fn light_load_warning(site: Site, plan: Plan) -> Warning? {
  proved require is_plan_for(site, plan)

  claim (result is not none) == final_load_is_too_light(site, plan)
  claim if result is some(warning) {
    warning is :lighter_than_level(shown)
      and level_fill(site, plan) is some(done)
      and 0 <= shown.units * 1000 - site.fill.unit_weight_kn_m3.units * done.needed_m.units < 1000
  }

  weight = site.fill.load_kpa(try level_fill(site, plan)?.needed_m)
  if site.final_load_kpa.units * 1000 >= weight.units { return none }
  :lighter_than_level(Kpa.units(weight.units.ceil_div(1000)))
}

// Whether this is a recorded lift, and the clay that morning didn't carry it with the safety
// factor.
spec fn lift_was_unsafe(site: Site, plan: Plan, lift: Int) -> Bool {
  require is_plan_for(site, plan)

  site.recorded_day(lift) is some(day)
    and not is_carried(site.fill, lifts_mm(site.fill, lift + 1), plan.forecasts[day].strength_kpa)
}

fn lift_warnings(site: Site, plan: Plan) -> List<Warning> {
  proved require is_plan_for(site, plan)

  // Each recorded lift that missed the safety factor has a warning with its factor, and no other.
  claim every lift in 0..site.recorded_lifts() {
    if lift_was_unsafe(site, plan, lift) {
      result.any(warning => warning is :unsafe_lift(at, _) and at == lift)
    }
  }

  claim every warning in result {
    warning is :unsafe_lift(lift, factor)
      and lift_was_unsafe(site, plan, lift)
      and is_safety_factor(
        site.fill,
        lifts_mm(site.fill, lift + 1),
        plan.forecasts[plan.stages[lift].day].strength_kpa,
        factor,
      )
  }

  var warnings = List<Warning>()
  for lift, stage in plan.stages[..site.recorded_lifts()] {
    factor = site.fill.safety_at(stage.height_m, plan.forecasts[stage.day].strength_kpa)
    if factor < site.fill.safety_factor { warnings.push(:unsafe_lift(lift, factor)) }
  }

  warnings
}

fn plate_warning(site: Site, plan: Plan) -> Warning? {
  proved require is_plan_for(site, plan)

  // There's one just when the pace is 100, and the plate is ahead by over a tenth of the forecast.
  claim if site.latest_plate() is some(plate) {
    spec forecast = plan.forecasts[site.calendar.day_of(plate.date)].settlement_mm
    if plan.pace == 100 and 10 * (plate.settled_mm.units - forecast.units) > forecast.units {
      result is some(:plate_ahead(shown, expected))
        and shown == plate.settled_mm
        and expected == forecast
    } else {
      result is none
    }
  } else {
    result is none
  }

  plate = try site.latest_plate()
  forecast_mm = plan.forecast_mm(site, plate)
  if plan.pace < 100 or plate.settled_mm * 10 <= forecast_mm * 11 { return none }
  :plate_ahead(plate.settled_mm, forecast_mm)
}

// Whether a reading came before the latest, and is below its morning's forecast by more than 5 mm
// and by more than a tenth of that forecast.
spec fn disagrees(site: Site, plan: Plan, plate: PlateReading) -> Bool {
  latest = site.latest_plate() else return false
  morning = plan.forecasts.get(site.calendar.day_of(plate.date)) else return false
  shortfall = morning.settlement_mm.units - plate.settled_mm.units
  plate.date.is_before(latest.date)
    and shortfall > 50
    and 10 * shortfall > morning.settlement_mm.units
}

spec fn readings_disagree(site: Site, plan: Plan) -> Bool {
  site.record is some(record) and any plate in record.plate { disagrees(site, plan, plate) }
}

fn disagreement_warning(site: Site, plan: Plan) -> Warning? {
  proved require is_plan_for(site, plan)

  // There's one just when some reading disagrees, and it names the most recent that does.
  claim (result is not none) == readings_disagree(site, plan)
  claim if result is some(warning) and site.record is some(record) {
    warning is :disagreement(named, forecast_mm)
      and record.plate.has(named)
      and disagrees(site, plan, named)
      and forecast_mm == plan.forecasts[site.calendar.day_of(named.date)].settlement_mm
      and every plate in record.plate {
        if plate.date.is_after(named.date) { not disagrees(site, plan, plate) }
      }
  }

  record = try site.record
  for at, plate in reverse record.plate {
    forecast_mm = plan.forecast_mm(site, plate)
    shortfall_mm = forecast_mm - plate.settled_mm
    if at < record.plate.size - 1 and shortfall_mm > 5 and shortfall_mm * 10 > forecast_mm {
      return :disagreement(plate, forecast_mm)
    }
  }

  none
}

pub fn warnings_for(site: Site, plan: Plan) -> List<Warning> {
  proved require is_plan_for(site, plan)

  claim result
    == final_load_warnings(site, plan)
      + (if light_load_warning(site, plan) is some(warning) { [warning] } else { [] })
      + lift_warnings(site, plan)
      + (if plate_warning(site, plan) is some(warning) { [warning] } else { [] })
      + (if disagreement_warning(site, plan) is some(warning) { [warning] } else { [] })

  // No danger goes without its warning.
  claim if plan.removal is not none and final_load_outweighs_fill(site, plan) {
    result.any(warning => warning is :heavier_than_fill(_))
  }

  claim if plan.removal is not none and final_load_is_unsafe(site, plan) {
    result.any(warning => warning is :unsafe(_))
  }

  claim if final_load_is_too_light(site, plan) {
    result.any(warning => warning is :lighter_than_level(_))
  }

  claim if readings_disagree(site, plan) { result.any(warning => warning is :disagreement(_, _)) }
  claim every lift in 0..site.recorded_lifts() {
    if lift_was_unsafe(site, plan, lift) {
      result.any(warning => warning is :unsafe_lift(at, _) and at == lift)
    }
  }

  // Builders who level the fill are never left with more of it than the final load allowed for, and
  // no warning.
  claim if level_fill(site, plan) is some(done) {
    site.fill.unit_weight_kn_m3.units * done.height_m.units <= site.final_load_kpa.units * 1000
      or result.any(warning => warning is :lighter_than_level(_))
  }

  var warnings = final_load_warnings(site, plan)
  if light_load_warning(site, plan) is some(warning) { warnings.push(warning) }
  warnings += lift_warnings(site, plan)
  if plate_warning(site, plan) is some(warning) { warnings.push(warning) }
  if disagreement_warning(site, plan) is some(warning) { warnings.push(warning) }
  warnings
}
