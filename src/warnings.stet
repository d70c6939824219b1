// What the builders are warned of. It only reads the plan, so it moves no lift and no date.
// Each kind of warning has one function, which is named after it and lists those that apply.
import ./fill { is_carried, is_factor_under, is_safety_factor, lifts_mm, safety_under }
import ./levelling { is_needed_height, level_fill }
import ./plan { Plan, height_after, is_plan_for, last_morning_of }
import ./record { PlateReading }
import ./site { Site }
import ./units { Factor, Kpa, Millimetres, exact_kpa, kpa_rounded_down, kpa_rounded_up }

// What's wrong with putting the final load in place of the fill, or with the work so far.
pub type Warning =
  | heavier_than_fill(Kpa)  // the fill's weight, rounded down
  | unsafe_final_load(Factor)  // the final load's safety factor on the last morning
  | lighter_than_level(Kpa)  // the weight of the fill that the level needs, rounded up
  | unsafe_lift(lift: Size, factor: Factor)  // a recorded lift, counted from 0
  | plate_ahead(plate_mm: Millimetres, forecast_mm: Millimetres)  // on the latest reading's morning
  | disagreement(plate: PlateReading, forecast_mm: Millimetres)  // an earlier one, far behind

// In hundred-thousandths of a kPa, as a unit weight times a height is.
spec fn final_load(site: Site) -> Int { site.final_load_kpa.units * 1000 }

// The weight of the lifts that go on, in the same units.
spec fn fill_weight(site: Site, plan: Plan) -> Int {
  require is_plan_for(site, plan)

  site.fill.unit_weight_kn_m3.units * lifts_mm(site.fill, plan.stages.size)
}

spec fn final_load_outweighs_fill(site: Site, plan: Plan) -> Bool {
  require is_plan_for(site, plan)

  final_load(site) > fill_weight(site, plan)
}

fn heavier_than_fill_warnings(site: Site, plan: Plan) -> List<Warning> {
  proved require is_plan_for(site, plan)

  claim if plan.removal is not none and final_load_outweighs_fill(site, plan) {
    result is [:heavier_than_fill(shown)] and shown.units == fill_weight(site, plan) / 1000
  } else {
    result.is_empty()
  }

  weight = site.fill.load_kpa(height_after(plan.stages))
  if plan.removal is none or exact_kpa(site.final_load_kpa) <= weight { return [] }
  [:heavier_than_fill(kpa_rounded_down(weight))]
}

// Safety factor × final load > 5.14 × strength, on the last morning.
spec fn final_load_is_unsafe(site: Site, plan: Plan) -> Bool {
  require is_plan_for(site, plan)

  strength = last_morning_of(plan).strength_kpa
  site.fill.safety_factor.units * site.final_load_kpa.units > 514 * strength.units
}

fn unsafe_final_load_warnings(site: Site, plan: Plan) -> List<Warning> {
  proved require is_plan_for(site, plan)

  claim if plan.removal is not none and final_load_is_unsafe(site, plan) {
    result is [:unsafe_final_load(shown)]
      and is_factor_under(final_load(site), last_morning_of(plan).strength_kpa, shown)
  } else {
    result.is_empty()
  }

  if plan.removal is none or site.final_load_kpa == 0 { return [] }
  factor = safety_under(exact_kpa(site.final_load_kpa), plan.last_morning().strength_kpa)
  if factor >= site.fill.safety_factor { return [] }
  [:unsafe_final_load(factor)]
}

// Final load < unit weight × the height that the level needs.
spec fn final_load_is_too_light(site: Site, plan: Plan) -> Bool {
  require is_plan_for(site, plan)

  any needed_mm: Int {
    is_needed_height(site, plan, needed_mm)
      and final_load(site) < site.fill.unit_weight_kn_m3.units * needed_mm
  }
}

fn lighter_than_level_warnings(site: Site, plan: Plan) -> List<Warning> {
  proved require is_plan_for(site, plan)

  claim if final_load_is_too_light(site, plan) {
    result is [:lighter_than_level(shown)]
      and level_fill(site, plan) is some(done)
      and 0 <= shown.units * 1000 - site.fill.unit_weight_kn_m3.units * done.needed_m.units < 1000
  } else {
    result.is_empty()
  }

  needed_m = level_fill(site, plan)?.needed_m else return []
  weight = site.fill.load_kpa(needed_m)
  if exact_kpa(site.final_load_kpa) >= weight { return [] }
  [:lighter_than_level(kpa_rounded_up(weight))]
}

// Whether this is a recorded lift, and the clay that morning didn't carry it with the safety
// factor.
spec fn lift_was_unsafe(site: Site, plan: Plan, lift: Int) -> Bool {
  require is_plan_for(site, plan)

  site.recorded_day(lift) is some(day)
    and not is_carried(site.fill, lifts_mm(site.fill, lift + 1), plan.forecasts[day].strength_kpa)
}

fn unsafe_lift_warnings(site: Site, plan: Plan) -> List<Warning> {
  proved require is_plan_for(site, plan)

  // Each recorded lift that missed the safety factor has a warning with its factor, and no other.
  claim every lift in 0..site.recorded_lifts() {
    if lift_was_unsafe(site, plan, lift) {
      result.any(warning => warning is :unsafe_lift(at, _) and at == lift)
    }
  }

  claim every warning in result {
    warning is :unsafe_lift(lift, factor)
      and lift_was_unsafe(site, plan, lift)
      and is_safety_factor(
        site.fill,
        lifts_mm(site.fill, lift + 1),
        plan.forecasts[plan.stages[lift].day].strength_kpa,
        factor,
      )
  }

  var warnings = List<Warning>()
  for lift, stage in plan.stages[..site.recorded_lifts()] {
    factor = site.fill.safety_at(stage.height_m, plan.forecasts[stage.day].strength_kpa)
    if factor < site.fill.safety_factor { warnings.push(:unsafe_lift(lift, factor)) }
  }

  warnings
}

// Whether the pace is 100, and the latest reading is ahead by over a tenth of its forecast.
spec fn plate_is_ahead(site: Site, plan: Plan) -> Bool {
  require is_plan_for(site, plan)

  plate = site.latest_plate() else return false
  forecast_mm = plan.forecasts[site.calendar.day_of(plate.date)].settlement_mm
  plan.pace == 100 and 10 * (plate.settled_mm.units - forecast_mm.units) > forecast_mm.units
}

fn plate_ahead_warnings(site: Site, plan: Plan) -> List<Warning> {
  proved require is_plan_for(site, plan)

  claim if plate_is_ahead(site, plan) {
    result is [:plate_ahead(shown, expected)]
      and site.latest_plate() is some(plate)
      and shown == plate.settled_mm
      and expected == plan.forecasts[site.calendar.day_of(plate.date)].settlement_mm
  } else {
    result.is_empty()
  }

  plate = site.latest_plate() else return []
  forecast_mm = plan.forecast_mm(site, plate)
  if plan.pace < 100 or plate.settled_mm * 10 <= forecast_mm * 11 { return [] }
  [:plate_ahead(plate.settled_mm, forecast_mm)]
}

// Whether a reading came before the latest, and is below its morning's forecast by more than 5 mm
// and by more than a tenth of that forecast.
spec fn disagrees(site: Site, plan: Plan, plate: PlateReading) -> Bool {
  latest = site.latest_plate() else return false
  morning = plan.forecasts.get(site.calendar.day_of(plate.date)) else return false
  shortfall = morning.settlement_mm.units - plate.settled_mm.units
  plate.date.is_before(latest.date)
    and shortfall > 50
    and 10 * shortfall > morning.settlement_mm.units
}

spec fn readings_disagree(site: Site, plan: Plan) -> Bool {
  site.record is some(record) and any plate in record.plate { disagrees(site, plan, plate) }
}

fn disagreement_warnings(site: Site, plan: Plan) -> List<Warning> {
  proved require is_plan_for(site, plan)

  // There's one just when some reading disagrees, and it names the most recent that does.
  claim result.size == if readings_disagree(site, plan) { 1 } else { 0 }
  claim if result is [warning] and site.record is some(record) {
    warning is :disagreement(named, forecast_mm)
      and record.plate.has(named)
      and disagrees(site, plan, named)
      and forecast_mm == plan.forecasts[site.calendar.day_of(named.date)].settlement_mm
      and every plate in record.plate {
        if plate.date.is_after(named.date) { not disagrees(site, plan, plate) }
      }
  }

  record = site.record else return []
  for at, plate in reverse record.plate {
    forecast_mm = plan.forecast_mm(site, plate)
    shortfall_mm = forecast_mm - plate.settled_mm
    if at < record.plate.size - 1 and shortfall_mm > 5 and shortfall_mm * 10 > forecast_mm {
      return [:disagreement(plate, forecast_mm)]
    }
  }

  []
}

pub fn warnings_for(site: Site, plan: Plan) -> List<Warning> {
  proved require is_plan_for(site, plan)

  claim result
    == heavier_than_fill_warnings(site, plan)
      + unsafe_final_load_warnings(site, plan)
      + lighter_than_level_warnings(site, plan)
      + unsafe_lift_warnings(site, plan)
      + plate_ahead_warnings(site, plan)
      + disagreement_warnings(site, plan)

  // No danger goes without its warning.
  claim if plan.removal is not none and final_load_outweighs_fill(site, plan) {
    result.any(warning => warning is :heavier_than_fill(_))
  }

  claim if plan.removal is not none and final_load_is_unsafe(site, plan) {
    result.any(warning => warning is :unsafe_final_load(_))
  }

  claim if final_load_is_too_light(site, plan) {
    result.any(warning => warning is :lighter_than_level(_))
  }

  claim every lift in 0..site.recorded_lifts() {
    if lift_was_unsafe(site, plan, lift) {
      result.any(warning => warning is :unsafe_lift(at, _) and at == lift)
    }
  }

  claim if plate_is_ahead(site, plan) { result.any(warning => warning is :plate_ahead(_, _)) }
  claim if readings_disagree(site, plan) { result.any(warning => warning is :disagreement(_, _)) }

  // Builders who level the fill are never left with more of it than the final load allowed for, and
  // no warning.
  claim if level_fill(site, plan) is some(done) {
    site.fill.unit_weight_kn_m3.units * done.height_m.units <= final_load(site)
      or result.any(warning => warning is :lighter_than_level(_))
  }

  heavier_than_fill_warnings(site, plan)
    + unsafe_final_load_warnings(site, plan)
    + lighter_than_level_warnings(site, plan)
    + unsafe_lift_warnings(site, plan)
    + plate_ahead_warnings(site, plan)
    + disagreement_warnings(site, plan)
}
