// What the forecasts should be: the solver, run from the start under a list of stages. This is only
// for claims, and is never run.
part of plan

// The solver's steps, as functions that a claim can call. They have to be optional for that.
fn unloaded(site: Site, pace: Pace) -> Ground? { Ground(site.soil, pace) }

fn loaded(site: Site, ground: Ground, height_m: Metres) -> Ground? {
  load_kpa = F64(site.fill.load_kpa(height_m))
  if not (load_kpa >= ground.load_kpa) { return none }
  var changed = ground
  changed.raise_load_to(load_kpa)
  changed
}

fn a_day_later(ground: Ground) -> Ground? {
  var changed = ground
  changed.pass_day()
  changed
}

fn forecast_of(site: Site, ground: Ground, fill_m: Metres) -> Forecast? {
  forecast_from(site, ground, fill_m)
}

// The ground on a morning, if each stage went on just after the morning of its own day.
spec fn ground_on(site: Site, pace: Pace, stages: [Stage], day: Int) -> Ground? {
  opaque

  decreases max(day, 0) + stages.size

  if stages.last() is some(last) and last.day >= day {
    return ground_on(site, pace, stages[..stages.size - 1], day)
  }

  if day <= 0 { return unloaded(site, pace) }
  var ground = try ground_on(site, pace, stages, day - 1)
  if stages.last() is some(last) and last.day == day - 1 {
    ground = try loaded(site, ground, last.height_m)
  }

  a_day_later(ground)
}

spec fn fill_on(stages: [Stage], day: Int) -> Metres {
  last = stages.last() else return 0
  if last.day < day { last.height_m } else { fill_on(stages[..stages.size - 1], day) }
}

spec fn is_forecast_on(
  site: Site,
  pace: Pace,
  stages: [Stage],
  day: Int,
  forecast: Forecast,
) -> Bool {
  opaque

  ground_on(site, pace, stages, day) is some(ground)
    and forecast_of(site, ground, fill_on(stages, day)) is some(expected)
    and forecast == expected
}

spec fn forecasts_follow_stages(
  site: Site,
  pace: Pace,
  forecasts: [Forecast],
  stages: [Stage],
) -> Bool {
  every day, forecast in forecasts { is_forecast_on(site, pace, stages, day, forecast) }
}

spec fn removal_forecast_follows_stages(site: Site, plan: Plan) -> Bool {
  if plan.removal is some(removal) {
    is_forecast_on(site, plan.pace, plan.stages, removal.day, removal.morning)
  }
}

// Whether these are just the recorded lifts that went on before a day.
spec fn are_recorded_before(site: Site, stages: [Stage], day: Int) -> Bool {
  stages.size <= site.recorded_lifts()
    and every lift, stage in stages {
      site.recorded_day(lift) == stage.day
        and stage.day < day
        and stage.height_m.units == lifts_mm(site.fill, lift + 1)
    }
    and if site.recorded_day(stages.size) is some(next) { day <= next }
}

// Whether the solver, at this pace and under the recorded lifts, settles more than the latest plate
// reading shows that morning.
spec fn is_too_fast(site: Site, pace: Pace) -> Bool {
  plate = site.latest_plate() else return false
  day = site.calendar.day_of(plate.date)
  any stages: List<Stage> {
    are_recorded_before(site, stages, day) and any forecast: Forecast {
      is_forecast_on(site, pace, stages, day, forecast)
        and forecast.settlement_mm > plate.settled_mm
    }
  }
}

proof fn later_stage_changes_no_forecast(
  site: Site,
  pace: Pace,
  forecasts: [Forecast],
  stages: [Stage],
  stage: Stage,
) {
  require forecasts_follow_stages(site, pace, forecasts, stages), forecasts.size <= stage.day + 1
  claim forecasts_follow_stages(site, pace, forecasts, stages + [stage])
}
