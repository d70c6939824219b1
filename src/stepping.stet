// Steps the ground a day at a time, and decides each morning what the builders can do.
part of plan

// The next lift, if it really went on that day, or can be planned for it.
fn next_stage(site: Site, stages: [Stage], day: Size, forecast: Forecast) -> Stage? {
  lift_m = try site.fill.lifts_m.get(stages.size)
  height_m = height_after(stages) + lift_m
  if site.recorded_day(stages.size) == day { return Stage { day, height_m } }
  if day < site.today() { return none }
  if stages.last() is some(last) and day - last.day < site.fill.min_gap_days { return none }
  if not site.calendar.is_working_day(day) { return none }
  if not site.fill.has_sand_for(height_m) { return none }
  if not site.fill.is_safe(height_m, forecast.strength_kpa) { return none }
  Stage { day, height_m }
}

// The fill stays on over any days off before its removal, so the ground goes on settling and
// gaining strength after the plan's last morning. Levelling has to allow for that.
fn forecast_after_days_off(
  site: Site,
  pace: Pace,
  stages: [Stage],
  take ground: Ground,
  last_day: Size,
  removal_day: Size,
) -> Forecast {
  spec is_last_morning = last_day <= removal_day
    and identical(ground_on(site, pace, stages, last_day), some(old ground))
    and every stage in stages { stage.day < last_day }
  claim if is_last_morning { is_forecast_on(site, pace, stages, removal_day, result) }

  for day_off in last_day..removal_day {
    invariant if is_last_morning {
      identical(ground_on(site, pace, stages, day_off), some(ground))
    }

    ground.pass_day()
  }

  forecast_from(site, ground, height_after(stages))
}

// This is none if the pace is too fast for the plate.
fn make_at(site: Site, pace: Pace) -> Plan? {
  claim if result is some(plan) {
    plan.pace == pace
      and is_plan_for(site, plan)
      and forecasts_follow_stages(site, pace, plan.forecasts, plan.stages)
      and removal_forecast_follows_stages(site, plan)
  } else {
    is_too_fast(site, pace)
  }

  var ground = Ground(site.soil, pace), forecasts = List<Forecast>(), stages = List<Stage>()
  var target_day: Size? = none
  for day in 0..site.calendar.deadline_day() + 1 {
    invariant forecasts.size == day and every stage in stages { stage.day < day }
    invariant stages_are_allowed(site, forecasts, stages)
    invariant if site.recorded_day(stages.size) is some(next) { day <= next }
    invariant no_day_is_wasted(site, forecasts, stages, target_day else day)
    invariant is_target_day(site, forecasts, target_day) and stays_within_plate(site, forecasts)
    invariant if target_day is not none { day <= site.today() }
    invariant forecasts_follow_stages(site, pace, forecasts, stages)
    invariant if day == 0 { identical(ground_on(site, pace, stages, 0), some(ground)) }
    invariant if day > 0 {
      identical(ground_on(site, pace, stages, day), a_day_later(ground))
    }

    if day > 0 { ground.pass_day() }
    prove identical(ground_on(site, pace, stages, day), some(ground))
    forecast = forecast_from(site, ground, height_after(stages))
    prove is_forecast_on(site, pace, stages, day, forecast)
    if outruns_plate(site, day, forecast) { return none }
    forecasts.push(forecast)
    if target_day is none and forecast.settlement_mm >= site.target_settlement_mm {
      target_day = day
    }

    if target_day is some(reached) and day >= site.today() {
      removal_day = site.calendar.next_working_day(day) else panic("a site has a day for removal")
      morning = forecast_after_days_off(site, pace, stages, ground, day, removal_day)
      removal = Removal { target_day: reached, day: removal_day, morning }
      return Plan { pace, forecasts, stages, removal }
    }

    if next_stage(site, stages, day, forecast) is some(stage) {
      ground.raise_load_to(F64(site.fill.load_kpa(stage.height_m)))
      proof later_stage_changes_no_forecast(site, pace, forecasts, stages, stage)
      stages.push(stage)
    }
  }

  Plan { pace, forecasts, stages, removal: none }
}
