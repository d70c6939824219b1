// Steps the ground a day at a time, and decides each morning what the builders can do.
part replay

import ./fill { Fill, fits_the_sand, is_carried, lifts_mm }
import ./forecast { Forecast, forecast_from }
import ./ground { Ground, Pace }
import ./record { PlateReading }
import ./site { Site }
import ./units { Metres, Millimetres }

// A lift that goes on. The height is that of all the fill, with this lift.
pub data Stage { day: Size, height_m: Metres }

// When the extra fill comes off. Days off can put that after the plan's last morning, so it has a
// forecast of its own.
pub data Removal {
  target_day: Size,  // when the target is first reached
  day: Size,
  morning: Forecast,
}

pub data Plan {
  pace: Pace,
  forecasts: List<Forecast>,  // one for each day, up to `last_day`
  stages: List<Stage>,
  removal: Removal?,  // none if the target isn't reached by the deadline
}

pub spec fn may_go_on(site: Site, lift: Int, day: Int, forecast: Forecast) -> Bool {
  0 <= lift < site.fill.lifts_m.size
    and site.today() <= day <= site.calendar.deadline_day()
    and site.calendar.is_working_day(day)
    and fits_the_sand(site.fill, lifts_mm(site.fill, lift + 1))
    and is_carried(site.fill, lifts_mm(site.fill, lift + 1), forecast.strength_kpa)
    and forecast.settlement_mm < site.target_settlement_mm
}

// The first day that leaves the gap after the lift before.
pub spec fn ready_day(fill: Fill, stages: [Stage], lift: Int) -> Int {
  require 0 <= lift <= stages.size

  if lift == 0 { 0 } else { stages[lift - 1].day + fill.min_gap_days }
}

// Each stage is the engineer's next lift, on the day that it really went on, or else on one when it
// may.
spec fn stages_are_allowed(site: Site, forecasts: [Forecast], stages: [Stage]) -> Bool {
  every lift, stage in stages {
    stage.day < forecasts.size
      and lift < site.fill.lifts_m.size
      and stage.height_m.units == lifts_mm(site.fill, lift + 1)
      and fits_the_sand(site.fill, stage.height_m.units)
      and if lift < site.recorded_lifts() {
        site.recorded_day(lift) == stage.day
      } else {
        ready_day(site.fill, stages, lift) <= stage.day
          and may_go_on(site, lift, stage.day, forecasts[stage.day])
      }
  }
}

// Before the day `end`, no planned lift could have gone on sooner, and nor could the first one that
// was left out.
spec fn no_day_is_wasted(site: Site, forecasts: [Forecast], stages: [Stage], end: Int) -> Bool {
  every lift in site.recorded_lifts()..=stages.size {
    every day, forecast in forecasts {
      if ready_day(site.fill, stages, lift) <= day < end
          and (lift == stages.size or day < stages[lift].day) {
        not may_go_on(site, lift, day, forecast)
      }
    }
  }
}

// Whether this is the first of the forecasts that reaches the target, or none if none does.
spec fn is_target_day(site: Site, forecasts: [Forecast], target_day: Size?) -> Bool {
  (if target_day is some(reached) {
    reached < forecasts.size and forecasts[reached].settlement_mm >= site.target_settlement_mm
  })
    and every day in 0..(target_day else forecasts.size) {
      forecasts[day].settlement_mm < site.target_settlement_mm
    }
}

// There's a removal date exactly when the target is reached by the deadline. It's the first working
// day from then on that isn't before today, and no lift is planned once the target is reached.
spec fn removal_follows_target(site: Site, plan: Plan) -> Bool {
  last = plan.forecasts.size - 1
  is_target_day(site, plan.forecasts, plan.removal?.target_day)
    and if plan.removal is some(removal) {
      last == max(removal.target_day, site.today())
        and last <= removal.day
        and site.calendar.is_working_day(removal.day)
        and every day in last..removal.day { not site.calendar.is_working_day(day) }
        and every lift in site.recorded_lifts()..plan.stages.size {
          plan.stages[lift].day < removal.target_day
        }
    } else {
      last == site.calendar.deadline_day()
    }
}

// The forecast credits the clay with no more than the latest plate reading shows that morning.
spec fn stays_within_plate(site: Site, forecasts: [Forecast]) -> Bool {
  if site.latest_plate() is some(plate) {
    every day, forecast in forecasts {
      if day == site.calendar.day_of(plate.date) { forecast.settlement_mm <= plate.settled_mm }
    }
  }
}

// The rules that the report relies on. Its callers have to prove them.
pub spec fn is_plan_for(site: Site, plan: Plan) -> Bool {
  site.today() < plan.forecasts.size <= site.calendar.deadline_day() + 1
    and site.recorded_lifts() <= plan.stages.size
    and stages_are_allowed(site, plan.forecasts, plan.stages)
    and no_day_is_wasted(
      site,
      plan.forecasts,
      plan.stages,
      plan.removal?.target_day else plan.forecasts.size,
    )
    and removal_follows_target(site, plan)
    and stays_within_plate(site, plan.forecasts)
}

pub fn height_after(stages: [Stage]) -> Metres {
  if stages.last() is some(stage) { stage.height_m } else { 0 }
}

// The next lift, if it really went on that day, or can be planned for it.
fn next_stage(site: Site, stages: [Stage], day: Size, forecast: Forecast) -> Stage? {
  lift_m = try site.fill.lifts_m.get(stages.size)
  height_m = height_after(stages) + lift_m
  if site.recorded_day(stages.size) == day { return Stage { day, height_m } }
  if day < site.today() { return none }
  if stages.last() is some(last) and day - last.day < site.fill.min_gap_days { return none }
  if not site.calendar.is_working_day(day) { return none }
  if not site.fill.has_sand_for(height_m) { return none }
  if not site.fill.is_safe(height_m, forecast.strength_kpa) { return none }
  Stage { day, height_m }
}

// Whether a morning's settlement is more than the latest plate reading showed on it.
fn outruns_plate(site: Site, day: Size, forecast: Forecast) -> Bool {
  plate = site.latest_plate() else return false
  day == site.calendar.day_of(plate.date) and forecast.settlement_mm > plate.settled_mm
}

// Even the slowest pace settles more than the latest plate reading shows.
pub data NoPaceFits {}

pub fn make(site: Site) -> Plan {
  claim if succeeds { is_plan_for(site, result) }

  // Each forecast is the solver's answer for that morning, at this plan's pace and under its lifts.
  claim if succeeds {
    forecasts_follow_stages(site, result.pace, result.forecasts, result.stages)
      and removal_forecast_follows_stages(site, result)
  }

  // The pace is the highest that fits the plate, and a site is refused only if none does.
  claim if succeeds {
    every faster in result.pace + 1..=100 { is_too_fast(site, faster) }
  }

  claim if fails {
    every pace in 1..=100 { is_too_fast(site, pace) }
  }

  // Nothing is planned before today.
  claim if succeeds {
    every lift in site.recorded_lifts()..result.stages.size {
      result.stages[lift].day >= site.today()
    } and if result.removal is some(removal) { removal.day >= site.today() }
  }

  // Whatever the rules are, no two jobs share a day or swap places, and the sand never runs out.
  claim if succeeds {
    every lift in 1..result.stages.size { result.stages[lift - 1].day < result.stages[lift].day }
  }

  claim if succeeds and result.removal is some(removal) {
    every stage in result.stages { stage.day < removal.day }
  }

  claim if succeeds {
    every stage in result.stages {
      site.fill.area_m2.units * stage.height_m.units <= site.fill.sand_m3.units
    }
  }

  // Each pace is tried in turn. Halving the range would trust that a slower pace never settles
  // more, but the solver cuts the ground differently for each.
  for pace in reverse 1..=100 {
    if make_at(site, pace) is some(plan) { return plan }
  }

  fail NoPaceFits {}
}

// This is none if the pace is too fast for the plate.
fn make_at(site: Site, pace: Pace) -> Plan? {
  claim if result is some(plan) {
    plan.pace == pace
      and is_plan_for(site, plan)
      and forecasts_follow_stages(site, pace, plan.forecasts, plan.stages)
      and removal_forecast_follows_stages(site, plan)
  } else {
    is_too_fast(site, pace)
  }

  var ground = Ground(site.soil, pace), forecasts = List<Forecast>(), stages = List<Stage>()
  var target_day: Size? = none
  for day in 0..site.calendar.deadline_day() + 1 {
    invariant forecasts.size == day and every stage in stages { stage.day < day }
    invariant stages_are_allowed(site, forecasts, stages)
    invariant if site.recorded_day(stages.size) is some(next) { day <= next }
    invariant no_day_is_wasted(site, forecasts, stages, target_day else day)
    invariant is_target_day(site, forecasts, target_day) and stays_within_plate(site, forecasts)
    invariant if target_day is not none { day <= site.today() }
    invariant forecasts_follow_stages(site, pace, forecasts, stages)
    invariant if day == 0 { identical(ground_on(site, pace, stages, 0), some(ground)) }
    invariant if day > 0 {
      identical(ground_on(site, pace, stages, day), a_day_later(ground))
    }

    if day > 0 { ground.pass_day() }
    prove identical(ground_on(site, pace, stages, day), some(ground))
    forecast = forecast_from(site, ground, height_after(stages))
    prove is_forecast_on(site, pace, stages, day, forecast)
    if outruns_plate(site, day, forecast) { return none }
    forecasts.push(forecast)
    if target_day is none and forecast.settlement_mm >= site.target_settlement_mm {
      target_day = day
    }

    if target_day is some(reached) and day >= site.today() {
      removal_day = site.calendar.next_working_day(day) else panic("a site has a day for removal")
      for day_off in day..removal_day {
        invariant identical(ground_on(site, pace, stages, day_off), some(ground))

        ground.pass_day()
      }

      morning = forecast_from(site, ground, height_after(stages))
      prove is_forecast_on(site, pace, stages, removal_day, morning)
      removal = Removal { target_day: reached, day: removal_day, morning }
      return Plan { pace, forecasts, stages, removal }
    }

    if next_stage(site, stages, day, forecast) is some(stage) {
      ground.raise_load_to(F64(site.fill.load_kpa(stage.height_m)))
      proof later_stage_changes_no_forecast(site, pace, forecasts, stages, stage)
      stages.push(stage)
    }
  }

  Plan { pace, forecasts, stages, removal: none }
}

// The day of the last forecast. It's when the target is reached, or today if that's later, or else
// the deadline.
pub fn Plan.last_day(self) -> Size { @forecasts.size - 1 }

// Claims use this, so that a slip in `last_day` or `last_morning` can't change them too.
pub spec fn last_morning_of(plan: Plan) -> Forecast {
  require not plan.forecasts.is_empty()

  plan.forecasts[plan.forecasts.size - 1]
}

pub fn Plan.last_morning(self) -> Forecast { @forecasts[@last_day()] }

// The settlement that's forecast for a plate reading's morning.
pub fn Plan.forecast_mm(self, site: Site, plate: PlateReading) -> Millimetres {
  @forecasts[site.calendar.day_of(plate.date)].settlement_mm
}
