// What a plan is, and the rules that it keeps. Of its parts, `pace` makes one by trying each pace,
// `stepping` goes through the days at one pace, and `replay` says what the forecasts have to be.
part pace, stepping, replay

import ./fill { Fill, fits_the_sand, is_carried, lifts_mm }
import ./forecast { Forecast, forecast_from }
import ./ground { Ground, Pace }
import ./record { PlateReading }
import ./site { Site }
import ./units { Metres, Millimetres }

// A lift that goes on. The height is that of all the fill, with this lift.
pub data Stage { day: Size, height_m: Metres }

// When the extra fill comes off. Days off can put that after the plan's last morning, so it has a
// forecast of its own.
pub data Removal {
  target_day: Size,  // when the target is first reached
  day: Size,
  morning: Forecast,
}

pub data Plan {
  pace: Pace,
  forecasts: List<Forecast>,  // one for each day, up to `last_day`
  stages: List<Stage>,
  removal: Removal?,  // none if the target isn't reached by the deadline
}

pub fn height_after(stages: [Stage]) -> Metres {
  if stages.last() is some(stage) { stage.height_m } else { 0 }
}

// The day of the last forecast. It's when the target is reached, or today if that's later, or else
// the deadline.
pub fn Plan.last_day(self) -> Size { @forecasts.size - 1 }

pub fn Plan.last_morning(self) -> Forecast { @forecasts[@last_day()] }

// The settlement that's forecast for a plate reading's morning.
pub fn Plan.forecast_mm(self, site: Site, plate: PlateReading) -> Millimetres {
  @forecasts[site.calendar.day_of(plate.date)].settlement_mm
}

// Claims use this, so that a slip in `last_day` or `last_morning` can't change them too.
pub spec fn last_morning_of(plan: Plan) -> Forecast {
  require not plan.forecasts.is_empty()

  plan.forecasts[plan.forecasts.size - 1]
}

pub spec fn may_go_on(site: Site, lift: Int, day: Int, forecast: Forecast) -> Bool {
  0 <= lift < site.fill.lifts_m.size
    and site.today() <= day <= site.calendar.deadline_day()
    and site.calendar.is_working_day(day)
    and fits_the_sand(site.fill, lifts_mm(site.fill, lift + 1))
    and is_carried(site.fill, lifts_mm(site.fill, lift + 1), forecast.strength_kpa)
    and forecast.settlement_mm < site.target_settlement_mm
}

// The first day that leaves the gap after the lift before.
pub spec fn ready_day(fill: Fill, stages: [Stage], lift: Int) -> Int {
  require 0 <= lift <= stages.size

  if lift == 0 { 0 } else { stages[lift - 1].day + fill.min_gap_days }
}

// Each stage is the engineer's next lift, on the day that it really went on, or else on one when it
// may.
spec fn stages_are_allowed(site: Site, forecasts: [Forecast], stages: [Stage]) -> Bool {
  every lift, stage in stages {
    stage.day < forecasts.size
      and lift < site.fill.lifts_m.size
      and stage.height_m.units == lifts_mm(site.fill, lift + 1)
      and fits_the_sand(site.fill, stage.height_m.units)
      and if lift < site.recorded_lifts() {
        site.recorded_day(lift) == stage.day
      } else {
        ready_day(site.fill, stages, lift) <= stage.day
          and may_go_on(site, lift, stage.day, forecasts[stage.day])
      }
  }
}

// Before the day `end`, no planned lift could have gone on sooner, and nor could the first one that
// was left out.
spec fn no_day_is_wasted(site: Site, forecasts: [Forecast], stages: [Stage], end: Int) -> Bool {
  every lift in site.recorded_lifts()..=stages.size {
    every day, forecast in forecasts {
      if ready_day(site.fill, stages, lift) <= day < end
          and (lift == stages.size or day < stages[lift].day) {
        not may_go_on(site, lift, day, forecast)
      }
    }
  }
}

// Whether this is the first of the forecasts that reaches the target, or none if none does.
spec fn is_target_day(site: Site, forecasts: [Forecast], target_day: Size?) -> Bool {
  (if target_day is some(reached) {
    reached < forecasts.size and forecasts[reached].settlement_mm >= site.target_settlement_mm
  })
    and every day in 0..(target_day else forecasts.size) {
      forecasts[day].settlement_mm < site.target_settlement_mm
    }
}

// There's a removal date exactly when the target is reached by the deadline. It's the first working
// day from then on that isn't before today, and no lift is planned once the target is reached.
spec fn removal_follows_target(site: Site, plan: Plan) -> Bool {
  last = plan.forecasts.size - 1
  is_target_day(site, plan.forecasts, plan.removal?.target_day)
    and if plan.removal is some(removal) {
      last == max(removal.target_day, site.today())
        and last <= removal.day
        and site.calendar.is_working_day(removal.day)
        and every day in last..removal.day { not site.calendar.is_working_day(day) }
        and every lift in site.recorded_lifts()..plan.stages.size {
          plan.stages[lift].day < removal.target_day
        }
    } else {
      last == site.calendar.deadline_day()
    }
}

// The forecast credits the clay with no more than the latest plate reading shows that morning.
spec fn stays_within_plate(site: Site, forecasts: [Forecast]) -> Bool {
  if site.latest_plate() is some(plate) {
    every day, forecast in forecasts {
      if day == site.calendar.day_of(plate.date) { forecast.settlement_mm <= plate.settled_mm }
    }
  }
}

// The rules that the report relies on. Its callers have to prove them.
pub spec fn is_plan_for(site: Site, plan: Plan) -> Bool {
  site.today() < plan.forecasts.size <= site.calendar.deadline_day() + 1
    and site.recorded_lifts() <= plan.stages.size
    and stages_are_allowed(site, plan.forecasts, plan.stages)
    and no_day_is_wasted(
      site,
      plan.forecasts,
      plan.stages,
      plan.removal?.target_day else plan.forecasts.size,
    )
    and removal_follows_target(site, plan)
    and stays_within_plate(site, plan.forecasts)
}
