// Makes the plan at the highest pace that fits the latest plate reading.
part of plan

// Whether a morning's settlement is more than the latest plate reading showed on it.
fn outruns_plate(site: Site, day: Size, forecast: Forecast) -> Bool {
  plate = site.latest_plate() else return false
  day == site.calendar.day_of(plate.date) and forecast.settlement_mm > plate.settled_mm
}

// Even the slowest pace settles more than the latest plate reading shows.
pub data NoPaceFits {}

pub fn make(site: Site) -> Plan {
  claim if succeeds { is_plan_for(site, result) }

  // Each forecast is the solver's answer for that morning, at this plan's pace and under its lifts.
  claim if succeeds {
    forecasts_follow_stages(site, result.pace, result.forecasts, result.stages)
      and removal_forecast_follows_stages(site, result)
  }

  // The pace is the highest that fits the plate, and a site is refused only if none does.
  claim if succeeds {
    every faster in result.pace + 1..=100 { is_too_fast(site, faster) }
  }

  claim if fails {
    every pace in 1..=100 { is_too_fast(site, pace) }
  }

  // Nothing is planned before today.
  claim if succeeds {
    every lift in site.recorded_lifts()..result.stages.size {
      result.stages[lift].day >= site.today()
    } and if result.removal is some(removal) { removal.day >= site.today() }
  }

  // Whatever the rules are, no two jobs share a day or swap places, and the sand never runs out.
  claim if succeeds {
    every lift in 1..result.stages.size { result.stages[lift - 1].day < result.stages[lift].day }
  }

  claim if succeeds and result.removal is some(removal) {
    every stage in result.stages { stage.day < removal.day }
  }

  claim if succeeds {
    every stage in result.stages {
      site.fill.area_m2.units * stage.height_m.units <= site.fill.sand_m3.units
    }
  }

  // Each pace is tried in turn. Halving the range would trust that a slower pace never settles
  // more, but the solver cuts the ground differently for each.
  for pace in reverse 1..=100 {
    if make_at(site, pace) is some(plan) { return plan }
  }

  fail NoPaceFits {}
}
