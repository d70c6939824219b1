// Rounds the solver's floats to the exact decimals that a plan is decided on and printed in.
import ./ground { Ground }
import ./site { Site }
import ./units { Kpa, Metres, Millimetres }

pub type Strength = Kpa where it >= 0

// The ground on one morning, before any work. The strength and the settlement decide the plan, so
// they're rounded down.
pub data Forecast {
  strength_kpa: Strength,
  settlement_mm: Millimetres,
  fill_m: Metres,
  water_pressure_kpa: Kpa,
  still_to_come_mm: Millimetres,  // under the final load, if that replaced the fill today
}

fn kpa(value: F64, rounding: Round) -> Kpa {
  Kpa.from_float(value, rounding) else panic("a site's ranges keep every stress finite")
}

fn millimetres(metres: F64, rounding: Round) -> Millimetres {
  Millimetres.from_float(metres * 1000.0, rounding)
    else panic("a site's ranges keep every settlement finite")
}

// A settlement as it counts toward the target. The ground only ever nears its final settlement, but
// floats can land on that or just past it, so a billionth comes off before it's rounded down.
fn credited_mm(settlement_m: F64) -> Millimetres { millimetres(settlement_m * (1.0 - 1e-9), :down) }

// Where the settlement would end if this much fill stayed on.
fn final_settlement_m(site: Site, fill_m: Metres) -> F64 {
  site.soil.final_settlement_m(F64(site.fill.load_kpa(fill_m)))
}

pub fn final_settlement_mm(site: Site, fill_m: Metres) -> Millimetres {
  millimetres(final_settlement_m(site, fill_m), :half_up)
}

pub fn can_reach_target(site: Site, fill_m: Metres) -> Bool {
  credited_mm(final_settlement_m(site, fill_m)) >= site.target_settlement_mm
}

// The most that any morning's strength could be under this much fill. The load gets a billionth
// more, since floats can put the solver just past the exact figure, and this sum just short of it.
pub fn best_strength_kpa(site: Site, fill_m: Metres) -> Strength {
  kpa(site.soil.final_strength_kpa(F64(site.fill.load_kpa(fill_m)) * (1.0 + 1e-9)), :down)
}

pub fn forecast_from(site: Site, ground: Ground, fill_m: Metres) -> Forecast {
  Forecast {
    strength_kpa: kpa(ground.strength_kpa(), :down),
    settlement_mm: credited_mm(ground.settlement_m()),
    fill_m,
    water_pressure_kpa: kpa(ground.water_pressure_kpa(), :half_up),
    still_to_come_mm: millimetres(ground.still_to_come_m(F64(site.final_load_kpa)), :half_up),
  }
}
