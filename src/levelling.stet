// Brings the fill to the finished level on the removal day. It only reads the plan, so it moves no
// lift and no date.
import ./fill { fits_the_sand, is_carried, is_safety_factor, lifts_mm }
import ./forecast { Forecast }
import ./plan { Plan, Removal, height_after, is_plan_for }
import ./site { Site }
import ./units { CubicMetres, Factor, Metres, Millimetres, VolumeUnits }

// Why a top-up can't go on.
pub type Obstacle =
  | short_of_sand(VolumeUnits)  // how much more it needs
  | too_weak(Factor)            // the safety factor that it would have

pub type Work =
  | remove(Metres)
  | top_up(Metres)
  | leave
  | held_back(top_up_m: Metres, obstacles: List<Obstacle>)  // so the fill is left as it is

// How far the ground sinks, which the fill's height has to allow for.
pub data Allowance {
  day: Size,  // the removal's, whose morning has the next two figures
  settlement_mm: Millimetres,
  still_to_come_mm: Millimetres,
  plate_lead_mm: Millimetres,
}

// Both heights are of all the fill: what the level needs, and what there is once the work is done.
pub data Levelling {
  level_m: Metres,
  allowance: Allowance,
  needed_m: Metres,
  work: Work,
  height_m: Metres,
}

// How far the ground has sunk by a morning, in tenths of a millimetre. With a plate, that's what it
// last showed, and then what's forecast from that day on.
spec fn sunk_by(site: Site, plan: Plan, morning: Forecast) -> Int {
  require is_plan_for(site, plan)

  plate = site.latest_plate() else return morning.settlement_mm.units
  when_read = plan.forecasts[site.calendar.day_of(plate.date)]
  plate.settled_mm.units + (morning.settlement_mm.units - when_read.settlement_mm.units)
}

// Where the top of this much fill would end up, in tenths of a millimetre above the original
// ground, if the final load went on that morning.
spec fn final_top(site: Site, plan: Plan, morning: Forecast, height_mm: Int) -> Int {
  require is_plan_for(site, plan)

  10 * height_mm - sunk_by(site, plan, morning) - morning.still_to_come_mm.units
}

// Whether this is the least fill, in whole millimetres, whose top ends up at the level or above,
// going by the removal's morning.
pub spec fn is_needed_height(site: Site, plan: Plan, height_mm: Int) -> Bool {
  require is_plan_for(site, plan)

  site.finished_level_m is some(level_m)
    and plan.removal?.morning is some(morning)
    and final_top(site, plan, morning, height_mm - 1) < 10 * level_m.units
    and final_top(site, plan, morning, height_mm) >= 10 * level_m.units
}

// Whether these are all that keeps the fill from being raised to a height, with the right figures.
spec fn are_obstacles_to(site: Site, height_mm: Int, morning: Forecast, found: [Obstacle]) -> Bool {
  found.any(obstacle => obstacle is :short_of_sand(_)) == not fits_the_sand(site.fill, height_mm)
    and found.any(obstacle => obstacle is :too_weak(_))
      == not is_carried(site.fill, height_mm, morning.strength_kpa)
    and every obstacle in found {
      match obstacle {
        :short_of_sand(missing) =>
          site.fill.sand_m3.units + missing == site.fill.area_m2.units * height_mm
        :too_weak(factor) => is_safety_factor(site.fill, height_mm, morning.strength_kpa, factor)
      }
    }
}

// How far the latest plate reading is ahead of its forecast, or 0 without one.
fn plate_lead_mm(site: Site, plan: Plan) -> Millimetres {
  proved require is_plan_for(site, plan)

  // So a plate never lowers the height that's needed.
  claim result >= 0

  plate = site.latest_plate() else return 0
  plate.settled_mm - plan.forecast_mm(site, plate)
}

fn needed_height_m(level_m: Metres, allowance: Allowance) -> Metres {
  sinking_mm = allowance.settlement_mm + allowance.still_to_come_mm + allowance.plate_lead_mm
  level_m + Metres.units(sinking_mm.units.ceil_div(10))
}

// A top-up is fill like any other, so it needs the sand and the strength that a lift does.
fn obstacles_to(site: Site, height_m: Metres, morning: Forecast) -> List<Obstacle> {
  claim are_obstacles_to(site, height_m.units, morning, result)

  var obstacles = List<Obstacle>()
  if not site.fill.has_sand_for(height_m) {
    obstacles.push(:short_of_sand(site.fill.sand_missing_for(height_m)))
  }

  if not site.fill.is_safe(height_m, morning.strength_kpa) {
    obstacles.push(:too_weak(site.fill.safety_at(height_m, morning.strength_kpa)))
  }

  obstacles
}

// This is none without a finished level, or without a removal date.
pub fn level_fill(site: Site, plan: Plan) -> Levelling? {
  proved require is_plan_for(site, plan)

  claim (result is none) == (site.finished_level_m is none or plan.removal is none)

  // The work takes the lifts to the height that's given.
  claim if result is some(done) {
    spec change = done.height_m.units - lifts_mm(site.fill, plan.stages.size)
    match done.work {
      :remove(thickness_m) => thickness_m > 0 and change == -thickness_m.units
      :top_up(thickness_m) => thickness_m > 0 and change == thickness_m.units
      :leave | :held_back(_, _) => change == 0
    }
  }

  // That's the height that the level needs, unless something really keeps the top-up off.
  claim if result is some(done) and plan.removal?.morning is some(morning) {
    site.finished_level_m == done.level_m
      and is_needed_height(site, plan, done.needed_m.units)
      and if done.work is :held_back(top_up_m, obstacles) {
        top_up_m > 0
          and lifts_mm(site.fill, plan.stages.size) + top_up_m.units == done.needed_m.units
          and not obstacles.is_empty()
          and are_obstacles_to(site, done.needed_m.units, morning, obstacles)
      } else {
        done.height_m == done.needed_m
      }
  }

  // Builders who take off what they're told to never end up below the finished level.
  claim if result?.work is some(:remove(thickness_m)) and site.finished_level_m is some(level_m) {
    spec height = lifts_mm(site.fill, plan.stages.size) - thickness_m.units
    plan.removal?.morning is some(morning)
      and final_top(site, plan, morning, height) >= 10 * level_m.units
  }

  // Those who add what they're told to have the sand for it, and that morning's clay carries it.
  claim if result?.work is some(:top_up(thickness_m)) {
    spec height = lifts_mm(site.fill, plan.stages.size) + thickness_m.units
    fits_the_sand(site.fill, height)
      and plan.removal?.morning is some(morning)
      and is_carried(site.fill, height, morning.strength_kpa)
  }

  level_m = try site.finished_level_m
  Removal { day, morning, .. } = try plan.removal
  allowance = Allowance {
    day,
    settlement_mm: morning.settlement_mm,
    still_to_come_mm: morning.still_to_come_mm,
    plate_lead_mm: plate_lead_mm(site, plan),
  }

  lifts_m = height_after(plan.stages)
  needed_m = needed_height_m(level_m, allowance)
  if needed_m <= lifts_m {
    work: Work = if needed_m == lifts_m { :leave } else { :remove(lifts_m - needed_m) }
    return Levelling { level_m, allowance, needed_m, work, height_m: needed_m }
  }

  obstacles = obstacles_to(site, needed_m, morning)
  top_up_m = needed_m - lifts_m
  if obstacles.is_empty() {
    Levelling { level_m, allowance, needed_m, work: :top_up(top_up_m), height_m: needed_m }
  } else {
    Levelling {
      level_m,
      allowance,
      needed_m,
      work: :held_back(top_up_m, obstacles),
      height_m: lifts_m,
    }
  }
}

// The lifts' sand and any top-up's. Nothing is taken back for sand that comes off.
pub fn sand_used_m3(site: Site, plan: Plan) -> CubicMetres {
  proved require is_plan_for(site, plan)

  claim result <= site.fill.sand_m3
  claim result.units
    == site.fill.area_m2.units * (
      lifts_mm(site.fill, plan.stages.size)
        + if level_fill(site, plan)?.work is some(:top_up(added_m)) { added_m.units } else { 0 }
    )

  lifts_m = height_after(plan.stages)
  site.fill.sand_for(max(lifts_m, level_fill(site, plan)?.height_m else lifts_m))
}
