// Brings the fill to the finished level on the removal day. It only reads the plan, so it moves no
// lift and no date.
import ./fill { CubicMetres, Factor }
import ./plan { Plan, Reading, height_after }
import ./site { Site }
import ./soil { Metres }

// Why a top-up can't go on.
pub type Obstacle =
  // How much more it needs, in hundred-thousandths of a m³. No range limits how far the ground
  // sinks, so this may not fit in CubicMetres.
  | short_of_sand(i128)
  | too_weak(Factor)  // the safety factor that it would have

pub type Work =
  | remove(Metres)
  | top_up(Metres)
  | leave
  | held_back(top_up_m: Metres, obstacles: List<Obstacle>)  // so the fill is left as it is

// The height is that of all the fill, once the work is done.
pub data Levelling { level_m: Metres, work: Work, height_m: Metres }

fn needed_height_m(level_m: Metres, last: Reading) -> Metres {
  level_m + Metres.units((last.settlement_mm + last.still_to_come_mm).to_int(:up))
}

// A top-up is fill like any other, so it needs the sand and the strength that a lift does.
fn obstacles_to(site: Site, height_m: Metres, morning: Reading) -> List<Obstacle> {
  var obstacles = List<Obstacle>()
  missing = i128(site.fill.area_m2.units) * height_m.units - site.fill.sand_m3.units
  if missing > 0 { obstacles.push(:short_of_sand(missing)) }
  if not site.fill.is_safe(height_m, morning.strength_kpa) {
    obstacles.push(:too_weak(site.fill.safety_at(height_m, morning.strength_kpa)))
  }

  obstacles
}

// This is none without a finished level, or without a removal date.
pub fn level_fill(site: Site, plan: Plan) -> Levelling? {
  level_m = try site.finished_level_m
  morning = try plan.removal_reading
  lifts_m = height_after(plan.stages)
  needed_m = needed_height_m(level_m, plan.readings[plan.last_day()])
  if needed_m <= lifts_m {
    work: Work = if needed_m == lifts_m { :leave } else { :remove(lifts_m - needed_m) }
    return Levelling { level_m, work, height_m: needed_m }
  }

  obstacles = obstacles_to(site, needed_m, morning)
  if obstacles.is_empty() {
    Levelling { level_m, work: :top_up(needed_m - lifts_m), height_m: needed_m }
  } else {
    Levelling { level_m, work: :held_back(needed_m - lifts_m, obstacles), height_m: lifts_m }
  }
}

// The lifts' sand and any top-up's. Nothing is taken back for sand that comes off.
pub fn sand_used_m3(site: Site, plan: Plan) -> CubicMetres {
  lifts_m = height_after(plan.stages)
  site.fill.sand_for(max(lifts_m, level_fill(site, plan)?.height_m else lifts_m))
}
