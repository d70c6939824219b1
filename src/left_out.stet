// Explains the lifts that a plan leaves out. It only reads the plan, so it moves no lift and no
// date.
import ./fill { fits_the_sand, is_carried, is_safety_factor, lifts_mm }
import ./forecast { best_strength_kpa }
import ./plan { Plan, height_after, is_plan_for, last_morning_of, may_go_on, ready_day }
import ./site { Site }
import ./units { Factor, Metres, VolumeUnits }

// Why the engineer's last lifts aren't in a plan.
pub type LeftOut =
  | not_needed
  | short_of_sand(VolumeUnits)  // how much more the next lift needs
  | too_weak(Factor)            // the safety factor that the next lift would have on the deadline
  | gap_too_long                // the gap alone kept the next lift off on some working day
  | out_of_days

// Whether the first lift that's left out could have gone on after the one before, but for the gap.
spec fn has_day_without_gap(site: Site, plan: Plan) -> Bool {
  plan.stages.last() is some(before) and any day in before.day + 1..plan.forecasts.size {
    may_go_on(site, plan.stages.size, day, plan.forecasts[day])
  }
}

// Whether a reason is true of the first lift that's left out.
spec fn is_true_reason(site: Site, plan: Plan, reason: LeftOut) -> Bool {
  require is_plan_for(site, plan), plan.stages.size < site.fill.lifts_m.size

  lift = plan.stages.size
  height = lifts_mm(site.fill, lift + 1)
  last = last_morning_of(plan)
  match reason {
    :not_needed => plan.removal is not none
    :short_of_sand(missing) =>
      missing > 0 and site.fill.sand_m3.units + missing == site.fill.area_m2.units * height
    :too_weak(factor) => plan.removal is none
      and is_safety_factor(site.fill, height, last.strength_kpa, factor)
      and factor < site.fill.safety_factor
    :gap_too_long => plan.removal is none and has_day_without_gap(site, plan)
    :out_of_days => plan.removal is none
      and is_carried(site.fill, height, last.strength_kpa)
      and not has_day_without_gap(site, plan)
      and (site.calendar.deadline_day() < ready_day(site.fill, plan.stages, lift)
        or not site.calendar.is_working_day(site.calendar.deadline_day()))
  }
}

// Whether the clay would carry this much fill on some working day after the plan's last lift, from
// today on.
fn has_safe_day_after_last_lift(site: Site, plan: Plan, height_m: Metres) -> Bool {
  last = plan.stages.last() else return false
  for day in max(last.day + 1, site.today())..plan.forecasts.size {
    strength = plan.forecasts[day].strength_kpa
    if site.calendar.is_working_day(day) and site.fill.is_safe(height_m, strength) { return true }
  }

  false
}

// This is none if every lift goes on.
pub fn why_left_out(site: Site, plan: Plan) -> LeftOut? {
  proved require is_plan_for(site, plan)

  claim (result is none) == (plan.stages.size == site.fill.lifts_m.size)
  claim if result is some(reason) { is_true_reason(site, plan, reason) }

  // Whatever else is true, missing sand is never kept from the builders.
  claim if plan.stages.size < site.fill.lifts_m.size
      and not fits_the_sand(site.fill, lifts_mm(site.fill, plan.stages.size + 1)) {
    result is some(:short_of_sand(_))
  }

  height_m = height_after(plan.stages) + try site.fill.lifts_m.get(plan.stages.size)
  strength = plan.last_morning().strength_kpa

  // The sand comes first, since a shortage can delay a target that's still reached.
  if not site.fill.has_sand_for(height_m) {
    :short_of_sand(site.fill.sand_missing_for(height_m))
  } else if plan.removal is not none {
    :not_needed
  } else if not site.fill.is_safe(height_m, strength) {
    :too_weak(site.fill.safety_at(height_m, strength))
  } else if has_safe_day_after_last_lift(site, plan, height_m) {
    :gap_too_long
  } else {
    :out_of_days
  }
}

// If the clay could never carry the first lift that's left out, this is its safety factor at best.
pub fn never_carried(site: Site, plan: Plan) -> Factor? {
  proved require is_plan_for(site, plan)

  claim if plan.stages.size == site.fill.lifts_m.size {
    result is none
  } else {
    spec height = lifts_mm(site.fill, plan.stages.size + 1)
    spec best = best_strength_kpa(site, height_after(plan.stages))
    (result is none) == is_carried(site.fill, height, best)
      and if result is some(factor) { is_safety_factor(site.fill, height, best, factor) }
  }

  height_m = height_after(plan.stages) + try site.fill.lifts_m.get(plan.stages.size)
  strength = best_strength_kpa(site, height_after(plan.stages))
  if site.fill.is_safe(height_m, strength) { none } else { site.fill.safety_at(height_m, strength) }
}
