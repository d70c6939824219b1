import ./calendar { Weekday }
import ./samples { on, small_site }
import ./theory { share_on_water, share_settled, time_factor }

fn Plan.stage_days(self) -> List<Int> { @stages.map(stage => Int(stage.day)) }

// By Terzaghi's series, the clay has the 14.59 kPa that the third lift needs on day 27, and passes
// 200 mm on day 60.
test "lifts wait for a working day, and then for the clay" {
  plan = make(small_site())
  expect plan.stage_days() == [0, 2, 27]
  expect plan.stages.map(stage => stage.height_m) == [1, 2, 3]
  expect plan.removal_day == 60
  expect plan.left_out(small_site()) is none
}

test "a reading is of the morning, before that day's lift" {
  readings = make(small_site()).readings
  expect readings[0] == Reading {
    strength_kpa: 10,
    settlement_mm: 0,
    fill_m: 0,
    water_pressure_kpa: 0,
    still_to_come_mm: 200,
  }

  expect readings[27].fill_m == 2
  expect readings[28].fill_m == 3
}

test "holidays and the gap between lifts delay them" {
  var site = small_site()
  site.calendar.holidays.add(on("2027-02-18"))
  site.fill.min_gap_days = 6
  expect make(site).stage_days()[..2] == [2, 9]
}

test "a target that's reached on the deadline counts, and one a day later doesn't" {
  var site = small_site()
  site.calendar.deadline = on("2027-04-19")
  expect make(site).removal_day == 60

  site.calendar.deadline = on("2027-04-18")
  expect make(site).removal_day is none
}

test "a target that's reached on a Friday deadline gives the Saturday" {
  var site = small_site()
  site.target_settlement_mm = 196
  site.calendar.deadline = on("2027-04-16")
  plan = make(site)
  expect plan.readings.size - 1 == 57
  expect plan.removal_day == 58
}

test "a lift that's short of sand is left out, and so is a smaller one after it" {
  var site = small_site()
  site.fill.lifts_m = [1, 1, 1, 0.1]
  site.fill.sand_m3 = 299.99
  plan = make(site)
  expect plan.stage_days() == [0, 2]
  expect plan.removal_day is none
  expect plan.left_out(site) == :short_of_sand(0.01)
}

test "nothing goes on if the first lift is too heavy" {
  var site = small_site()
  site.fill.lifts_m = [2.1, 0.1]
  plan = make(site)
  expect plan.stages.is_empty() and plan.removal_day is none
  expect plan.left_out(site) == :too_weak(1.22)
}

test "a lift can run out of working days" {
  var site = small_site()
  site.calendar.deadline = on("2027-02-19")
  expect make(site).left_out(site) == :out_of_days
}

test "no more fill goes on once the target is reached" {
  var site = small_site()
  site.target_settlement_mm = 50
  plan = make(site)
  expect plan.stage_days() == [0, 2]
  expect plan.removal_day is not none
  expect plan.left_out(site) == :not_needed
}

type Quarters = Int where 1 <= it <= 8
type Percent = Int where 1 <= it <= 100

// The proofs take the readings as given. This checks them, by adding up Terzaghi's series for each
// lift that the plan puts on.
test "the readings are those of the ground under the plan's own lifts" (
  lifts: [Quarters; 4],
  cv: Percent,
  target: Percent,
  day_off: Weekday,
) {
  var site = small_site()
  site.soil.layers[0].cv_m2_per_year = F64(cv)
  site.fill.lifts_m = lifts.map(quarters => Metres.units(quarters * 250))
  site.fill.sand_m3 = 500
  site.calendar.weekend = [day_off]
  site.target_settlement_mm = Millimetres(target * 4)
  plan = make(site)
  expect plan.stages.size >= 1

  for day, reading in plan.readings {
    var settlement = 0.0, strength = 10.0, load = 0.0
    for lift, stage in plan.stages {
      if stage.day >= day { break }
      added = 5.0 * F64(lifts[lift])
      time = time_factor(F64(cv), 2.0, day - stage.day)
      settlement += 4.0 * added * share_settled(time)
      strength += 0.25 * added * (1.0 - share_on_water(time))
      load += added
    }

    // Each is within 0.5% of all that the load will do, apart from being rounded down.
    expect F64(reading.settlement_mm).is_near(settlement, 0.1 + 0.005 * 4.0 * load)
    expect F64(reading.strength_kpa).is_near(strength, 0.01 + 0.005 * 0.25 * load)
    expect F64(reading.water_pressure_kpa)
      .is_near(load - (strength - 10.0) / 0.25, 0.01 + 0.005 * load)
  }
}
