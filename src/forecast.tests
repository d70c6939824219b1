import ./calendar { Weekday }
import ./drains { Drains, Pattern }
import ./example { example_site }
import ./layered_theory {
  Load, allowed_credit_kpa, allowed_error_kpa, exact_ground, highest_gain, settlement_mm_per_kpa,
}
import ./plan { Plan, make, stage_days }
import ./samples { SampleRecord, SampleSoil, on, slowed, small_site }
import ./soil { Layer, Soil }
import ./theory { share_on_water, share_settled, time_factor }

test "a forecast is of the morning, before that day's lift" {
  forecasts = make(small_site()).forecasts
  expect forecasts[0] == Forecast {
    strength_kpa: 10,
    settlement_mm: 0,
    fill_m: 0,
    water_pressure_kpa: 0,
    still_to_come_mm: 200,
  }

  expect forecasts[27].fill_m == 2
  expect forecasts[28].fill_m == 3
}

test "the figures that decide the plan are rounded down" {
  var ground = Ground(small_site().soil)
  ground.raise_load_to(40.0)
  for _ in 0..60 {
    ground.pass_day()
    forecast = forecast_from(small_site(), ground, 2)
    expect 0.0 <= ground.strength_kpa() - F64(forecast.strength_kpa) < 0.01
    expect 0.0 <= ground.settlement_m() * 1000.0 - F64(forecast.settlement_mm) < 0.1
  }
}

type Quarters = Int where 1 <= it <= 8
type Percent = Int where 1 <= it <= 100

// The proofs stop short of this, and it's what makes "could never carry" true.
test "in any soil, no morning's strength is above the best for its fill" (
  soil: Soil,
  lift: Percent,
) {
  var site = small_site()
  site.fill.lifts_m = [Metres.units(lift * 20)]
  if not soil.keeps_thickness_under(50.0) { return }  // A site like this is refused as it's read.

  site.soil = soil
  site.calendar.deadline = on("2027-03-18")
  site.target_settlement_mm = 1_000_000
  for forecast in make(site).forecasts {
    expect forecast.strength_kpa <= best_strength_kpa(site, forecast.fill_m)
  }
}

// The proofs take the solver as given. This checks its forecasts, by adding up Terzaghi's series
// for each lift that the plan puts on.
test "the forecasts are those of the ground under the plan's own lifts" (
  lifts: [Quarters; 4],
  cv: Percent,
  target: Percent,
  day_off: Weekday,
) {
  var site = small_site()
  site.soil.layers[0].cv_m2_per_year = F64(cv)
  site.fill.lifts_m = lifts.map(quarters => Metres.units(quarters * 250))
  site.fill.sand_m3 = 500
  site.calendar.weekend = [day_off]
  site.target_settlement_mm = Millimetres(target * 4)
  plan = make(site)
  expect plan.stages.size >= 1

  for day, forecast in plan.forecasts {
    var settlement = 0.0, strength = 10.0, load = 0.0
    for lift, stage in plan.stages {
      if stage.day >= day { break }
      added = 5.0 * F64(lifts[lift])
      time = time_factor(F64(cv), 2.0, day - stage.day)
      settlement += 4.0 * added * share_settled(time)
      strength += 0.25 * added * (1.0 - share_on_water(time))
      load += added
    }

    // Each is within 0.5% of all that the load will do, apart from being rounded down.
    expect F64(forecast.settlement_mm).is_near(settlement, 0.1 + 0.005 * 4.0 * load)
    expect F64(forecast.strength_kpa).is_near(strength, 0.01 + 0.005 * 0.25 * load)
    expect F64(forecast.water_pressure_kpa)
      .is_near(load - (strength - 10.0) / 0.25, 0.01 + 0.005 * load)
  }
}

// Compares a morning's forecast with the exact solution under the lifts that went on before it.
fn expect_exact_forecast(site: Site, plan: Plan, day: Int) {
  var loads = List<Load>()
  for lift, stage in plan.stages {
    kpa = F64(site.fill.lifts_m[lift]) * F64(site.fill.unit_weight_kn_m3)
    if stage.day < day { loads.push(Load { kpa, days: day - stage.day }) }
  }

  forecast = plan.forecasts[day]
  expect forecast.fill_m == site.fill.lifts_m[..loads.size].sum()

  // Each figure also has room for being rounded.
  exact = exact_ground(site.soil, loads)
  error_kpa = allowed_error_kpa(loads)
  error_mm = 0.1 + error_kpa * settlement_mm_per_kpa(site.soil)
  expect F64(forecast.settlement_mm).is_near(exact.settlement_mm, error_mm)
  expect F64(forecast.water_pressure_kpa).is_near(exact.water_pressure_kpa, 0.01 + error_kpa)
  expect F64(forecast.strength_kpa)
    .is_near(exact.strength_kpa, 0.01 + error_kpa * highest_gain(site.soil))
  expect F64(forecast.strength_kpa)
    <= exact.strength_kpa + 1e-9 + allowed_credit_kpa(loads) * highest_gain(site.soil)

  // While the fill is no heavier than the final load, no depth has been squeezed extra.
  if loads.sum(load => load.kpa) <= F64(site.final_load_kpa) {
    final_mm = F64(site.final_load_kpa) * settlement_mm_per_kpa(site.soil)
    expect F64(forecast.still_to_come_mm).is_near(final_mm - exact.settlement_mm, error_mm)
  }
}

// These are the mornings that decide the plan, and those on which a lift first shows.
fn expect_exact_forecasts(site: Site, plan: Plan) {
  for stage in plan.stages {
    expect_exact_forecast(site, plan, stage.day)
    expect_exact_forecast(site, plan, min(stage.day + 1, plan.last_day()))
  }

  expect_exact_forecast(site, plan, plan.last_day())
}

type OneToEight = Int where 1 <= it <= 8

test "with layers and drains, the forecasts are those of the plan's own lifts" (
  sample: SampleSoil,
  lifts: [OneToEight; 4],
  gap: OneToEight,
  target: Percent,
) {
  var site = small_site()
  site.soil = sample.soil()
  site.fill.lifts_m = lifts.map(fifths => Metres.units(fifths * 200))
  site.fill.sand_m3 = 1000
  site.fill.min_gap_days = gap
  site.calendar.deadline = on("2027-04-18")
  site.target_settlement_mm = Millimetres(target * 20)
  plan = make(site)
  expect plan.stages.size >= 1
  expect_exact_forecasts(site, plan)
}

test "with a record, the forecasts are those of the real lifts, at the plate's pace" (
  sample: SampleRecord,
) {
  site = sample.site()
  plan = make(site)
  expect_exact_forecasts(Site { ..site, soil: slowed(site.soil, plan.pace) }, plan)
}

// The deep clay gives up its water through a skin a few centimetres thick, and that water holds up
// the pressure in the silt.
test "on weak silt over deep clay, a lift waits until theory says that it's safe" {
  silt = Layer {
    thickness_m: 1.5,
    mv_m2_per_mn: 0.2,
    cv_m2_per_year: 20.0,
    strength_kpa: 9.0,
    strength_gain: 0.3,
  }

  clay = Layer {
    thickness_m: 30,
    mv_m2_per_mn: 1.3,
    cv_m2_per_year: 0.3,
    strength_kpa: 25.0,
    strength_gain: 0.25,
  }

  var site = small_site()
  site.soil.layers = [silt, clay]
  site.fill.lifts_m = [1.5, 0.8]
  [0, day] = stage_days(make(site)) else panic("both lifts go on")

  // The first lift weighs 30 kPa, and both weigh 46.
  strength_kpa = exact_ground(site.soil, [Load { kpa: 30.0, days: day }]).strength_kpa
  expect 5.14 * strength_kpa / 46.0 >= 1.25
  expect day == 14
}

// The ground settles less than a millimetre a day by then, so a slight error is enough to gain one.
test "on deep clay with square drains, the fill stays on until theory reaches the target" {
  var site = small_site()
  site.soil.layers[0].thickness_m = 30
  site.soil.layers[0].cv_m2_per_year = 1.0
  site.soil.drains = Drains {
    pattern: :square,
    spacing_m: 1.5,
    diameter_m: 0.06,
    depth_m: 30,
    smear_diameter_ratio: 2.0,
    smear_permeability_ratio: 2.0,
  }

  site.fill.lifts_m = [2]
  site.calendar.weekend = []
  site.calendar.deadline = on("2028-12-31")
  site.target_settlement_mm = 820
  day = make(site).removal?.day else panic("the target is reached")
  expect exact_ground(site.soil, [Load { kpa: 40.0, days: day }]).settlement_mm >= 820.0
}

test "the example's forecasts are exact, with either pattern, and with drains that stop short" {
  var site = example_site()
  edit drains = site.soil.drains else panic("the example has drains")
  drains.pattern = each(Pattern.all)
  drains.depth_m = each(12, 6.5)
  plan = make(site)
  expect plan.stages.size >= 2
  expect_exact_forecasts(site, plan)
}
