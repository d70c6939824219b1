import ./calendar { Weekday }
import ./drains { Drains }
import ./layered_theory {
  Load, allowed_credit_kpa, allowed_error_kpa, exact_ground, highest_gain, settlement_mm_per_kpa,
}
import ./record { Record }
import ./samples { SampleRecord, SampleSoil, as_of, on, slowed, small_site }
import ./site { read }
import ./soil { Layer, Soil }
import ./theory { share_on_water, share_settled, time_factor }

fn Plan.stage_days(self) -> List<Int> { @stages.map(stage => Int(stage.day)) }

// By Terzaghi's series, the clay has the 14.59 kPa that the third lift needs on day 27, and passes
// 200 mm on day 60.
test "lifts wait for a working day, and then for the clay" {
  plan = make(small_site())
  expect plan.stage_days() == [0, 2, 27]
  expect plan.stages.map(stage => stage.height_m) == [1, 2, 3]
  expect plan.removal?.day == 60
  expect plan.left_out(small_site()) is none
}

test "a forecast is of the morning, before that day's lift" {
  forecasts = make(small_site()).forecasts
  expect forecasts[0] == Forecast {
    strength_kpa: 10,
    settlement_mm: 0,
    fill_m: 0,
    water_pressure_kpa: 0,
    still_to_come_mm: 200,
  }

  expect forecasts[27].fill_m == 2
  expect forecasts[28].fill_m == 3
}

test "the figures that decide the plan are rounded down" {
  var ground = Ground(small_site().soil)
  ground.raise_load_to(40.0)
  for _ in 0..60 {
    ground.pass_day()
    forecast = forecast_from(small_site(), ground, 2)
    expect 0.0 <= ground.strength_kpa() - F64(forecast.strength_kpa) < 0.01
    expect 0.0 <= ground.settlement_m() * 1000.0 - F64(forecast.settlement_mm) < 0.1
  }
}

test "holidays and the gap between lifts delay them" {
  var site = small_site()
  site.calendar.holidays.add(on("2027-02-18"))
  site.fill.min_gap_days = 6
  expect make(site).stage_days()[..2] == [2, 9]
}

test "a target that's reached on the deadline counts, and one a day later doesn't" {
  var site = small_site()
  site.calendar.deadline = on("2027-04-19")
  expect make(site).removal?.day == 60

  site.calendar.deadline = on("2027-04-18")
  expect make(site).removal is none
}

test "a target that's reached on a Friday deadline gives the Saturday" {
  var site = small_site()
  site.target_settlement_mm = 196
  site.calendar.deadline = on("2027-04-16")
  plan = make(site)
  expect plan.forecasts.size - 1 == 57
  expect plan.removal?.day == 58
}

test "the removal has its own morning's forecast, even if the forecasts stop before it" {
  var site = small_site()
  whole = make(site)
  expect whole.removal?.morning == whole.forecasts[60]

  site.target_settlement_mm = 196
  site.calendar.holidays.add(on("2027-04-17"))
  plan = make(site)
  expect plan.last_day() == 57 and plan.removal?.day == 59
  expect plan.removal?.morning == whole.forecasts[59]

  site.calendar.deadline = on("2027-04-15")
  expect make(site).removal is none
}

test "a lift that's short of sand is left out, and so is a smaller one after it" {
  var site = small_site()
  site.fill.lifts_m = [1, 1, 1, 0.1]
  site.fill.sand_m3 = 299.99
  plan = make(site)
  expect plan.stage_days() == [0, 2]
  expect plan.removal is none
  expect plan.left_out(site) == :short_of_sand(0.01)
}

test "a shortage of sand is the reason, even if the target is reached without that lift" {
  var site = small_site()
  site.fill.sand_m3 = 299.99
  site.target_settlement_mm = 150
  plan = make(site)
  expect plan.removal is not none
  expect plan.left_out(site) == :short_of_sand(0.01)
}

test "nothing goes on if the first lift is too heavy" {
  var site = small_site()
  site.fill.lifts_m = [2.1, 0.1]
  plan = make(site)
  expect plan.stages.is_empty() and plan.removal is none
  expect plan.left_out(site) == :too_weak(1.22)
}

test "the clay's best strength is that of the layer that ends weakest, under the earlier lifts" {
  var site = small_site()
  site.fill.lifts_m = [2.1]
  expect make(site).never_carried(site) == 1.22

  // Under the first lift, the soft clay would reach 20 kPa, and this layer stays at 12.
  site.soil.layers.push(Layer { ..site.soil.layers[0], strength_kpa: 12.0, strength_gain: 0.0 })
  site.fill.lifts_m = [2, 1]
  expect make(site).never_carried(site) == 1.02
}

// In floats, 9 + 0.18 × 30 is just under 14.4, but the solver gets to 14.4, which carries 2.96 m.
test "a lift that a longer wait gets on, by a hair, isn't said to be beyond the clay" {
  var site = small_site()
  site.soil.layers[0] = Layer {
    thickness_m: 0.5,
    mv_m2_per_mn: 0.2,
    cv_m2_per_year: 300.0,
    strength_kpa: 9.0,
    strength_gain: 0.18,
  }

  site.fill.lifts_m = [1.5, 1.46]
  expect make(site).stages.size == 2

  site.calendar.deadline = site.calendar.start
  expect make(site).never_carried(site) is none

  site.fill.lifts_m = [1.5, 1.461]
  expect make(site).never_carried(site) == 1.24
}

test "a lift can run out of working days" {
  var site = small_site()
  site.calendar.deadline = on("2027-02-19")
  expect make(site).left_out(site) == :out_of_days
}

// The clay can first carry lift 2 on day 26, which is Tuesday 2027-03-16.
test "the gap isn't blamed for working days on which the clay was too weak anyway" {
  var site = small_site()
  site.fill.lifts_m = [2, 1]
  site.fill.min_gap_days = Int.max_value()
  site.calendar.weekend = [:tuesday]
  site.calendar.deadline = on("2027-03-17")
  expect make(site).left_out(site) == :gap_too_long

  site.calendar.deadline = on("2027-03-16")
  expect make(site).left_out(site) == :out_of_days
}

test "no more fill goes on once the target is reached" {
  var site = small_site()
  site.target_settlement_mm = 50
  plan = make(site)
  expect plan.stage_days() == [0, 2]
  expect plan.removal is not none
  expect plan.left_out(site) == :not_needed
}

test "nothing is planned before today, and days still count from the start" {
  var site = small_site()
  site.record = Record { today: on("2027-02-26"), lift_dates: [] }  // a Friday
  expect make(site).stage_days()[..2] == [9, 10]
}

test "a record that begins on the start changes no plan" {
  var site = small_site()
  site.record = Record { today: site.calendar.start, lift_dates: [] }
  expect make(site) == make(small_site())
}

test "if today is the deadline and a day off, no day is left for the first lift" {
  var site = small_site()
  site.calendar.deadline = on("2027-02-26")
  site.record = Record { today: site.calendar.deadline, lift_dates: [] }
  plan = make(site)
  expect plan.stages.is_empty() and plan.left_out(site) == :out_of_days
}

// Day 1 is a Friday, and the clay can't carry the third lift until day 27.
test "recorded lifts are facts, even on a day off, inside the gap or unsafe" {
  var site = as_of(small_site(), 4, [1, 2, 3])
  site.fill.min_gap_days = 10
  plan = make(site)
  expect plan.stage_days() == [1, 2, 3]
  expect plan.forecasts[3].fill_m == 2 and plan.forecasts[4].fill_m == 3
}

test "the gap is counted from the last real lift" {
  var site = as_of(small_site(), 5, [3])
  site.fill.min_gap_days = 7
  expect make(site).stage_days()[..2] == [3, 10]
}

test "work that has followed the plan leaves it as it was" {
  (today, lift_days): (Int, List<Int>) = each((1, [0]), (27, [0, 2]), (60, [0, 2, 27]))
  expect make(as_of(small_site(), today, lift_days)) == make(small_site())
}

// Day 64 is a Friday.
test "if the target was reached before today, the fill comes off on the next working day" {
  plan = make(as_of(small_site(), 64, [0, 2, 27]))
  expect plan.removal?.target_day == 60 and plan.last_day() == 64 and plan.removal?.day == 65
}

test "a lift that went on after the target was reached counts, and no more are planned" {
  var site = as_of(small_site(), 50, [0, 40])
  site.target_settlement_mm = 20
  plan = make(site)
  expect plan.removal?.target_day is some(day) and day < 40
  expect plan.stage_days() == [0, 40] and plan.left_out(site) == :not_needed
}

test "the gap isn't blamed for working days before today" {
  var site = small_site()
  site.fill.min_gap_days = 100
  site.calendar.deadline = on("2027-02-26")  // a Friday
  site = as_of(site, 7, [0])
  expect make(site).left_out(site) == :gap_too_long

  site = as_of(site, 8, [0])
  expect make(site).left_out(site) == :out_of_days
}

// The morning of day 20 under one lift, if cv had been entered at this percentage.
fn settled_at(percent: Int) -> Millimetres {
  site = Site { ..small_site(), soil: slowed(small_site().soil, percent) }
  make(as_of(site, 20, [0])).forecasts[20].settlement_mm
}

fn pace_for(settled_mm: Millimetres) -> Int {
  make(as_of(small_site(), 25, [0], [(20, settled_mm)])).pace
}

test "the pace is the highest at which the printed settlement isn't above the plate's" {
  percent = each(2, 50, 100)
  expect pace_for(settled_at(percent)) == percent
  expect pace_for(settled_at(percent) - 0.1) == percent - 1
}

test "the pace is never above 100, nor below 1" {
  expect pace_for(1_000_000) == 100
  expect pace_for(settled_at(1)) == 1
  expect pace_for(settled_at(1) - 0.1) fails NoPaceFits {}
}

test "only the latest reading sets the pace, and a lift on its day or after doesn't count" {
  plate: List<(Int, Millimetres)> = [(5, each(0, 1000)), (20, settled_at(50))]
  expect make(as_of(small_site(), 25, [0, 20, 22], plate)).pace == 50
}

test "a reading of nothing, before any lift, leaves the full pace" {
  expect make(as_of(small_site(), 5, [3], [(each(0, 3), 0)])).pace == 100
}

test "a reading that's taken after the forecast has reached the target still sets the pace" {
  plan = make(as_of(small_site(), 100, [0, 2, 27], [(100, 150)]))
  expect plan.pace < 100 and plan.forecasts[100].settlement_mm <= 150
  expect plan.removal is none
}

// The plan if the engineer had entered cv and ch at this percentage, and no plate readings.
fn entered_at(take site: Site, percent: Int) -> Plan {
  site.soil = slowed(site.soil, percent)
  site.record = site.record.map(record => Record { ..record, plate: [] })
  make(site)
}

test "any plan is as if its pace had been entered, and one more percent would pass the plate" (
  sample: SampleRecord,
) {
  site = sample.site()
  plan = make(site)
  expect Plan { ..plan, pace: 100 } == entered_at(site, plan.pace)
  if plan.pace == 100 { return }

  plate = site.latest_plate() else panic("only a reading slows the pace")
  faster = entered_at(site, plan.pace + 1)
  expect faster.forecasts[site.calendar.day_of(plate.date)].settlement_mm > plate.settled_mm
}

type Quarters = Int where 1 <= it <= 8
type Percent = Int where 1 <= it <= 100

// The proofs stop short of this, and it's what makes "could never carry" true.
test "in any soil, no morning's strength is above the best for its fill" (
  soil: Soil,
  lift: Percent,
) {
  var site = small_site()
  site.fill.lifts_m = [Metres.units(lift * 20)]
  if not soil.keeps_thickness_under(50.0) { return }  // A site like this is refused as it's read.

  site.soil = soil
  site.calendar.deadline = on("2027-03-18")
  site.target_settlement_mm = 1_000_000
  for forecast in make(site).forecasts {
    expect forecast.strength_kpa <= best_strength_kpa(site, forecast.fill_m)
  }
}

// The proofs take the solver as given. This checks its forecasts, by adding up Terzaghi's series
// for each lift that the plan puts on.
test "the forecasts are those of the ground under the plan's own lifts" (
  lifts: [Quarters; 4],
  cv: Percent,
  target: Percent,
  day_off: Weekday,
) {
  var site = small_site()
  site.soil.layers[0].cv_m2_per_year = F64(cv)
  site.fill.lifts_m = lifts.map(quarters => Metres.units(quarters * 250))
  site.fill.sand_m3 = 500
  site.calendar.weekend = [day_off]
  site.target_settlement_mm = Millimetres(target * 4)
  plan = make(site)
  expect plan.stages.size >= 1

  for day, forecast in plan.forecasts {
    var settlement = 0.0, strength = 10.0, load = 0.0
    for lift, stage in plan.stages {
      if stage.day >= day { break }
      added = 5.0 * F64(lifts[lift])
      time = time_factor(F64(cv), 2.0, day - stage.day)
      settlement += 4.0 * added * share_settled(time)
      strength += 0.25 * added * (1.0 - share_on_water(time))
      load += added
    }

    // Each is within 0.5% of all that the load will do, apart from being rounded down.
    expect F64(forecast.settlement_mm).is_near(settlement, 0.1 + 0.005 * 4.0 * load)
    expect F64(forecast.strength_kpa).is_near(strength, 0.01 + 0.005 * 0.25 * load)
    expect F64(forecast.water_pressure_kpa)
      .is_near(load - (strength - 10.0) / 0.25, 0.01 + 0.005 * load)
  }
}

// Compares a morning's forecast with the exact solution under the lifts that went on before it.
fn expect_exact_forecast(site: Site, plan: Plan, day: Int) {
  var loads = List<Load>()
  for lift, stage in plan.stages {
    kpa = F64(site.fill.lifts_m[lift]) * F64(site.fill.unit_weight_kn_m3)
    if stage.day < day { loads.push(Load { kpa, days: day - stage.day }) }
  }

  forecast = plan.forecasts[day]
  expect forecast.fill_m == site.fill.lifts_m[..loads.size].sum()

  // Each figure also has room for being rounded.
  exact = exact_ground(site.soil, loads)
  error_kpa = allowed_error_kpa(loads)
  error_mm = 0.1 + error_kpa * settlement_mm_per_kpa(site.soil)
  expect F64(forecast.settlement_mm).is_near(exact.settlement_mm, error_mm)
  expect F64(forecast.water_pressure_kpa).is_near(exact.water_pressure_kpa, 0.01 + error_kpa)
  expect F64(forecast.strength_kpa)
    .is_near(exact.strength_kpa, 0.01 + error_kpa * highest_gain(site.soil))
  expect F64(forecast.strength_kpa)
    <= exact.strength_kpa + 1e-9 + allowed_credit_kpa(loads) * highest_gain(site.soil)

  // While the fill is no heavier than the final load, no depth has been squeezed extra.
  if loads.sum(load => load.kpa) <= F64(site.final_load_kpa) {
    final_mm = F64(site.final_load_kpa) * settlement_mm_per_kpa(site.soil)
    expect F64(forecast.still_to_come_mm).is_near(final_mm - exact.settlement_mm, error_mm)
  }
}

// These are the mornings that decide the plan, and those on which a lift first shows.
fn expect_exact_forecasts(site: Site, plan: Plan) {
  for stage in plan.stages {
    expect_exact_forecast(site, plan, stage.day)
    expect_exact_forecast(site, plan, min(stage.day + 1, plan.last_day()))
  }

  expect_exact_forecast(site, plan, plan.last_day())
}

type OneToEight = Int where 1 <= it <= 8

test "with layers and drains, the forecasts are those of the plan's own lifts" (
  sample: SampleSoil,
  lifts: [OneToEight; 4],
  gap: OneToEight,
  target: Percent,
) {
  var site = small_site()
  site.soil = sample.soil()
  site.fill.lifts_m = lifts.map(fifths => Metres.units(fifths * 200))
  site.fill.sand_m3 = 1000
  site.fill.min_gap_days = gap
  site.calendar.deadline = on("2027-04-18")
  site.target_settlement_mm = Millimetres(target * 20)
  plan = make(site)
  expect plan.stages.size >= 1
  expect_exact_forecasts(site, plan)
}

test "with a record, they're those of the real lifts too, at the plate's pace" (
  sample: SampleRecord,
) {
  site = sample.site()
  plan = make(site)
  expect_exact_forecasts(Site { ..site, soil: slowed(site.soil, plan.pace) }, plan)
}

// The deep clay gives up its water through a skin a few centimetres thick, and that water holds up
// the pressure in the silt.
test "on weak silt over deep clay, a lift waits until theory says that it's safe" {
  silt = Layer {
    thickness_m: 1.5,
    mv_m2_per_mn: 0.2,
    cv_m2_per_year: 20.0,
    strength_kpa: 9.0,
    strength_gain: 0.3,
  }

  clay = Layer {
    thickness_m: 30,
    mv_m2_per_mn: 1.3,
    cv_m2_per_year: 0.3,
    strength_kpa: 25.0,
    strength_gain: 0.25,
  }

  var site = small_site()
  site.soil.layers = [silt, clay]
  site.fill.lifts_m = [1.5, 0.8]
  [0, day] = make(site).stage_days() else panic("both lifts go on")

  // The first lift weighs 30 kPa, and both weigh 46.
  strength_kpa = exact_ground(site.soil, [Load { kpa: 30.0, days: day }]).strength_kpa
  expect 5.14 * strength_kpa / 46.0 >= 1.25
  expect day == 14
}

// The ground settles less than a millimetre a day by then, so a slight error is enough to gain one.
test "on deep clay with square drains, the fill stays on until theory reaches the target" {
  var site = small_site()
  site.soil.layers[0].thickness_m = 30
  site.soil.layers[0].cv_m2_per_year = 1.0
  site.soil.drains = Drains {
    pattern: :square,
    spacing_m: 1.5,
    diameter_m: 0.06,
    depth_m: 30,
    smear_diameter_ratio: 2.0,
    smear_permeability_ratio: 2.0,
  }

  site.fill.lifts_m = [2]
  site.calendar.weekend = []
  site.calendar.deadline = on("2028-12-31")
  site.target_settlement_mm = 820
  day = make(site).removal?.day else panic("the target is reached")
  expect exact_ground(site.soil, [Load { kpa: 40.0, days: day }]).settlement_mm >= 820.0
}

const example: Str = embed "../examples/factory.json"

test "the example's forecasts are exact, with either pattern, and with drains that stop short" {
  pattern = each("triangular", "square")
  depth = each("12", "6.5")
  site =
    read(example.replace("triangular", pattern).replace(`"depth_m": 12`, "\"depth_m\": {depth}"))
  plan = make(site)
  expect plan.stages.size >= 2
  expect_exact_forecasts(site, plan)
}
