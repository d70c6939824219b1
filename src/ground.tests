import ./drains { Drains }
import ./layered_theory {
  Load, allowed_credit_kpa, allowed_error_kpa, exact_ground, highest_gain, settlement_mm_per_kpa,
}
import ./samples { SampleSoil, slowed }
import ./soil { Drainage }
import ./theory { share_left_by_drains, share_on_water, share_settled, time_factor }
import ./units { Length }

fn clay(thickness_m: Length, cv: F64, mv: F64 = 1.0) -> Layer {
  Layer {
    name: "clay",
    thickness_m,
    mv_m2_per_mn: mv,
    cv_m2_per_year: cv,
    strength_kpa: 10.0,
    strength_gain: 0.25,
  }
}

fn Ground.pass_days(edit self, days: Int) {
  for _ in 0..days { @pass_day() }
}

fn under_100_kpa(soil: Soil, days: Int, pace: Pace = 100) -> Ground {
  var ground = Ground(soil, pace)
  ground.raise_load_to(100.0)
  ground.pass_days(days)
  ground
}

test "the water takes all of a new load" {
  ground = under_100_kpa(Soil { layers: [clay(4, 2.0)], drainage: :top }, 0)
  expect ground.water_pressure_kpa() == 100.0
  expect ground.settlement_m() == 0.0
  expect ground.strength_kpa() == 10.0
}

test "one layer follows Terzaghi's series" {
  drainage = each(Drainage.all)
  cv = each(0.5, 8.0, 40.0)
  days = each(1, 10, 60, 200)
  ground = under_100_kpa(Soil { layers: [clay(4, cv)], drainage }, days)

  time = time_factor(cv, if drainage is :top { 4.0 } else { 2.0 }, days)
  expect (ground.settlement_m() / 0.4).is_near(share_settled(time), 0.002)
  expect ground.water_pressure_kpa().is_near(100.0 * share_on_water(time), 0.2)
  expect ground.strength_kpa().is_near(10.0 + 25.0 * (1.0 - share_on_water(time)), 0.05)
}

test "ground that drains within days lags theory by 1% on the first day" {
  soil = Soil { layers: [clay(4, 2500.0)], drainage: :top }
  expect exact_ground(soil, [Load { kpa: 100.0, days: 1 }]).water_pressure_kpa.is_near(44.31, 0.01)
  expect under_100_kpa(soil, 1).water_pressure_kpa().is_near(45.31, 0.01)
}

test "however fast a layer drains, it stays within the limit that the README gives" {
  doublings = each(0..12)
  days = each(1, 2, 4, 10)
  soil = Soil { layers: [clay(4, 50.0 * F64(2).powi(doublings))], drainage: :top }
  ground = under_100_kpa(soil, days)

  loads = [Load { kpa: 100.0, days }]
  exact = exact_ground(soil, loads)
  expect ground.water_pressure_kpa().is_near(exact.water_pressure_kpa, allowed_error_kpa(loads))
  expect (ground.settlement_m() * 1000.0).is_near(
    exact.settlement_mm,
    4.0 * allowed_error_kpa(loads),
  )
}

test "two loads add up, each from its own day" {
  var ground = under_100_kpa(Soil { layers: [clay(4, 8.0)], drainage: :top }, 50)
  ground.raise_load_to(150.0)
  ground.pass_days(30)

  first = 0.4 * share_settled(time_factor(8.0, 4.0, 80))
  second = 0.2 * share_settled(time_factor(8.0, 4.0, 30))
  expect ground.settlement_m().is_near(first + second, 0.001)
}

// Doubling a layer's thickness, halving mv and making cv four times as large changes neither how
// much water it holds nor how hard it is to cross.
test "unlike layers act as the one layer that they're equivalent to" {
  ground = under_100_kpa(Soil { layers: [clay(2, 8.0), clay(4, 32.0, 0.5)], drainage: :top }, 150)
  time = time_factor(8.0, 4.0, 150)
  expect (ground.settlement_m() / 0.4).is_near(share_settled(time), 0.002)
  expect ground.water_pressure_kpa().is_near(100.0 * share_on_water(time), 0.2)
}

test "a tight seam holds back the water below it" {
  seam = clay(0.1, 400.0, 1e-4)
  ground = under_100_kpa(Soil { layers: [seam, clay(4, 1e9)], drainage: :top }, 365)

  // The lower layer empties through the seam as a tank does through a pipe.
  rate_per_year = (400.0 * 1e-4 / 0.1) / 4.0
  expect ground.water_pressure_kpa().is_near(100.0 * (-rate_per_year).exp(), 0.05)
}

fn drains_to(depth_m: Length) -> Drains {
  Drains {
    pattern: :triangular,
    spacing_m: 1.5,
    diameter_m: 0.05,
    depth_m,
    smear_diameter_ratio: 1.0,
    smear_permeability_ratio: 1.0,
  }
}

test "flow to the drains and to the surface combine by Carrillo's rule" {
  ch: F64? = each(none, 6.0)
  days = each(5, 40, 150)
  layer = Layer { ..clay(4, 2.0), ch_m2_per_year: ch }
  drains = drains_to(each(4, 9))
  ground = under_100_kpa(Soil { layers: [layer], drainage: :top, drains }, days)

  time = time_factor(2.0, 4.0, days)
  left = share_left_by_drains(ch else 2.0, 1.5 * 1.05, 0.05, days)
  expect (ground.settlement_m() / 0.4).is_near(1.0 - (1.0 - share_settled(time)) * left, 0.002)
  expect ground.water_pressure_kpa().is_near(100.0 * share_on_water(time) * left, 0.2)
}

test "clay below the drains has only its own vertical flow" {
  thicknesses: List<Length> = each([7], [3, 4], [1, 6])
  layers = thicknesses.map(thickness => Layer { ..clay(thickness, 8.0), ch_m2_per_year: 1e9 })
  ground = under_100_kpa(Soil { layers, drainage: :top, drains: drains_to(3) }, 100)

  // The top 3 m drain at once, and are then an open face for the 4 m below.
  time = time_factor(8.0, 4.0, 100)
  expect ground.settlement_m().is_near(0.3 + 0.4 * share_settled(time), 0.001)
  expect ground.strength_kpa().is_near(10.0 + 25.0 * (1.0 - share_on_water(time)), 0.05)
}

test "all the settlement is still to come at first, and none at the end" {
  soil = Soil { layers: [clay(4, 400.0), clay(2, 400.0, 0.5)], drainage: :top }
  expect soil.final_settlement_m(60.0).is_near(0.3, 1e-9)
  expect under_100_kpa(soil, 0).still_to_come_m(60.0).is_near(0.3, 1e-9)
  expect under_100_kpa(soil, 300).still_to_come_m(60.0) == 0.0
  expect under_100_kpa(soil, 300).still_to_come_m(110.0).is_near(0.05, 1e-6)
}

test "clay that's been squeezed extra doesn't hide clay that hasn't been squeezed" {
  soil = Soil { layers: [clay(4, 1e6), clay(2, 1e-6)], drainage: :top }
  ground = under_100_kpa(soil, 10)
  expect ground.settlement_m() > soil.final_settlement_m(60.0)
  expect ground.still_to_come_m(60.0).is_near(0.12, 0.001)
}

test "a weak layer sets the strength, however thin and deep it is" {
  weak = Layer { ..clay(0.01, 2.0), strength_kpa: 4.0, strength_gain: 0.0 }
  ground = under_100_kpa(Soil { layers: [clay(4, 50.0), weak], drainage: :top_and_bottom }, 30)
  expect ground.strength_kpa() == 4.0
}

// The stronger layer drains slowly, and holds up the pressure at the weaker one's face.
test "a layer isn't credited with weight that the water at its face still carries" {
  weak = Layer { ..clay(12, 2.0, 0.5), ch_m2_per_year: 12.0 }
  strong = Layer { ..clay(4, 2.0, 2.0), strength_kpa: 60.0 }
  layers: List<Layer> = each([weak, strong], [clay(1, 1e4), strong, weak])
  soil = Soil { layers, drainage: :top, drains: drains_to(if layers.size == 2 { 12 } else { 17 }) }
  days = each(10, 40)

  exact = exact_ground(soil, [Load { kpa: 100.0, days }]).strength_kpa
  expect exact - 0.125 <= under_100_kpa(soil, days).strength_kpa() <= exact
}

type Days = Int where 1 <= it <= 60

test "layers and drains follow the exact solution" (sample: SampleSoil, days: Days) {
  soil = sample.soil()
  ground = under_100_kpa(soil, days)
  loads = [Load { kpa: 100.0, days }]
  exact = exact_ground(soil, loads)

  error_kpa = allowed_error_kpa(loads)
  expect ground.water_pressure_kpa().is_near(exact.water_pressure_kpa, error_kpa)
  expect ground.strength_kpa().is_near(exact.strength_kpa, 1e-9 + error_kpa * highest_gain(soil))

  // Too much settlement would bring the removal forward, so there's far less room on that side.
  excess_kpa = (ground.settlement_m() * 1000.0 - exact.settlement_mm) / settlement_mm_per_kpa(soil)
  expect -error_kpa <= excess_kpa <= 0.05
}

test "a pace is as if every cv and ch had been entered at it" (sample: SampleSoil, pace: Pace) {
  expect under_100_kpa(sample.soil(), 3, pace).cells
    == under_100_kpa(slowed(sample.soil(), pace), 3).cells
}

test "a pace may take cv and ch below the least that can be entered" {
  soil = Soil { layers: [clay(4, 1e-6)], drainage: :top, drains: drains_to(4) }
  expect 0.0 < under_100_kpa(soil, 3, 1).settlement_m() < under_100_kpa(soil, 3).settlement_m()
}

// Only the weakest layer shows in the strength, so each takes a turn at that. With a gain of 1, its
// strength rises by just the weight that it's credited with.
test "no layer is credited with more weight than theory gives it" (sample: SampleSoil, days: Days) {
  loads = [Load { kpa: 100.0, days }]
  for weakest in 0..sample.soil().layers.size {
    var soil = sample.soil()
    for at in 0..soil.layers.size {
      soil.layers[at].strength_kpa = if at == weakest { 10.0 } else { 1000.0 }
      soil.layers[at].strength_gain = 1.0
    }

    excess_kpa = under_100_kpa(soil, days).strength_kpa() - exact_ground(soil, loads).strength_kpa
    expect excess_kpa <= allowed_credit_kpa(loads)
  }
}

test "in any soil, the grains' share only grows, and never passes the load" (
  soil: Soil,
  added_kpa: [u8; 3],
) {
  var ground = Ground(soil), load = 0.0
  for added in added_kpa {
    load += F64(added)
    ground.raise_load_to(load)
    before = ground.cells.map(cell => cell.stress_kpa)
    ground.pass_day()
    for at, cell in ground.cells { expect before[at] - 1e-9 <= cell.stress_kpa <= load + 1e-9 }
  }
}
