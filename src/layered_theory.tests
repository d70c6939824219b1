// The exact solution for any layers and drains, to compare with. It shares nothing with the solver,
// and has no cells or time steps. Each layer is solved in closed form after a Laplace transform,
// which Stehfest's formula then undoes.
import ./soil { Drainage, Layer, Soil }
import ./theory { circle_served_m, drain_rate_per_year, share_on_water, share_settled, time_factor }

// The water pressure is found at this many even steps through a band, and at both of its faces.
const depths_per_band = 48

// Stehfest's weights for 14 terms, which are good to about 0.01% of the load.
const weights = List.filled_by(14, at => stehfest_weight(at + 1, 7))

fn factorial(n: Int) -> F64 { (F64(n) + 1.0).gamma().round() }

fn stehfest_weight(term: Int, half: Int) -> F64 {
  var total = 0.0
  for k in (term + 1) / 2..=min(term, half) {
    divisor = factorial(half - k) * factorial(k) * factorial(k - 1) * factorial(term - k)
    total += F64(k).pow(F64(half)) * factorial(2 * k) / (divisor * factorial(2 * k - term))
  }

  if (term + half) % 2 == 0 { total } else { -total }
}

// A layer, or the part of one that's above or below the end of the drains.
data Band { layer: Layer, thickness_m: F64, drain_rate: F64 }

fn bands_of(soil: Soil) -> List<Band> {
  var bands = List<Band>(), drains_left_mm = soil.drains?.depth_m.units else 0
  for layer in soil.layers {
    drained_mm = drains_left_mm.clamp(0, layer.thickness_m.units)
    if soil.drains is some(drains) and drained_mm > 0 {
      drain_rate = drain_rate_per_year(
        layer.ch_m2_per_year else layer.cv_m2_per_year,
        circle_served_m(F64(drains.spacing_m), drains.pattern is :square),
        F64(drains.diameter_m),
        F64(drains.diameter_m) * drains.smear_diameter_ratio,
        drains.smear_permeability_ratio,
      )
      bands.push(Band { layer, thickness_m: F64(drained_mm) / 1000.0, drain_rate })
    }

    rest_mm = layer.thickness_m.units - drained_mm
    if rest_mm > 0 {
      bands.push(Band { layer, thickness_m: F64(rest_mm) / 1000.0, drain_rate: 0.0 })
    }

    drains_left_mm -= layer.thickness_m.units
  }

  bands
}

// A band's transformed pressure under a unit load. It's `inside` far from the faces, and the effect
// of each face fades by a factor of e to the `fading` across the band.
data Profile { inside: F64, fading: F64, top: F64, bottom: F64 }

// This is sinh(fading × share) / sinh(fading), in a form that can't overflow.
fn Profile.reach(self, share: F64) -> F64 {
  (@fading * (share - 1.0)).exp() * (-2.0 * @fading * share).expm1() / (-2.0 * @fading).expm1()
}

fn Profile.at(self, share_down: F64) -> F64 {
  @inside + (@top - @inside) * @reach(1.0 - share_down) + (@bottom - @inside) * @reach(share_down)
}

fn Profile.mean(self) -> F64 {
  @inside + (@top + @bottom - 2.0 * @inside) * (@fading / 2.0).tanh() / @fading
}

// The pressure and the flow are the same on both sides of each face, and the surface is open.
fn profiles(bands: [Band], is_base_open: Bool, s: F64) -> List<Profile> {
  // Going up, the flow down through a face is `intake` times its pressure, less `backflow`. That
  // gives each band's bottom pressure as a share of its top one, plus a constant.
  var intake = if is_base_open { 1e30 } else { 0.0 }, backflow = 0.0
  var found = List<(Profile, F64)>()
  for band in reverse bands {
    (cv, inside) = (band.layer.cv_m2_per_year, 1.0 / (s + band.drain_rate))
    fading = band.thickness_m / (cv * inside).sqrt()
    flow = cv * band.layer.mv_m2_per_mn * fading / band.thickness_m
    near = flow / fading.tanh()
    share_of_top = flow / fading.sinh() / (near + intake)
    excess = backflow - intake * inside
    bottom = inside * (1.0 - share_of_top) + excess / (near + intake)
    found.push((Profile { inside, fading, top: 0.0, bottom }, share_of_top))
    intake = (flow * flow + near * intake) / (near + intake)
    backflow = intake * inside + share_of_top * excess
  }

  var solved = List<Profile>()
  for (profile, share_of_top) in reverse found {
    top = solved.last()?.bottom else 0.0
    solved.push(Profile { ..profile, top, bottom: profile.bottom + share_of_top * top })
  }

  solved
}

// A load that was added some days ago.
pub data Load { kpa: F64, days: Int }

pub data Exact {
  settlement_mm: F64,
  strength_kpa: F64,        // at the weakest depth
  water_pressure_kpa: F64,  // at the depth where it's highest
}

pub fn exact_ground(soil: Soil, loads: [Load]) -> Exact {
  bands = bands_of(soil)
  var pressures = List.filled(bands.size, [0.0; depths_per_band + 1])
  var means = List.filled(bands.size, 0.0)
  for load in loads {
    rate = F64(2).ln() * 365.25 / F64(load.days)
    for term, weight in weights {
      scale = load.kpa * weight * rate
      for at, profile in profiles(bands, soil.drainage is :top_and_bottom, rate * F64(term + 1)) {
        means[at] += scale * profile.mean()
        for depth in 0..=depths_per_band {
          pressures[at][depth] += scale * profile.at(F64(depth) / F64(depths_per_band))
        }
      }
    }
  }

  total_kpa = loads.sum(load => load.kpa)
  var settlement_mm = 0.0, strength_kpa = F64.infinity(), water_pressure_kpa = 0.0
  for at, band in bands {
    mm_per_kpa = band.layer.mv_m2_per_mn * band.thickness_m
    highest = pressures[at].max() else panic("a band has depths")
    water_pressure_kpa = max(water_pressure_kpa, highest)
    strength_kpa =
      min(strength_kpa, band.layer.strength_kpa + band.layer.strength_gain * (total_kpa - highest))
    settlement_mm += mm_per_kpa * (total_kpa - means[at])
  }

  Exact { settlement_mm, strength_kpa, water_pressure_kpa }
}

// How far README.md says that the solver may be from the exact solution, as a part of the loads.
// Its hourly steps matter most just after a load, in ground that drains within days.
pub fn allowed_error_kpa(loads: [Load]) -> F64 {
  loads.sum(load => load.kpa * (0.005 + 0.02 / F64(load.days)))
}

// Crediting the clay with too much is what lets a lift go on too soon, so it has less room.
pub fn allowed_credit_kpa(loads: [Load]) -> F64 {
  loads.sum(load => load.kpa * (0.002 + 0.008 / F64(load.days)))
}

// A load's full effects, for each kPa.
pub fn settlement_mm_per_kpa(soil: Soil) -> F64 {
  soil.layers.sum(layer => layer.mv_m2_per_mn * F64(layer.thickness_m))
}

pub fn highest_gain(soil: Soil) -> F64 {
  soil.layers.map(layer => layer.strength_gain).max() else panic("a soil has a layer")
}

test "one clay, however it's split into layers, gives Terzaghi's series" {
  drainage = each(Drainage.all)
  days = each(1, 20, 100, 1000)
  clay = Layer {
    thickness_m: 1,
    mv_m2_per_mn: 1.0,
    cv_m2_per_year: 8.0,
    strength_kpa: 10.0,
    strength_gain: 0.25,
  }

  soil = Soil { layers: [clay, Layer { ..clay, thickness_m: 2 }, clay], drainage }
  exact = exact_ground(soil, [Load { kpa: 100.0, days }])
  time = time_factor(8.0, if drainage is :top { 4.0 } else { 2.0 }, days)
  expect exact.settlement_mm.is_near(400.0 * share_settled(time), 0.04)
  expect exact.water_pressure_kpa.is_near(100.0 * share_on_water(time), 0.02)
  expect exact.strength_kpa.is_near(35.0 - 25.0 * share_on_water(time), 0.005)
}
