// Sites for tests: one that's small enough to work out by hand, and generated ones like real sites.
import time { Date }
import ./calendar { Calendar }
import ./drains { Drains, Pattern }
import ./fill { Fill }
import ./site { Site }
import ./soil { Drainage, Layer, Metres, Soil }

pub fn on(text: Str) -> Date { Date.parse(text) else panic("the test's date is valid") }

// Each metre of fill weighs 20 kPa, needs 100 m³ of sand, and in the end settles 80 mm. The clay
// can take 2 m at first. Day 0 is a Thursday.
pub fn small_site() -> Site {
  clay = Layer {
    name: "Clay",
    thickness_m: 4,
    mv_m2_per_mn: 1.0,
    cv_m2_per_year: 20.0,
    strength_kpa: 10.0,
    strength_gain: 0.25,
  }

  Site {
    soil: Soil { layers: [clay], drainage: :top_and_bottom },
    fill: Fill {
      lifts_m: [1, 1, 1],
      unit_weight_kn_m3: 20,
      area_m2: 100,
      sand_m3: 300,
      safety_factor: 1.25,
    },
    calendar: Calendar { start: on("2027-02-18"), deadline: on("2027-06-30") },
    target_settlement_mm: 200,
    final_load_kpa: 50,
  }
}

// A generated Soil can have any figures that a file may give, and is seldom like real ground. These
// cover the ranges that README.md gives the solver's accuracy for.
type ZeroToThree = Int where 0 <= it <= 3
type OneToFour = Int where 1 <= it <= 4
type OneToTwenty = Int where 1 <= it <= 20
type Doublings = Int where 0 <= it <= 13
type StartingKpa = Int where 8 <= it <= 40
type GainPercent = Int where 0 <= it <= 40
type SpacingTenths = Int where 10 <= it <= 30
type DepthQuarters = Int where 1 <= it <= 120

data SampleLayer {
  half_metres: OneToTwenty,
  mv_tenths: OneToTwenty,
  cv_doublings: Doublings,
  ch_over_cv: OneToFour?,
  strength_kpa: StartingKpa,
  gain_percent: GainPercent,
}

data SampleDrains {
  pattern: Pattern,
  spacing_tenths: SpacingTenths,
  depth_quarters: DepthQuarters,
  smear_diameter_ratio: OneToFour,
  smear_permeability_ratio: OneToFour,
}

// Generated numbers lean toward small ones, so these give most samples several layers and drains.
pub data SampleSoil {
  layers: [SampleLayer; 4],
  layers_left_out: ZeroToThree,
  drainage: Drainage,
  drains: SampleDrains,
  drain_choice: OneToFour,
}

fn SampleLayer.layer(self) -> Layer {
  cv = 0.5 * F64(2).powi(@cv_doublings)
  Layer {
    thickness_m: Metres.units(@half_metres * 500),
    mv_m2_per_mn: F64(@mv_tenths) / 10.0,
    cv_m2_per_year: cv,
    ch_m2_per_year: if @ch_over_cv is some(ratio) { F64(ratio) * cv } else { none },
    strength_kpa: F64(@strength_kpa),
    strength_gain: F64(@gain_percent) / 100.0,
  }
}

fn SampleDrains.drains(self) -> Drains {
  Drains {
    pattern: @pattern,
    spacing_m: Metres.units(@spacing_tenths * 100),
    diameter_m: 0.06,
    depth_m: Metres.units(@depth_quarters * 250),
    smear_diameter_ratio: F64(@smear_diameter_ratio),
    smear_permeability_ratio: F64(@smear_permeability_ratio),
  }
}

pub fn SampleSoil.soil(self) -> Soil {
  Soil {
    layers: @layers[@layers_left_out..].map(sample => sample.layer()),
    drainage: @drainage,
    drains: if @drain_choice < 4 { @drains.drains() } else { none },
  }
}
