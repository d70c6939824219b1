// A site that's small enough to work out by hand.
import time { Date }
import ./calendar { Calendar }
import ./fill { Fill }
import ./site { Site }
import ./soil { Layer, Soil }

pub fn on(text: Str) -> Date { Date.parse(text) else panic("the test's date is valid") }

// Each metre of fill weighs 20 kPa, needs 100 m³ of sand, and in the end settles 80 mm. The clay
// can take 2 m at first. Day 0 is a Thursday.
pub fn small_site() -> Site {
  clay = Layer {
    name: "Clay",
    thickness_m: 4,
    mv_m2_per_mn: 1.0,
    cv_m2_per_year: 20.0,
    strength_kpa: 10.0,
    strength_gain: 0.25,
  }

  Site {
    soil: Soil { layers: [clay], drainage: :top_and_bottom },
    fill: Fill {
      lifts_m: [1, 1, 1],
      unit_weight_kn_m3: 20,
      area_m2: 100,
      sand_m3: 300,
      safety_factor: 1.25,
    },
    calendar: Calendar { start: on("2027-02-18"), deadline: on("2027-06-30") },
    target_settlement_mm: 200,
    final_load_kpa: 50,
  }
}
