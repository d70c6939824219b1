// The sand fill, and the two limits on its height: the clay's strength and the sand available.
// These are exact decimals, so a lift that just fits is never refused by rounding, or the reverse.
import ./units { CubicMetres, ExactKpa, Factor, Hundredths, Kpa, Length, Metres, VolumeUnits }

type UnitWeight = Hundredths where 1 <= it <= 100, "must be from 1 to 100"
type Area = Hundredths where 0 < it <= 100_000_000, "must be from 0.01 to 100000000"
type Sand = CubicMetres where 0 <= it <= 100_000_000_000, "must be from 0 to 100000000000"
type SafetyFactor = Factor where 1 <= it <= 100, "must be from 1 to 100"
type Gap = Int where it >= 1, "must be at least 1"
type Lifts = List<Length> where not it.is_empty(), "needs at least one lift"

// Prandtl's 2 + π, for a wide load on undrained clay, rounded down.
const bearing_factor: Factor = 5.14

pub data Fill {
  lifts_m: Lifts,  // the thickness of each layer of fill, in order
  unit_weight_kn_m3: UnitWeight,
  area_m2: Area,
  sand_m3: Sand,
  safety_factor: SafetyFactor,
  min_gap_days: Gap = 1,  // from one lift to the next
} where lifts_m.sum(lift => lift.units) <= 1_000_000, "the lifts add up to more than 1000 m"

// The height of the fill once this many of the engineer's lifts are on.
pub spec fn lifts_mm(fill: Fill, lifts: Int) -> Int {
  require 0 <= lifts <= fill.lifts_m.size

  fill.lifts_m[..lifts].sum(thickness => thickness.units)
}

pub fn Fill.height_of_first(self, lifts: Size) -> Metres {
  require lifts <= @lifts_m.size
  claim result.units == lifts_mm(self, lifts)

  Metres.units(@lifts_m[..lifts].sum(lift => lift.units))
}

pub fn Fill.full_height_m(self) -> Metres { @height_of_first(@lifts_m.size) }

pub fn Fill.load_kpa(self, height_m: Metres) -> ExactKpa {
  claim result.units == @unit_weight_kn_m3.units * height_m.units

  ExactKpa.units(@unit_weight_kn_m3.units * height_m.units)
}

pub fn Fill.sand_for(self, height_m: Metres) -> CubicMetres {
  CubicMetres.units(@area_m2.units * height_m.units)
}

pub fn Fill.sand_missing_for(self, height_m: Metres) -> VolumeUnits {
  i128(@area_m2.units) * height_m.units - @sand_m3.units
}

// Area × height <= sand.
pub spec fn fits_the_sand(fill: Fill, height_mm: Int) -> Bool {
  fill.area_m2.units * height_mm <= fill.sand_m3.units
}

pub fn Fill.has_sand_for(self, height_m: Metres) -> Bool {
  claim result == fits_the_sand(self, height_m.units)

  @sand_missing_for(height_m) <= 0
}

// Whether a factor is 5.14 × strength over a load, rounded down to a hundredth. The load is in
// hundred-thousandths of a kPa.
pub spec fn is_factor_under(load: Int, strength: Kpa, factor: Factor) -> Bool {
  factor.units * load <= 514_000 * strength.units < (factor.units + 1) * load
}

// The load that the clay would fail under, over this one. It's rounded down.
pub fn safety_under(load: ExactKpa, strength: Kpa) -> Factor {
  require load > 0, strength >= 0
  claim is_factor_under(load.units, strength, result)

  failure_load = ExactKpa.units(bearing_factor.units * strength.units * 10)
  Factor.units(failure_load.units * 100 / load.units)
}

pub spec fn is_safety_factor(fill: Fill, height_mm: Int, strength: Kpa, factor: Factor) -> Bool {
  is_factor_under(fill.unit_weight_kn_m3.units * height_mm, strength, factor)
}

pub fn Fill.safety_at(self, height_m: Metres, strength: Kpa) -> Factor {
  require height_m > 0, strength >= 0
  claim is_safety_factor(self, height_m.units, strength, result)

  safety_under(@load_kpa(height_m), strength)
}

// Safety factor × unit weight × height <= 5.14 × strength, with both sides in ten-millionths of a
// kPa.
pub spec fn is_carried(fill: Fill, height_mm: Int, strength: Kpa) -> Bool {
  fill.safety_factor.units * (fill.unit_weight_kn_m3.units * height_mm) <= 514_000 * strength.units
}

pub fn Fill.is_safe(self, height_m: Metres, strength: Kpa) -> Bool {
  require height_m > 0, strength >= 0
  claim result == is_carried(self, height_m.units, strength)

  // Whatever factor was asked for, the fill never outweighs what theory says would break the clay.
  claim if result {
    @unit_weight_kn_m3.units * height_m.units * 100 <= 514_159 * strength.units
  }

  @safety_at(height_m, strength) >= @safety_factor
}
