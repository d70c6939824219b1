// The exact decimals that a site is entered in, and its plan decided in.

pub type Metres = Decimal(3)
pub type Length = Metres where 0 < it <= 1000, "must be from 0.001 to 1000"
pub type Millimetres = Decimal(1)

pub type Kpa = Decimal(2)
pub type Factor = Decimal(2)
pub type Hundredths = Decimal(2)  // for a unit weight or an area

// Five places hold a height times a unit weight, or times an area, exactly.
pub type ExactKpa = Decimal(5)
pub type CubicMetres = Decimal(5)

// Hundred-thousandths of a m³, like the units of CubicMetres. No range limits how far the ground
// sinks, so the sand that a top-up is missing may not fit in that type.
pub type VolumeUnits = i128

// An ExactKpa has three more places than a Kpa.
const exact_units_per_hundredth = 1000

pub fn exact_kpa(kpa: Kpa) -> ExactKpa { ExactKpa.units(kpa.units * exact_units_per_hundredth) }

pub fn kpa_rounded_down(exact: ExactKpa) -> Kpa {
  Kpa.units(exact.units.floor_div(exact_units_per_hundredth))
}

pub fn kpa_rounded_up(exact: ExactKpa) -> Kpa {
  Kpa.units(exact.units.ceil_div(exact_units_per_hundredth))
}
