// Vertical drains, by Hansbo's equal-strain theory with a smear zone and no well resistance.
import ./units { Length }

// The circle that's as large as the ground which one drain serves. It's rounded up, since a smaller
// one would drain too fast.
pub table Pattern | diameter_per_spacing: F64 {
  square          | 1.1284
  triangular      | 1.0501
}

type Ratio = F64 where 1.0 <= it <= 1000.0, "must be from 1 to 1000"

// The smear has no default, since leaving it out by mistake would bring every date forward.
pub data Drains {
  pattern: Pattern,
  spacing_m: Length,
  diameter_m: Length,  // for a band drain, that of the round drain which it's equivalent to
  depth_m: Length,
  smear_diameter_ratio: Ratio,      // the disturbed zone's diameter over the drain's
  smear_permeability_ratio: Ratio,  // the undisturbed clay's permeability over that zone's
}
  where F64(diameter_m) * smear_diameter_ratio < F64(spacing_m),
    "the drains and their smear zones must be narrower than their spacing"

// Hansbo's μ in full. The usual short form goes negative when drains are close together.
fn Drains.resistance(self) -> F64 {
  n = F64(@spacing_m) * @pattern.diameter_per_spacing / F64(@diameter_m)
  s = @smear_diameter_ratio
  k = @smear_permeability_ratio
  (n2, s2) = (n * n, s * s)
  main = n2 * ((n / s).ln() + k * s.ln() - 0.75)
  correction = s2 * (1.0 - s2 / (4.0 * n2)) + k * ((s2 * s2 - 1.0) / (4.0 * n2) - s2 + 1.0)
  (main + correction) / (n2 - 1.0)
}

// The rate at which the drains alone would make the water pressure decay.
pub fn Drains.decay_per_year(self, ch_m2_per_year: F64) -> F64 {
  diameter = F64(@spacing_m) * @pattern.diameter_per_spacing
  8.0 * ch_m2_per_year / (diameter * diameter * @resistance())
}
