// The ground as the engineer describes it. The ranges are far wider than any real site needs. They
// keep the arithmetic finite.
import ./drains { Drains }
import ./units { Length }

type Compressibility = F64 where 1e-6 <= it <= 1000.0, "must be from 0.000001 to 1000"
type Coefficient = F64 where 1e-6 <= it <= 1e9, "must be from 0.000001 to 1000000000"
type Strength = F64 where 0.0 < it <= 1e5, "must be above 0 and at most 100000"
type StrengthGain = F64 where 0.0 <= it <= 1.0, "must be from 0 to 1"

pub data Layer {
  name: Text? = none,  // only a label, for whoever reads the site file
  thickness_m: Length,
  mv_m2_per_mn: Compressibility,
  cv_m2_per_year: Coefficient,  // the coefficient of consolidation for vertical flow
  ch_m2_per_year: Coefficient? = none,  // the same for flow to the drains, if it differs
  strength_kpa: Strength,  // the undrained shear strength before any fill
  strength_gain: StrengthGain,  // the strength gained for each kPa that the soil's grains take up
}

// The strain for each kPa that the soil's grains take up.
pub fn Layer.strain_per_kpa(self) -> F64 { @mv_m2_per_mn / 1000.0 }

// The undrained strength once the soil's grains have taken up this much more stress.
pub fn Layer.strength_under(self, stress_kpa: F64) -> F64 {
  @strength_kpa + @strength_gain * stress_kpa
}

// Where water can leave. The top always drains, since the fill is sand.
pub type Drainage = top | top_and_bottom

// From the surface down.
type Layers = List<Layer> where not it.is_empty(), "needs at least one layer"

pub data Soil { layers: Layers, drainage: Drainage, drains: Drains? = none }

// The settlement under a load once all of its water pressure has gone.
pub fn Soil.final_settlement_m(self, load_kpa: F64) -> F64 {
  @layers.sum(layer => layer.strain_per_kpa() * load_kpa * F64(layer.thickness_m))
}

// The weakest layer's strength under a load once all of its water pressure has gone.
pub fn Soil.final_strength_kpa(self, load_kpa: F64) -> F64 {
  var weakest = F64.infinity()
  for layer in @layers { weakest = min(weakest, layer.strength_under(load_kpa)) }
  weakest
}

// Compression is taken to be linear, so a large enough load would leave a layer no thickness.
pub fn Soil.keeps_thickness_under(self, load_kpa: F64) -> Bool {
  @layers.all(layer => layer.strain_per_kpa() * load_kpa < 1.0)
}
