// Textbook solutions to compare with. They share nothing with the solver.
import math { pi }

// `path_m` is the farthest that water has to travel.
pub fn time_factor(cv_m2_per_year: F64, path_m: F64, days: Int) -> F64 {
  cv_m2_per_year * F64(days) / 365.25 / (path_m * path_m)
}

// Terzaghi's series for the share of the final settlement that has happened.
pub fn share_settled(time: F64) -> F64 {
  if time < 0.01 { return 2.0 * (time / pi).sqrt() }
  var left = 0.0
  for term in 0..30 {
    m = pi * (F64(term) + 0.5)
    left += 2.0 / (m * m) * (-m * m * time).exp()
  }

  1.0 - left
}

// Terzaghi's series for the share of the load that the water carries, where it drains last.
pub fn share_on_water(time: F64) -> F64 {
  if time < 0.01 { return 1.0 }
  var share = 0.0
  for term in 0..30 {
    m = pi * (F64(term) + 0.5)
    share += 2.0 / m * m.sin() * (-m * m * time).exp()
  }

  share
}

// Barron's share of the pressure that ideal drains leave, where each serves a circle of `circle_m`.
pub fn share_left_by_drains(ch_m2_per_year: F64, circle_m: F64, drain_m: F64, days: Int) -> F64 {
  n = circle_m / drain_m
  spacing_factor = n * n / (n * n - 1.0) * n.ln() - (3.0 * n * n - 1.0) / (4.0 * n * n)
  (-8.0 * time_factor(ch_m2_per_year, circle_m, days) / spacing_factor).exp()
}

// The diameter of a circle as large as the ground that one drain serves. That's a square in a
// square grid, and two equilateral triangles in a triangular one.
pub fn circle_served_m(spacing_m: F64, is_square: Bool) -> F64 {
  row_gap_m = if is_square { spacing_m } else { spacing_m * (pi / 3.0).sin() }
  2.0 * (spacing_m * row_gap_m / pi).sqrt()
}

// The rate at which drains with smear relieve the pressure, from Darcy's law in place of Hansbo's
// formula. Each ring of clay has to pass on all the water that's squeezed out beyond it.
pub fn drain_rate_per_year(
  ch_m2_per_year: F64,
  circle_m: F64,
  drain_m: F64,
  smear_m: F64,
  smear_permeability_ratio: F64,
) -> F64 {
  resistance = smear_permeability_ratio * resistance_of_rings(drain_m, smear_m, circle_m)
    + resistance_of_rings(smear_m, circle_m, circle_m)
  8.0 * ch_m2_per_year * (circle_m * circle_m - drain_m * drain_m) / (circle_m.powi(4) * resistance)
}

// Adds up thin rings between two diameters, each a fixed share wider than the last.
fn resistance_of_rings(inner_m: F64, outer_m: F64, circle_m: F64) -> F64 {
  rings = 400
  widening = (outer_m / inner_m).ln() / F64(rings)
  var total = 0.0
  for ring in 0..rings {
    diameter_m = inner_m * ((F64(ring) + 0.5) * widening).exp()
    share_beyond = 1.0 - (diameter_m / circle_m).powi(2)
    total += share_beyond * share_beyond * widening
  }

  total
}

// These are in every table of time factors.
expect share_settled(0.197).is_near(0.5, 0.001)
expect share_settled(0.848).is_near(0.9, 0.001)
