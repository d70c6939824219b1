// Textbook solutions to compare with. They share nothing with the solver.
import math { pi }

// `path_m` is the farthest that water has to travel.
pub fn time_factor(cv_m2_per_year: F64, path_m: F64, days: Int) -> F64 {
  cv_m2_per_year * F64(days) / 365.25 / (path_m * path_m)
}

// Terzaghi's series for the share of the final settlement that has happened.
pub fn share_settled(time: F64) -> F64 {
  if time < 0.01 { return 2.0 * (time / pi).sqrt() }
  var left = 0.0
  for term in 0..30 {
    m = pi * (F64(term) + 0.5)
    left += 2.0 / (m * m) * (-m * m * time).exp()
  }

  1.0 - left
}

// Terzaghi's series for the share of the load that the water carries, where it drains last.
pub fn share_on_water(time: F64) -> F64 {
  if time < 0.01 { return 1.0 }
  var share = 0.0
  for term in 0..30 {
    m = pi * (F64(term) + 0.5)
    share += 2.0 / m * m.sin() * (-m * m * time).exp()
  }

  share
}

// Barron's share of the pressure that ideal drains leave, where each serves a circle of `circle_m`.
pub fn share_left_by_drains(ch_m2_per_year: F64, circle_m: F64, drain_m: F64, days: Int) -> F64 {
  n = circle_m / drain_m
  spacing_factor = n * n / (n * n - 1.0) * n.ln() - (3.0 * n * n - 1.0) / (4.0 * n * n)
  (-8.0 * time_factor(ch_m2_per_year, circle_m, days) / spacing_factor).exp()
}

// These are in every table of time factors.
expect share_settled(0.197).is_near(0.5, 0.001)
expect share_settled(0.848).is_near(0.9, 0.001)
