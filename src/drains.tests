import ./theory { circle_served_m, drain_rate_per_year }

const ideal = Drains {
  pattern: :triangular,
  spacing_m: 1,
  diameter_m: 0.105,
  depth_m: 10,
  smear_diameter_ratio: 1.0,
  smear_permeability_ratio: 1.0,
}

test "with no smear, the resistance is Barron's" {
  expect ideal.resistance().is_near(1.578, 0.001)  // His table's value for n = 10.
  expect Drains { ..ideal, smear_diameter_ratio: 3.0 }.resistance().is_near(1.578, 0.001)
}

test "far apart, the resistance is Hansbo's short form" {
  drains = Drains {
    ..ideal,
    spacing_m: 10,
    smear_diameter_ratio: 2.0,
    smear_permeability_ratio: 3.0,
  }

  expect drains.resistance().is_near(F64(50).ln() + 3.0 * F64(2).ln() - 0.75, 0.005)
}

test "a square grid drains more slowly than a triangular one" {
  expect Drains { ..ideal, pattern: :square }.decay_per_year(2.0) < ideal.decay_per_year(2.0)
}

test "each pattern's circle is as large as the ground that a drain serves, to three places" {
  pattern = each(Pattern.all)
  expect pattern.diameter_per_spacing.is_near(circle_served_m(1.0, pattern is :square), 0.0005)
}

// The closest spacing brings out the terms that Hansbo's short form leaves out.
test "either pattern drains as Darcy's law says, with any smear" {
  pattern = each(Pattern.all)
  spacing_m: Length = each(0.7, 1.2, 3)
  smear = each(1.0, 2.0, 6.0)
  tightness = each(1.0, 2.0, 10.0)
  drains = Drains {
    ..ideal,
    pattern,
    spacing_m,
    smear_diameter_ratio: smear,
    smear_permeability_ratio: tightness,
  }

  circle_m = circle_served_m(F64(spacing_m), pattern is :square)
  rate = drain_rate_per_year(3.0, circle_m, 0.105, 0.105 * smear, tightness)
  expect (drains.decay_per_year(3.0) / rate).is_near(1.0, 0.0015)

  // Draining too fast brings every date forward, so that side only has room for the rings' error.
  expect drains.decay_per_year(3.0) / rate <= 1.00001
}

test "any drains take water out, and smear never helps them" (drains: Drains) {
  unsmeared = Drains { ..drains, smear_permeability_ratio: 1.0 }
  expect 0.0 < drains.decay_per_year(1.0) <= unsmeared.decay_per_year(1.0) * (1.0 + 1e-9)
}
