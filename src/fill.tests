const fill = Fill {
  lifts_m: [1.5, 1.07],
  unit_weight_kn_m3: 20,
  area_m2: 1000.1,
  sand_m3: 300.03,
  safety_factor: 1.5,
}

expect fill.full_height_m() == 2.57
expect fill.load_kpa(2.57) == 51.4

test "a safety factor that's met exactly is met" {
  expect fill.safety_at(2.57, 15) == 1.5
  expect fill.is_safe(2.57, 15)
  expect not fill.is_safe(2.571, 15)
  expect not fill.is_safe(2.57, 14.99)
}

test "a safety factor is never rounded up" { expect fill.safety_at(2.571, 15) == 1.49 }

test "the last grain of sand can be used, and no more" {
  expect fill.has_sand_for(0.3)
  expect not fill.has_sand_for(0.301)
}
