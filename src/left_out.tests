import ./plan { make, stage_days }
import ./record { Record }
import ./samples { as_of, on, small_site }
import ./soil { Layer }

test "a lift that's short of sand is left out, and so is a smaller one after it" {
  var site = small_site()
  site.fill.lifts_m = [1, 1, 1, 0.1]
  site.fill.sand_m3 = 299.99
  plan = make(site)
  expect stage_days(plan) == [0, 2]
  expect plan.removal is none
  expect why_left_out(site, plan) == :short_of_sand(1000)  // 0.01 m³
}

test "a shortage of sand is the reason, even if the target is reached without that lift" {
  var site = small_site()
  site.fill.sand_m3 = 299.99
  site.target_settlement_mm = 150
  plan = make(site)
  expect plan.removal is not none
  expect why_left_out(site, plan) == :short_of_sand(1000)  // 0.01 m³
}

test "nothing goes on if the first lift is too heavy" {
  var site = small_site()
  site.fill.lifts_m = [2.1, 0.1]
  plan = make(site)
  expect plan.stages.is_empty() and plan.removal is none
  expect why_left_out(site, plan) == :too_weak(1.22)
}

test "the clay's best strength is that of the layer that ends weakest, under the earlier lifts" {
  var site = small_site()
  site.fill.lifts_m = [2.1]
  expect never_carried(site, make(site)) == 1.22

  // Under the first lift, the soft clay would reach 20 kPa, and this layer stays at 12.
  site.soil.layers.push(Layer { ..site.soil.layers[0], strength_kpa: 12.0, strength_gain: 0.0 })
  site.fill.lifts_m = [2, 1]
  expect never_carried(site, make(site)) == 1.02
}

// In floats, 9 + 0.18 × 30 is just under 14.4, but the solver gets to 14.4, which carries 2.96 m.
test "a lift that a longer wait gets on, by a hair, isn't said to be beyond the clay" {
  var site = small_site()
  site.soil.layers[0] = Layer {
    thickness_m: 0.5,
    mv_m2_per_mn: 0.2,
    cv_m2_per_year: 300.0,
    strength_kpa: 9.0,
    strength_gain: 0.18,
  }

  site.fill.lifts_m = [1.5, 1.46]
  expect make(site).stages.size == 2

  site.calendar.deadline = site.calendar.start
  expect never_carried(site, make(site)) is none

  site.fill.lifts_m = [1.5, 1.461]
  expect never_carried(site, make(site)) == 1.24
}

test "a lift can run out of working days" {
  var site = small_site()
  site.calendar.deadline = on("2027-02-19")
  expect why_left_out(site, make(site)) == :out_of_days
}

// The clay can first carry lift 2 on day 26, which is Tuesday 2027-03-16.
test "the gap isn't blamed for working days on which the clay was too weak anyway" {
  var site = small_site()
  site.fill.lifts_m = [2, 1]
  site.fill.min_gap_days = Int.max_value()
  site.calendar.weekend = [:tuesday]
  site.calendar.deadline = on("2027-03-17")
  expect why_left_out(site, make(site)) == :gap_too_long

  site.calendar.deadline = on("2027-03-16")
  expect why_left_out(site, make(site)) == :out_of_days
}

test "no more fill goes on once the target is reached" {
  var site = small_site()
  site.target_settlement_mm = 50
  plan = make(site)
  expect stage_days(plan) == [0, 2]
  expect plan.removal is not none
  expect why_left_out(site, plan) == :not_needed
}

test "if today is the deadline and a day off, no day is left for the first lift" {
  var site = small_site()
  site.calendar.deadline = on("2027-02-26")
  site.record = Record { today: site.calendar.deadline, lift_dates: [] }
  plan = make(site)
  expect plan.stages.is_empty() and why_left_out(site, plan) == :out_of_days
}

test "the gap isn't blamed for working days before today" {
  var site = small_site()
  site.fill.min_gap_days = 100
  site.calendar.deadline = on("2027-02-26")  // a Friday
  site = as_of(site, 7, [0])
  expect why_left_out(site, make(site)) == :gap_too_long

  site = as_of(site, 8, [0])
  expect why_left_out(site, make(site)) == :out_of_days
}
