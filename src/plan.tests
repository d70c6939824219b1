import ./left_out { why_left_out }
import ./record { Record }
import ./samples { as_of, on, small_site }

pub fn stage_days(plan: Plan) -> List<Int> { plan.stages.map(stage => Int(stage.day)) }

// By Terzaghi's series, the clay has the 14.59 kPa that the third lift needs on day 27, and passes
// 200 mm on day 60.
test "lifts wait for a working day, and then for the clay" {
  plan = make(small_site())
  expect stage_days(plan) == [0, 2, 27]
  expect plan.stages.map(stage => stage.height_m) == [1, 2, 3]
  expect plan.removal?.day == 60
  expect why_left_out(small_site(), plan) is none
}

test "holidays and the gap between lifts delay them" {
  var site = small_site()
  site.calendar.holidays.add(on("2027-02-18"))
  site.fill.min_gap_days = 6
  expect stage_days(make(site))[..2] == [2, 9]
}

test "a target that's reached on the deadline counts, and one a day later doesn't" {
  var site = small_site()
  site.calendar.deadline = on("2027-04-19")
  expect make(site).removal?.day == 60

  site.calendar.deadline = on("2027-04-18")
  expect make(site).removal is none
}

test "a target that's reached on a Friday deadline gives the Saturday" {
  var site = small_site()
  site.target_settlement_mm = 196
  site.calendar.deadline = on("2027-04-16")
  plan = make(site)
  expect plan.forecasts.size - 1 == 57
  expect plan.removal?.day == 58
}

test "the removal has its own morning's forecast, even if the forecasts stop before it" {
  var site = small_site()
  whole = make(site)
  expect whole.removal?.morning == whole.forecasts[60]

  site.target_settlement_mm = 196
  site.calendar.holidays.add(on("2027-04-17"))
  plan = make(site)
  expect plan.last_day() == 57 and plan.removal?.day == 59
  expect plan.removal?.morning == whole.forecasts[59]

  site.calendar.deadline = on("2027-04-15")
  expect make(site).removal is none
}

test "nothing is planned before today, and days still count from the start" {
  var site = small_site()
  site.record = Record { today: on("2027-02-26"), lift_dates: [] }  // a Friday
  expect stage_days(make(site))[..2] == [9, 10]
}

test "a record that begins on the start changes no plan" {
  var site = small_site()
  site.record = Record { today: site.calendar.start, lift_dates: [] }
  expect make(site) == make(small_site())
}

// Day 1 is a Friday, and the clay can't carry the third lift until day 27.
test "recorded lifts are facts, even on a day off, inside the gap or unsafe" {
  var site = as_of(small_site(), 4, [1, 2, 3])
  site.fill.min_gap_days = 10
  plan = make(site)
  expect stage_days(plan) == [1, 2, 3]
  expect plan.forecasts[3].fill_m == 2 and plan.forecasts[4].fill_m == 3
}

test "the gap is counted from the last real lift" {
  var site = as_of(small_site(), 5, [3])
  site.fill.min_gap_days = 7
  expect stage_days(make(site))[..2] == [3, 10]
}

test "work that has followed the plan leaves it as it was" {
  (today, lift_days): (Int, List<Int>) = each((1, [0]), (27, [0, 2]), (60, [0, 2, 27]))
  expect make(as_of(small_site(), today, lift_days)) == make(small_site())
}

// Day 64 is a Friday.
test "if the target was reached before today, the fill comes off on the next working day" {
  plan = make(as_of(small_site(), 64, [0, 2, 27]))
  expect plan.removal?.target_day == 60 and plan.last_day() == 64 and plan.removal?.day == 65
}

test "a lift that went on after the target was reached counts, and no more are planned" {
  var site = as_of(small_site(), 50, [0, 40])
  site.target_settlement_mm = 20
  plan = make(site)
  expect plan.removal?.target_day is some(day) and day < 40
  expect stage_days(plan) == [0, 40] and why_left_out(site, plan) == :not_needed
}
