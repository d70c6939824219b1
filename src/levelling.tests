import ./plan { make }
import ./samples { SampleRecord, as_of, on, small_site }
import ./units { Kpa }

// Its 3 m of lifts have settled 200.8 mm, with 7.7 mm to come, so a level needs 0.209 m more. The
// clay then has 21.16 kPa, which carries 4.350 m.
fn site_at(level_m: Metres) -> Site {
  var site = Site { ..small_site(), finished_level_m: level_m }
  site.fill.sand_m3 = 1000
  site
}

const on_day_60 = Allowance {
  day: 60,
  settlement_mm: 200.8,
  still_to_come_mm: 7.7,
  plate_lead_mm: 0,
}

fn levelled(site: Site) -> Levelling {
  level_fill(site, make(site)) else panic("it has a level and a removal date")
}

test "the height that's needed is rounded up to a whole millimetre" {
  (settlement_mm, still_to_come_mm, lead_mm, needed_m): (
    Millimetres,
    Millimetres,
    Millimetres,
    Metres,
  ) = each(
    (650.4, 19.5, 0, 2.67),
    (650.5, 19.5, 0, 2.67),
    (650.6, 19.5, 0, 2.671),
    (0.1, 0, 0, 2.001),
    (650.4, 19.5, 0.1, 2.67),
    (650.4, 19.5, 0.2, 2.671),
  )
  allowance = Allowance { day: 0, settlement_mm, still_to_come_mm, plate_lead_mm: lead_mm }
  expect needed_height_m(2, allowance) == needed_m
}

test "fill is removed, left or topped up, to the millimetre" {
  last = make(small_site()).forecasts[60]
  expect (last.settlement_mm, last.still_to_come_mm, last.strength_kpa) == (200.8, 7.7, 21.16)
  expect levelled(site_at(0)) == Levelling {
    level_m: 0,
    allowance: on_day_60,
    needed_m: 0.209,
    work: :remove(2.791),
    height_m: 0.209,
  }

  expect levelled(site_at(2.79)).work == :remove(0.001)
  expect levelled(site_at(2.791))
    == Levelling { level_m: 2.791, allowance: on_day_60, needed_m: 3, work: :leave, height_m: 3 }
  expect levelled(site_at(2.792)) == Levelling {
    level_m: 2.792,
    allowance: on_day_60,
    needed_m: 3.001,
    work: :top_up(0.001),
    height_m: 3.001,
  }
}

test "there's nothing to level without a level, or without a removal date" {
  expect level_fill(small_site(), make(small_site())) is none

  var site = site_at(2)
  site.calendar.deadline = on("2027-04-18")
  expect level_fill(site, make(site)) is none
}

test "a top-up can use the last grain of sand, and no more" {
  var site = site_at(3.291)
  site.fill.sand_m3 = 350
  expect levelled(site).work == :top_up(0.5)
  expect sand_used_m3(site, make(site)) == 350

  site.fill.sand_m3 = 349.99999
  expect levelled(site) == Levelling {
    level_m: 3.291,
    allowance: on_day_60,
    needed_m: 3.5,
    work: :held_back(0.5, [:short_of_sand(1)]),
    height_m: 3,
  }

  expect sand_used_m3(site, make(site)) == 300
}

test "sand that comes off isn't taken back" {
  expect sand_used_m3(site_at(0), make(site_at(0))) == 300
}

test "a top-up can be as heavy as the clay carries, and no heavier" {
  expect levelled(site_at(4.141)).work == :top_up(1.35)
  expect levelled(site_at(4.142)) == Levelling {
    level_m: 4.142,
    allowance: on_day_60,
    needed_m: 4.351,
    work: :held_back(1.351, [:too_weak(1.24)]),
    height_m: 3,
  }
}

test "a top-up is judged by the strength that the clay has gained over the days off" {
  var site = site_at(4.142)
  site.calendar.holidays.add(on("2027-04-19"))
  expect levelled(site).work == :top_up(1.351)
}

test "the gap between lifts doesn't hold back a top-up" {
  var site = as_of(site_at(3), 28, [0, 2, 27])
  site.fill.min_gap_days = 100
  expect levelled(site).work == :top_up(0.209)
}

test "fill comes off even if what stays is more than the clay should carry" {
  var site = as_of(site_at(2), 28, [0, 2, 27])
  site.fill.safety_factor = 100
  expect levelled(site).work == :remove(0.791)
}

type DaysOff = Int where 0 <= it <= 30
type LoadKpa = Int where 0 <= it <= 70

// The target is reached on day 60.
test "after any days off, the work is what a new forecast on the removal day would give" (
  days_off: DaysOff,
  final_load: LoadKpa,
) {
  var site = Site { ..site_at(each(2, 3)), final_load_kpa: Kpa(final_load) }
  for day in 60..60 + days_off {
    site.calendar.holidays.add(site.calendar.date(day) else panic("it's in 2027"))
  }

  removal_day = make(site).removal?.day else panic("the target is reached")
  expect levelled(site) == levelled(as_of(site, removal_day, [0, 2, 27]))
}

type LevelMillimetres = Int where 0 <= it <= 1_000_000

test "a finished level changes no plan" (sample: SampleRecord, level: LevelMillimetres) {
  site = sample.site()
  expect make(Site { ..site, finished_level_m: Metres.units(level) }) == make(site)
}
