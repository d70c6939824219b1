// Sites for tests: one that's small enough to work out by hand, and generated ones like real sites.
import time { Date }
import ./calendar { Calendar, Weekday }
import ./drains { Drains, Pattern }
import ./fill { Fill }
import ./plan { make }
import ./record { PlateReading, Record }
import ./site { Site }
import ./soil { Drainage, Layer, Soil }
import ./units { CubicMetres, Factor, Hundredths, Kpa, Metres, Millimetres }

pub fn on(text: Str) -> Date { Date.parse(text) else panic("the test's date is valid") }

// Each metre of fill weighs 20 kPa, needs 100 m³ of sand, and in the end settles 80 mm. The clay
// can take 2 m at first. Day 0 is a Thursday.
pub fn small_site() -> Site {
  clay = Layer {
    name: "Clay",
    thickness_m: 4,
    mv_m2_per_mn: 1.0,
    cv_m2_per_year: 20.0,
    strength_kpa: 10.0,
    strength_gain: 0.25,
  }

  Site {
    soil: Soil { layers: [clay], drainage: :top_and_bottom },
    fill: Fill {
      lifts_m: [1, 1, 1],
      unit_weight_kn_m3: 20,
      area_m2: 100,
      sand_m3: 300,
      safety_factor: 1.25,
    },
    calendar: Calendar { start: on("2027-02-18"), deadline: on("2027-06-30") },
    target_settlement_mm: 200,
    final_load_kpa: 50,
  }
}

// The site, once its first lifts have gone on on these days, with what its plate showed on others.
pub fn as_of(
  site: Site,
  today: Int,
  lift_days: [Int],
  plate_mm: [(Int, Millimetres)] = [],
) -> Site {
  start = site.calendar.start
  lift_dates = lift_days.map(day => days_after(start, day))
  plate =
    plate_mm.map(((day, settled_mm)) => PlateReading { date: days_after(start, day), settled_mm })
  Site { ..site, record: Record { today: days_after(start, today), lift_dates, plate } }
}

// Moves a figure to a limit, or to either side of it.
pub type Nudge = Int where -1 <= it <= 1

// A generated Soil can have any figures that a file may give, and is seldom like real ground. These
// cover the ranges that README.md gives the solver's accuracy for.
type ZeroToThree = Int where 0 <= it <= 3
type OneToFour = Int where 1 <= it <= 4
pub type OneToTwenty = Int where 1 <= it <= 20
type HalfMetres = Int where 1 <= it <= 80
type Doublings = Int where 0 <= it <= 15
type StartingKpa = Int where 8 <= it <= 40
type GainPercent = Int where 0 <= it <= 40
type SpacingTenths = Int where 10 <= it <= 30
type DepthQuarters = Int where 1 <= it <= 200

data SampleLayer {
  half_metres: HalfMetres,
  mv_tenths: OneToTwenty,
  cv_doublings: Doublings,
  ch_over_cv: OneToFour?,
  strength_kpa: StartingKpa,
  gain_percent: GainPercent,
}

data SampleDrains {
  pattern: Pattern,
  spacing_tenths: SpacingTenths,
  depth_quarters: DepthQuarters,
  smear_diameter_ratio: OneToFour,
  smear_permeability_ratio: OneToFour,
}

// Generated numbers lean toward small ones, so these give most samples several layers and drains.
pub data SampleSoil {
  layers: [SampleLayer; 4],
  layers_left_out: ZeroToThree,
  drainage: Drainage,
  drains: SampleDrains,
  drain_choice: OneToFour,
}

fn SampleLayer.layer(self) -> Layer {
  cv = 0.125 * F64(2).powi(@cv_doublings)
  Layer {
    thickness_m: Metres.units(@half_metres * 500),
    mv_m2_per_mn: F64(@mv_tenths) / 10.0,
    cv_m2_per_year: cv,
    ch_m2_per_year: if @ch_over_cv is some(ratio) { F64(ratio) * cv } else { none },
    strength_kpa: F64(@strength_kpa),
    strength_gain: F64(@gain_percent) / 100.0,
  }
}

fn SampleDrains.drains(self) -> Drains {
  Drains {
    pattern: @pattern,
    spacing_m: Metres.units(@spacing_tenths * 100),
    diameter_m: 0.06,
    depth_m: Metres.units(@depth_quarters * 250),
    smear_diameter_ratio: F64(@smear_diameter_ratio),
    smear_permeability_ratio: F64(@smear_permeability_ratio),
  }
}

pub fn SampleSoil.soil(self) -> Soil {
  Soil {
    layers: @layers[@layers_left_out..].map(sample => sample.layer()),
    drainage: @drainage,
    drains: if @drain_choice < 4 { @drains.drains() } else { none },
  }
}

// The soil as it would be entered with every cv and ch at this percentage.
pub fn slowed(take soil: Soil, percent: Int) -> Soil {
  share = F64(percent) / 100.0
  for edit layer in soil.layers {
    layer.cv_m2_per_year *= share
    if layer.ch_m2_per_year is some(ch) { layer.ch_m2_per_year = ch * share }
  }

  soil
}

type LiftMillimetres = Int where 100 <= it <= 1500
type WeightHundredths = Int where 1400 <= it <= 2200
type AreaHundredths = Int where 1 <= it <= 5_000_000
type FactorHundredths = Int where 100 <= it <= 200
type SpareSandUnits = Int where -1 <= it <= 1
type DaysIntoJob = Int where 0 <= it <= 45
type DaysInto2027 = Int where 0 <= it <= 430  // This reaches past a leap day.
type TargetPercent = Int where 1 <= it <= 60
type LoadHundredths = Int where 0 <= it <= 20_000

pub data SampleSite {
  soil: SampleSoil,
  lifts: [LiftMillimetres; 4],
  unit_weight: WeightHundredths,
  area: AreaHundredths,
  lifts_without_sand: ZeroToThree,
  spare_sand: SpareSandUnits,  // so that it just covers a lift, or just doesn't
  safety_factor: FactorHundredths,
  gap_days: OneToTwenty,
  start: DaysInto2027,
  days_cut_short: DaysIntoJob,
  weekend: [Weekday; 2],
  holidays: [DaysIntoJob; 4],
  target: TargetPercent,  // of the settlement that all the lifts would cause in the end
  final_load: LoadHundredths,
}

fn days_after(date: Date, days: Int) -> Date { date.plus_days(days) else panic("it's near 2027") }

pub fn SampleSite.site(self) -> Site {
  soil = @soil.soil()
  sand_units = @area * @lifts[..4 - @lifts_without_sand].sum() + @spare_sand
  fill = Fill {
    lifts_m: @lifts.map(millimetres => Metres.units(millimetres)),
    unit_weight_kn_m3: Hundredths.units(@unit_weight),
    area_m2: Hundredths.units(@area),
    sand_m3: CubicMetres.units(sand_units),
    safety_factor: Factor.units(@safety_factor),
    min_gap_days: @gap_days,
  }

  start = days_after(on("2027-01-01"), @start)
  calendar = Calendar {
    start,
    deadline: days_after(start, 45 - @days_cut_short),
    weekend: @weekend,
    holidays: Set.of(@holidays.map(day => days_after(start, day))),
  }

  final_m = soil.final_settlement_m(F64(fill.load_kpa(fill.full_height_m())))
  target_units = (final_m * 100.0 * F64(@target)).ceil().to_int() else panic("it's finite")
  Site {
    soil,
    fill,
    calendar,
    target_settlement_mm: Millimetres.units(target_units),
    final_load_kpa: Kpa.units(@final_load),
  }
}

type DaysBack = Int where 0 <= it <= 12
type Today = Int where 0 <= it <= 16  // The days up to a reading are stepped for each pace.
type PercentSlower = Int where 0 <= it <= 30
type PercentOver = Int where 0 <= it <= 20

pub data SampleRecord {
  job: SampleSite,
  today: Today,
  lifts_back: [DaysBack; 4],     // from yesterday
  readings_back: [DaysBack; 2],  // from today
  readings_left_out: ZeroToThree,
  slower: PercentSlower,  // how the clay really drains
  plate_over: PercentOver,
  target_divisor: OneToFour,  // so that some reach it before today
}

// Different days in order, counted back from the last. Those before the start are dropped.
fn days_back_from(last: Int, counts: [DaysBack]) -> List<Int> {
  Set.of(counts.map(count => last - count)).keys().filter(day => day >= 0).sorted()
}

pub fn SampleRecord.site(self) -> Site {
  var site = @job.site()
  site.target_settlement_mm = site.target_settlement_mm.div(@target_divisor, :up)
  today = min(@today, site.calendar.deadline_day())
  var lift_days = days_back_from(today - 1, @lifts_back)
  while not site.fill.has_sand_for(site.fill.height_of_first(lift_days.size)) {
    _ = lift_days.pop()
  }

  real = make(as_of(Site { ..site, soil: slowed(site.soil, 100 - @slower) }, today, lift_days))
  plate_mm = days_back_from(today, @readings_back[@readings_left_out % 3..]).map(day => {
    (day, Millimetres.units(real.forecasts[day].settlement_mm.units * (100 + @plate_over) / 100))
  })

  as_of(site, today, lift_days, plate_mm)
}
