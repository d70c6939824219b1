// Everything that the engineer enters, and how it's read from JSON.
import json { Json }
import time
import ./calendar { Calendar }
import ./fill { Fill }
import ./record { PlateReading, Record }
import ./soil { Soil }
import ./units { Kpa, Metres, Millimetres }

type Target = Millimetres where 0 < it <= 1_000_000, "must be from 0.1 to 1000000"
type FinalLoad = Kpa where 0 <= it <= 100_000, "must be from 0 to 100000"
type Level = Metres where 0 <= it <= 1000, "must be from 0 to 1000"

pub data Site {
  name: Text? = none,
  soil: Soil,
  fill: Fill,
  calendar: Calendar,
  target_settlement_mm: Target,
  final_load_kpa: FinalLoad,        // the factory, and any fill that stays under it
  finished_level_m: Level? = none,  // where the fill's top should end up, above the original ground
  record: Record? = none,
}
  where calendar.has_day_for_removal(), "the calendar has no working day on or after the deadline",
    soil.keeps_thickness_under(max(F64(fill.load_kpa(fill.full_height_m())), F64(final_load_kpa))),
    "the load would squeeze a layer to nothing, so check the units of mv_m2_per_mn",
    if record is some(done) { 0 <= calendar.day_of(done.today) <= calendar.deadline_day() },
    "record.today must be from the start to the deadline",
    if record is some(done) { done.lift_dates.all(date => calendar.day_of(date) >= 0) },
    "record.lift_dates can't be before the start",
    if record is some(done) {
      done.plate.all(reading => calendar.day_of(reading.date) >= 0)
    }, "record.plate can't have a reading before the start",
    (record?.lift_dates.size else 0) <= fill.lifts_m.size,
    "record.lift_dates has more dates than there are lifts",
    fill.has_sand_for(fill.height_of_first(record?.lift_dates.size else 0)),
    "the lifts in record.lift_dates need more sand than sand_m3, which is the whole job's"

Site is Json

// The first day that's still to be planned.
pub fn Site.today(self) -> Size {
  claim result
    == time.epoch_day(@record?.today else @calendar.start) - time.epoch_day(@calendar.start)

  if @record is some(record) { @calendar.day_of(record.today) } else { 0 }
}

// How many of the lifts have really gone on.
pub fn Site.recorded_lifts(self) -> Size {
  claim every lift: Int { (@recorded_day(lift) is not none) == (0 <= lift < result) }

  @record?.lift_dates.size else 0
}

// The day on which a lift really went on, if it has.
pub fn Site.recorded_day(self, lift: Int) -> Int? {
  claim if @record is some(record) and record.lift_dates.get(lift) is some(date) {
    result is some(day) and day == time.epoch_day(date) - time.epoch_day(@calendar.start)
  } else {
    result is none
  }

  record = try @record
  @calendar.day_of(try record.lift_dates.get(lift))
}

pub fn Site.latest_plate(self) -> PlateReading? {
  claim if result is some(latest) {
    @record is some(record)
      and record.plate.has(latest)
      and every reading in record.plate { not reading.date.is_after(latest.date) }
  } else {
    (@record?.plate.size else 0) == 0
  }

  (try @record).plate.last()
}

// This is strict, so that a misspelled "holidays" is refused and not taken for none.
pub fn read(source: [u8]) -> Site { json.decode_strict<Site>(source) }
