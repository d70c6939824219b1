// Everything that the engineer enters, and how it's read from JSON.
import json { Json }
import ./calendar { Calendar }
import ./fill { Fill, Kpa }
import ./record { Record }
import ./soil { Soil }

pub type Millimetres = Decimal(1)

type Target = Millimetres where 0 < it <= 1_000_000, "must be from 0.1 to 1000000"
type FinalLoad = Kpa where 0 <= it <= 100_000, "must be from 0 to 100000"

pub data Site {
  name: Text? = none,
  soil: Soil,
  fill: Fill,
  calendar: Calendar,
  target_settlement_mm: Target,
  final_load_kpa: FinalLoad,  // the factory, and any fill that stays under it
  record: Record? = none,
}
  where calendar.has_day_for_removal(), "the calendar has no working day on or after the deadline",
    soil.keeps_thickness_under(max(F64(fill.load_kpa(fill.full_height_m())), F64(final_load_kpa))),
    "the load would squeeze a layer to nothing, so check the units of mv_m2_per_mn",
    if record is some(done) { 0 <= calendar.day_of(done.today) <= calendar.deadline_day() },
    "record.today must be from the start to the deadline"

Site is Json

// The first day that's still to be planned.
pub fn Site.today(self) -> Size {
  if @record is some(record) { @calendar.day_of(record.today) } else { 0 }
}

// This is strict, so that a misspelled "holidays" is refused and not taken for none.
pub fn read(source: [u8]) -> Site { json.decode_strict<Site>(source) }
