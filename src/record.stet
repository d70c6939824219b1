// What has really happened on site so far.
import time { Date }
import ./units { Millimetres }

type Settled = Millimetres where 0 <= it <= 1_000_000, "must be from 0 to 1000000"

// What the settlement plate showed on a morning.
pub data PlateReading { date: Date, settled_mm: Settled }

type LiftDates = List<Date>
  where every at in 1..it.size { it[at - 1].is_before(it[at]) },
    "each date must be after the one before"

type Plate = List<PlateReading>
  where every at in 1..it.size { it[at - 1].date.is_before(it[at].date) },
    "each date must be after the one before"

pub data Record {
  today: Date,            // the first day that's still to be planned
  lift_dates: LiftDates,  // when each of the first lifts went on
  plate: Plate = [],
}
  where lift_dates.all(date => date.is_before(today)), "lift_dates must be before today",
    plate.all(reading => not reading.date.is_after(today)), "plate readings can't be after today"
