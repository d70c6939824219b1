// What has really happened on site so far.
import time { Date }

type LiftDates = List<Date>
  where every at in 1..it.size { it[at - 1].is_before(it[at]) },
    "each date must be after the one before"

pub data Record {
  today: Date,            // the first day that's still to be planned
  lift_dates: LiftDates,  // when each of the first lifts went on
} where lift_dates.all(date => date.is_before(today)), "lift_dates must be before today"
