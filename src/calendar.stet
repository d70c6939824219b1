// Which days the builders work. Inside the program a day is a count from the start, which is day 0.
import time { Date }

pub type Weekday = monday | tuesday | wednesday | thursday | friday | saturday | sunday

pub data Calendar {
  start: Date,
  deadline: Date,
  weekend: List<Weekday> = [:friday],
  holidays: Set<Date> = Set(),
} where start.day_number() <= deadline.day_number(), "the deadline is before the start"

pub fn weekday(date: Date) -> Weekday {
  claim Int(result) + 1 == date.weekday()

  Weekday.all[date.weekday() - 1]
}

pub fn Calendar.deadline_day(self) -> Int {
  claim result == time.epoch_day(@deadline) - time.epoch_day(@start)

  @deadline.day_number() - @start.day_number()
}

pub fn Calendar.day_of(self, date: Date) -> Int {
  claim result == time.epoch_day(date) - time.epoch_day(@start)

  date.day_number() - @start.day_number()
}

// This is none after the year 9999.
pub fn Calendar.date(self, day: Int) -> Date? { @start.plus_days(day) }

pub fn Calendar.is_working_day(self, day: Int) -> Bool {
  claim result
    == (@start.plus_days(day) is some(date)
      and not @holidays.has(date)
      and every day_off in @weekend { Int(day_off) + 1 != date.weekday() })

  date = @date(day) else return false
  not @weekend.has(weekday(date)) and not @holidays.has(date)
}

// The first working day that isn't before `earliest`, or none if the dates run out first.
pub fn Calendar.next_working_day(self, earliest: Size) -> Size? {
  claim if result is some(found) {
    earliest <= found
      and @is_working_day(found)
      and every day in earliest..found { not @is_working_day(day) }
  }

  claim if result is none {
    every day: Size {
      if day >= earliest { not @is_working_day(day) }
    }
  }

  var day = earliest
  while @date(day) is not none {
    if @is_working_day(day) { return day }
    day += 1
  }

  none
}

// Whether the fill could come off, even if the target were only reached on the deadline.
pub fn Calendar.has_day_for_removal(self) -> Bool { @next_working_day(@deadline_day()) is not none }
