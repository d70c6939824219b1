import ./samples { on }

// It starts on a Thursday.
const february = Calendar { start: on("2027-02-18"), deadline: on("2027-03-01") }

expect weekday(on("2027-02-18")) == :thursday
expect february.deadline_day() == 11

test "Friday is the day off unless others are given" {
  expect february.is_working_day(0) and not february.is_working_day(1)
  expect february.is_working_day(2) and february.is_working_day(3)
  expect Calendar { ..february, weekend: [] }.is_working_day(1)
}

test "the next working day skips a weekend and the holiday after it" {
  calendar = Calendar {
    ..february,
    weekend: [:friday, :saturday],
    holidays: Set.of([on("2027-02-21")]),
  }

  expect calendar.next_working_day(0) == 0
  expect calendar.next_working_day(1) == 4
}

test "there's no working day after the last date" {
  last = on("9999-12-31")  // A Friday.
  expect Calendar { start: last, deadline: last }.next_working_day(0) is none
}
