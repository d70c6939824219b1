// Which records are read, and which are refused. They're JSON, since no Record holds a bad one.
import json
import ./example { example_json, with_field, without_field }
import ./site { answer_to }

fn file_with_dates(today: Str, lift_dates: [Str]) -> Text {
  dates = lift_dates.map(date => json.quote(date)).join(", ")
  record = "\{\"today\": \"{today}\", \"lift_dates\": [{dates}]}"
  with_field(example_json, "record", record)
}

test "today is from the start to the deadline" {
  expect answer_to(file_with_dates(each("2027-02-01", "2028-03-31"), [])) == "accepted"
  expect answer_to(file_with_dates(each("2027-01-31", "2028-04-01"), []))
    == "record.today must be from the start to the deadline"
}

test "lift dates rise strictly, from the start to the day before today" {
  expect answer_to(file_with_dates("2027-03-01", ["2027-02-01", "2027-02-28"])) == "accepted"
  expect answer_to(file_with_dates("2027-03-01", ["2027-02-10", each("2027-02-10", "2027-02-09")]))
    == `"record.lift_dates": each date must be after the one before`
  expect answer_to(file_with_dates("2027-03-01", ["2027-01-31", "2027-02-10"]))
    == "record.lift_dates can't be before the start"
  expect answer_to(file_with_dates("2027-03-01", ["2027-02-01", each("2027-03-01", "2027-03-02")]))
    == `"record": lift_dates must be before today`
}

test "recorded lifts have to be among the fill's, and within its sand" {
  dates = ["2027-02-01", "2027-02-02", "2027-02-03", "2027-02-04", "2027-02-05", "2027-02-06"]
  expect answer_to(file_with_dates("2027-03-01", dates[..5])) == "accepted"
  expect answer_to(file_with_dates("2027-03-01", dates))
    == "record.lift_dates has more dates than there are lifts"

  two_lifts = file_with_dates("2027-03-01", dates[..2])
  expect answer_to(with_field(two_lifts, "fill.sand_m3", "15000")) == "accepted"
  expect answer_to(with_field(two_lifts, "fill.sand_m3", "14999.99999"))
    == "the lifts in record.lift_dates need more sand than sand_m3, which is the whole job's"
}

test "a record needs its lift dates, even if there are none" {
  expect answer_to(without_field(file_with_dates("2027-03-01", []), "record.lift_dates"))
    == `"record.lift_dates": is needed`
}

pub fn file_with_plate(readings: [(Str, Str)]) -> Text {
  plate = readings.map(((date, mm)) => "\{\"date\": \"{date}\", \"settled_mm\": {mm}}").join(", ")
  with_field(file_with_dates("2027-03-01", []), "record.plate", "[{plate}]")
}

test "plate readings' dates rise strictly, from the start to today" {
  expect answer_to(file_with_plate([])) == "accepted"
  expect answer_to(file_with_plate([("2027-02-01", "5"), ("2027-03-01", "4")])) == "accepted"
  expect answer_to(file_with_plate([("2027-02-10", "4"), (each("2027-02-10", "2027-02-09"), "5")]))
    == `"record.plate": each date must be after the one before`
  expect answer_to(file_with_plate([("2027-01-31", "0"), ("2027-02-10", "5")]))
    == "record.plate can't have a reading before the start"
  expect answer_to(file_with_plate([("2027-03-02", "5")]))
    == `"record": plate readings can't be after today`
}

test "a plate reading is from 0 to 1,000,000 mm, with one decimal place" {
  expect answer_to(file_with_plate([("2027-02-10", each("0", "0.1", "1000000"))])) == "accepted"
  expect answer_to(file_with_plate([("2027-02-10", each("-0.1", "1000000.1"))]))
    == `"record.plate[0].settled_mm": must be from 0 to 1000000`
  expect answer_to(file_with_plate([("2027-02-10", "0.05")]))
    == `"record.plate[0].settled_mm": must have at most 1 digits after the point`
}
