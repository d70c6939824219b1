const example: Str = embed "../examples/factory.json"

fn answer_to(source: Str) -> Text {
  _ = read(source) catch e { return e.public_message() }
  "accepted"
}

// What's said of the example once one piece of its text has been replaced.
fn complaint(original: Str, replacement: Str) -> Text {
  expect example.contains(original)
  answer_to(example.replace(original, replacement))
}

test "the example is read" {
  site = read(example)
  expect site.soil.layers.map(layer => layer.ch_m2_per_year) == [none, 3.0, 5.0]
  expect site.soil.drains?.spacing_m == 1.2
  expect site.fill.full_height_m() == 4.75
  expect site.calendar.holidays.size == 5
  expect site.target_settlement_mm == 650
}

test "a value out of range is named" {
  expect complaint(`"thickness_m": 6`, `"thickness_m": 0`)
    == `"soil.layers[1].thickness_m": must be from 0.001 to 1000`
  expect complaint(`"cv_m2_per_year": 5`, `"cv_m2_per_year": "NaN"`)
    == `"soil.layers[0].cv_m2_per_year": must be from 0.000001 to 1000000000`
  expect complaint(`"safety_factor": 1.5`, `"safety_factor": 0.9`)
    == `"fill.safety_factor": must be from 1 to 100`
  expect complaint("[1.5, 1.0, 1.0, 0.75, 0.5]", "[]") == `"fill.lifts_m": needs at least one lift`
  expect complaint("[1.5,", "[1000,") == `"fill": the lifts add up to more than 1000 m`
}

test "a safety factor with too many places is refused, and not rounded" {
  expect complaint(`"safety_factor": 1.5`, `"safety_factor": 1.504`)
    == `"fill.safety_factor": must have at most 2 digits after the point`
}

test "every other exact figure is refused too if it has too many places" {
  (field, given, too_fine, places) = each(
    ("thickness_m", "6", "6.0001", 3),
    ("spacing_m", "1.2", "1.2001", 3),
    ("unit_weight_kn_m3", "18", "18.001", 2),
    ("area_m2", "6000", "6000.001", 2),
    ("sand_m3", "30000", "30000.000001", 5),
    ("target_settlement_mm", "650", "650.01", 1),
    ("final_load_kpa", "70", "70.001", 2),
  )
  expect complaint("\"{field}\": {given}", "\"{field}\": {too_fine}")
    .ends_with("{field}\": must have at most {places} digits after the point")
}

test "lifts are at least a day apart" {
  expect complaint(`"min_gap_days": 7`, `"min_gap_days": 0`)
    == `"fill.min_gap_days": must be at least 1`
  expect read(example.replace(",\n    \"min_gap_days\": 7", "")).fill.min_gap_days == 1
}

test "a holiday that's listed twice is refused" {
  expect complaint("2027-03-26", "2027-02-21").starts_with(`"calendar.holidays`)
}

test "smear has no default" {
  line = each(`"smear_diameter_ratio": 2,`, ",\n      \"smear_permeability_ratio\": 2")
  expect complaint(line, "").ends_with(`_ratio": is needed`)
}

test "a misspelled or missing field is refused" {
  expect complaint(`"holidays"`, `"holiday"`).contains("Did you mean holidays?")
  expect complaint(`"area_m2": 6000,`, "") == `"fill.area_m2": is needed`
}

test "values that can't go together are refused" {
  expect complaint("2028-03-31", "2027-01-31") == `"calendar": the deadline is before the start`
  expect complaint("2028-03-31", "9999-12-31")
    == "the calendar has no working day on or after the deadline"
  expect complaint(`"spacing_m": 1.2`, `"spacing_m": 0.12`)
    == `"soil.drains": the drains and their smear zones must be narrower than their spacing`
  expect complaint(`"mv_m2_per_mn": 1.1`, `"mv_m2_per_mn": 110`)
    == "the load would squeeze a layer to nothing, so check the units of mv_m2_per_mn"
  expect complaint(`"final_load_kpa": 70`, `"final_load_kpa": 910`)
    == "the load would squeeze a layer to nothing, so check the units of mv_m2_per_mn"
  expect complaint("[1.5,", "[48,")
    == "the load would squeeze a layer to nothing, so check the units of mv_m2_per_mn"
}

fn with_level(level_m: Str) -> Text {
  example.replace(`"final_load_kpa"`, "\"finished_level_m\": {level_m}, \"final_load_kpa\"")
}

test "a finished level is from 0 to 1,000 m, with three decimal places" {
  expect read(example).finished_level_m is none
  expect read(with_level("3.913")).finished_level_m == 3.913
  expect answer_to(with_level(each("0", "0.001", "1000"))) == "accepted"
  expect answer_to(with_level(each("-0.5", "-0.001", "1000.001")))
    == `"finished_level_m": must be from 0 to 1000`
  expect answer_to(with_level("2.0001"))
    == `"finished_level_m": must have at most 3 digits after the point`
  expect answer_to(with_level(each("true", "[2]", `"high"`, "1e30")))
    .starts_with(`"finished_level_m": `)
}

fn with_record(today: Str, lift_dates: [Str]) -> Text {
  dates = lift_dates.map(date => json.quote(date)).join(", ")
  record = "\{\"today\": \"{today}\", \"lift_dates\": [{dates}]}"
  example.replace(`"final_load_kpa"`, "\"record\": {record}, \"final_load_kpa\"")
}

test "today is from the start to the deadline" {
  expect answer_to(with_record(each("2027-02-01", "2028-03-31"), [])) == "accepted"
  expect answer_to(with_record(each("2027-01-31", "2028-04-01"), []))
    == "record.today must be from the start to the deadline"
}

test "lift dates rise strictly, from the start to the day before today" {
  expect answer_to(with_record("2027-03-01", ["2027-02-01", "2027-02-28"])) == "accepted"
  expect answer_to(with_record("2027-03-01", ["2027-02-10", each("2027-02-10", "2027-02-09")]))
    == `"record.lift_dates": each date must be after the one before`
  expect answer_to(with_record("2027-03-01", ["2027-01-31", "2027-02-10"]))
    == "record.lift_dates can't be before the start"
  expect answer_to(with_record("2027-03-01", ["2027-02-01", each("2027-03-01", "2027-03-02")]))
    == `"record": lift_dates must be before today`
}

test "recorded lifts have to be among the fill's, and within its sand" {
  dates = ["2027-02-01", "2027-02-02", "2027-02-03", "2027-02-04", "2027-02-05", "2027-02-06"]
  expect answer_to(with_record("2027-03-01", dates[..5])) == "accepted"
  expect answer_to(with_record("2027-03-01", dates))
    == "record.lift_dates has more dates than there are lifts"

  two_lifts = with_record("2027-03-01", dates[..2])
  expect answer_to(two_lifts.replace("30000", "15000")) == "accepted"
  expect answer_to(two_lifts.replace("30000", "14999.99999"))
    == "the lifts in record.lift_dates need more sand than sand_m3, which is the whole job's"
}

test "a record needs its lift dates, even if there are none" {
  expect answer_to(with_record("2027-03-01", []).replace(`, "lift_dates": []`, ""))
    == `"record.lift_dates": is needed`
}

fn with_plate(readings: [(Str, Str)]) -> Text {
  plate = readings.map(((date, mm)) => "\{\"date\": \"{date}\", \"settled_mm\": {mm}}").join(", ")
  with_record("2027-03-01", []).replace(`"lift_dates"`, "\"plate\": [{plate}], \"lift_dates\"")
}

test "plate readings' dates rise strictly, from the start to today" {
  expect answer_to(with_plate([])) == "accepted"
  expect answer_to(with_plate([("2027-02-01", "5"), ("2027-03-01", "4")])) == "accepted"
  expect answer_to(with_plate([("2027-02-10", "4"), (each("2027-02-10", "2027-02-09"), "5")]))
    == `"record.plate": each date must be after the one before`
  expect answer_to(with_plate([("2027-01-31", "0"), ("2027-02-10", "5")]))
    == "record.plate can't have a reading before the start"
  expect answer_to(with_plate([("2027-03-02", "5")]))
    == `"record": plate readings can't be after today`
}

test "a plate reading is from 0 to 1,000,000 mm, with one decimal place" {
  expect answer_to(with_plate([("2027-02-10", each("0", "0.1", "1000000"))])) == "accepted"
  expect answer_to(with_plate([("2027-02-10", each("-0.1", "1000000.1"))]))
    == `"record.plate[0].settled_mm": must be from 0 to 1000000`
  expect answer_to(with_plate([("2027-02-10", "0.05")]))
    == `"record.plate[0].settled_mm": must have at most 1 digits after the point`
}

test "a damaged file is read or refused, and never panics" (position: u16, new_byte: u8?) {
  recorded = with_plate([("2027-02-10", "5")]).replace("[]", `["2027-02-02"]`)
  var source = copy each(example, recorded[..]).bytes
  index = Int(position) % source.size
  if new_byte is some(byte) { source[index] = byte } else { source.truncate(index) }
  _ = read(source) catch e { expect not e.public_message().is_empty() }
}
