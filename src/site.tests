import ./example { example_json, with_field, without_field }
import ./record { file_with_plate }

pub fn answer_to(source: Str) -> Text {
  _ = read(source) catch e { return e.public_message() }
  "accepted"
}

// What's said of the example once this field has this value.
fn answer_with(path: Str, value: Str) -> Text { answer_to(with_field(example_json, path, value)) }

test "the example is read" {
  site = read(example_json)
  expect site.soil.layers.map(layer => layer.ch_m2_per_year) == [none, 3.0, 5.0]
  expect site.soil.drains?.spacing_m == 1.2
  expect site.fill.full_height_m() == 4.75
  expect site.calendar.holidays.size == 5
  expect site.target_settlement_mm == 650
}

test "a value out of range is named" {
  expect answer_with("soil.layers[1].thickness_m", "0")
    == `"soil.layers[1].thickness_m": must be from 0.001 to 1000`
  expect answer_with("soil.layers[0].cv_m2_per_year", `"NaN"`)
    == `"soil.layers[0].cv_m2_per_year": must be from 0.000001 to 1000000000`
  expect answer_with("fill.safety_factor", "0.9") == `"fill.safety_factor": must be from 1 to 100`
  expect answer_with("fill.lifts_m", "[]") == `"fill.lifts_m": needs at least one lift`
  expect answer_with("fill.lifts_m[0]", "1000") == `"fill": the lifts add up to more than 1000 m`
}

test "a safety factor with too many places is refused, and not rounded" {
  expect answer_with("fill.safety_factor", "1.504")
    == `"fill.safety_factor": must have at most 2 digits after the point`
}

test "a length, weight, area, volume, target or load with too many places is refused" {
  (path, too_fine, places) = each(
    ("soil.layers[1].thickness_m", "6.0001", 3),
    ("soil.drains.spacing_m", "1.2001", 3),
    ("fill.unit_weight_kn_m3", "18.001", 2),
    ("fill.area_m2", "6000.001", 2),
    ("fill.sand_m3", "30000.000001", 5),
    ("target_settlement_mm", "650.01", 1),
    ("final_load_kpa", "70.001", 2),
  )
  expect answer_with(path, too_fine)
    == "\"{path}\": must have at most {places} digits after the point"
}

test "lifts are at least a day apart" {
  expect answer_with("fill.min_gap_days", "0") == `"fill.min_gap_days": must be at least 1`
  expect read(without_field(example_json, "fill.min_gap_days")).fill.min_gap_days == 1
}

test "a holiday that's listed twice is refused" {
  expect answer_with("calendar.holidays[1]", `"2027-02-21"`).starts_with(`"calendar.holidays`)
}

test "smear has no default" {
  path = each("soil.drains.smear_diameter_ratio", "soil.drains.smear_permeability_ratio")
  expect answer_to(without_field(example_json, path)) == "\"{path}\": is needed"
}

test "a misspelled or missing field is refused" {
  expect answer_to(example_json.replace(`"holidays"`, `"holiday"`))
    .contains("Did you mean holidays?")
  expect answer_to(without_field(example_json, "fill.area_m2")) == `"fill.area_m2": is needed`
}

test "values that can't go together are refused" {
  expect answer_with("calendar.deadline", `"2027-01-31"`)
    == `"calendar": the deadline is before the start`
  expect answer_with("calendar.deadline", `"9999-12-31"`)
    == "the calendar has no working day on or after the deadline"
  expect answer_with("soil.drains.spacing_m", "0.12")
    == `"soil.drains": the drains and their smear zones must be narrower than their spacing`
  expect answer_with("soil.layers[1].mv_m2_per_mn", "110")
    == "the load would squeeze a layer to nothing, so check the units of mv_m2_per_mn"
  expect answer_with("final_load_kpa", "910")
    == "the load would squeeze a layer to nothing, so check the units of mv_m2_per_mn"
  expect answer_with("fill.lifts_m[0]", "48")
    == "the load would squeeze a layer to nothing, so check the units of mv_m2_per_mn"
}

test "a finished level is from 0 to 1,000 m, with three decimal places" {
  expect read(example_json).finished_level_m is none
  expect read(with_field(example_json, "finished_level_m", "null")).finished_level_m is none
  expect read(with_field(example_json, "finished_level_m", "3.913")).finished_level_m == 3.913
  expect answer_with("finished_level_m", each("0", "0.001", "1000")) == "accepted"
  expect answer_with("finished_level_m", each("-0.5", "-0.001", "1000.001"))
    == `"finished_level_m": must be from 0 to 1000`
  expect answer_with("finished_level_m", "2.0001")
    == `"finished_level_m": must have at most 3 digits after the point`
  expect answer_with("finished_level_m", each("true", "[2]", `"high"`, "1e30"))
    .starts_with(`"finished_level_m": `)
}

test "a damaged file is read or refused, and never panics" (position: u16, new_byte: u8?) {
  recorded =
    with_field(file_with_plate([("2027-02-10", "5")]), "record.lift_dates", `["2027-02-02"]`)
  var source = copy each(example_json, recorded[..]).bytes
  index = Int(position) % source.size
  if new_byte is some(byte) { source[index] = byte } else { source.truncate(index) }
  _ = read(source) catch e { expect not e.public_message().is_empty() }
}
