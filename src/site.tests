const example: Str = embed "../examples/factory.json"

// What's said of the example once one piece of its text has been replaced.
fn complaint(original: Str, replacement: Str) -> Text {
  expect example.contains(original)
  _ = read(example.replace(original, replacement)) catch e { return "{e}" }
  "accepted"
}

test "the example is read" {
  site = read(example)
  expect site.soil.layers.map(layer => layer.ch_m2_per_year) == [none, 3.0, 5.0]
  expect site.soil.drains?.spacing_m == 1.2
  expect site.fill.full_height_m() == 4.75
  expect site.calendar.holidays.size == 5
  expect site.target_settlement_mm == 650
}

test "a value out of range is named" {
  expect complaint(`"thickness_m": 6`, `"thickness_m": 0`)
    == `"soil.layers[1].thickness_m": must be from 0.001 to 1000`
  expect complaint(`"cv_m2_per_year": 5`, `"cv_m2_per_year": "NaN"`)
    == `"soil.layers[0].cv_m2_per_year": must be from 0.000001 to 1000000000`
  expect complaint(`"safety_factor": 1.5`, `"safety_factor": 0.9`)
    == `"fill.safety_factor": must be from 1 to 100`
  expect complaint("[1.5, 1.0, 1.0, 0.75, 0.5]", "[]") == `"fill.lifts_m": needs at least one lift`
  expect complaint("[1.5,", "[1000,") == `"fill": the lifts add up to more than 1000 m`
}

test "a safety factor with too many places is refused, and not rounded" {
  expect complaint(`"safety_factor": 1.5`, `"safety_factor": 1.504`)
    == `"fill.safety_factor": must have at most 2 digits after the point`
}

test "every other exact figure is refused too if it has too many places" {
  (field, given, too_fine, places) = each(
    ("thickness_m", "6", "6.0001", 3),
    ("spacing_m", "1.2", "1.2001", 3),
    ("unit_weight_kn_m3", "18", "18.001", 2),
    ("area_m2", "6000", "6000.001", 2),
    ("sand_m3", "30000", "30000.000001", 5),
    ("target_settlement_mm", "650", "650.01", 1),
    ("final_load_kpa", "70", "70.001", 2),
  )
  expect complaint("\"{field}\": {given}", "\"{field}\": {too_fine}")
    .ends_with("{field}\": must have at most {places} digits after the point")
}

test "lifts are at least a day apart" {
  expect complaint(`"min_gap_days": 7`, `"min_gap_days": 0`)
    == `"fill.min_gap_days": must be at least 1`
  expect read(example.replace(",\n    \"min_gap_days\": 7", "")).fill.min_gap_days == 1
}

test "a holiday that's listed twice is refused" {
  expect complaint("2027-03-26", "2027-02-21").starts_with(`"calendar.holidays`)
}

test "smear has no default" {
  line = each(`"smear_diameter_ratio": 2,`, ",\n      \"smear_permeability_ratio\": 2")
  expect complaint(line, "").ends_with(`_ratio": is needed`)
}

test "a misspelled or missing field is refused" {
  expect complaint(`"holidays"`, `"holiday"`).contains("Did you mean holidays?")
  expect complaint(`"area_m2": 6000,`, "") == `"fill.area_m2": is needed`
}

test "values that can't go together are refused" {
  expect complaint("2028-03-31", "2027-01-31") == `"calendar": the deadline is before the start`
  expect complaint("2028-03-31", "9999-12-31")
    == "the calendar has no working day on or after the deadline"
  expect complaint(`"spacing_m": 1.2`, `"spacing_m": 0.12`)
    == `"soil.drains": the drains and their smear zones must be narrower than their spacing`
  expect complaint(`"mv_m2_per_mn": 1.1`, `"mv_m2_per_mn": 110`)
    == "the load would squeeze a layer to nothing, so check the units of mv_m2_per_mn"
  expect complaint(`"final_load_kpa": 70`, `"final_load_kpa": 910`)
    == "the load would squeeze a layer to nothing, so check the units of mv_m2_per_mn"
  expect complaint("[1.5,", "[48,")
    == "the load would squeeze a layer to nothing, so check the units of mv_m2_per_mn"
}

// What's said of the example with a record that has these fields.
fn record_complaint(fields: Str) -> Text {
  complaint(`"final_load_kpa": 70`, "\"final_load_kpa\": 70, \"record\": \{{fields}}")
}

test "today is from the start to the deadline" {
  for today in ["2027-02-01", "2028-03-31"] {
    expect record_complaint("\"today\": \"{today}\"") == "accepted"
  }

  for today in ["2027-01-31", "2028-04-01"] {
    expect record_complaint("\"today\": \"{today}\"")
      == "record.today must be from the start to the deadline"
  }
}

test "a damaged file is read or refused, and never panics" (position: u16, new_byte: u8?) {
  var source = copy example.bytes
  index = Int(position) % source.size
  if new_byte is some(byte) { source[index] = byte } else { source.truncate(index) }
  _ = read(source) catch e { expect not "{e}".is_empty() }
}
