// These tests run the real main on a simulated machine.
import json
import server/scenarios { CommandResult, run_command, start_command }
import ./printout { expect_report_of }
import ./samples { SampleRecord, SampleSite }
import ./units { Kpa }

const example: Str = embed "../examples/factory.json"
const example_report: Str = embed "../examples/factory.txt"

fn with_tool(scene: fn()) {
  scenarios.run(main, autostart: false, files: [("site.json", example)], scene)
}

// Runs the command with this text as its standard input.
pub fn run_on_json(source: Str) -> CommandResult {
  var result = CommandResult {}
  with_tool(() => { result = run_command("-", input: source) })
  result
}

pub fn run_on(given: site.Site) -> CommandResult { run_on_json(json.encode(given)) }

test "the example's plan is printed, from a file or from standard input" with scenarios {
  with_tool(() => {
    expect run_command("site.json") == CommandResult { stdout: example_report }
    expect run_command("-", input: example) == CommandResult { stdout: example_report }
  })
}

test "with square drains, the example's last lift waits a month longer" with scenarios {
  with_tool(() => {
    result = run_command("-", input: example.replace("triangular", "square"))
    expect result.stdout.contains("Tue 2027-08-17  197  Lift 5: add 0.500 m")
    expect result.stdout.contains("Wed 2027-09-22  233  Remove extra fill")
  })
}

test "a missed target exits with 1, and still prints the lifts" with scenarios {
  with_tool(() => {
    result = run_command("-", input: example.replace("2028-03-31", "2027-03-01"))
    expect result.exit_code == 1 and result.stderr == ""
    expect result.stdout.contains("No removal date.") and result.stdout.contains("Lift 1: add")
  })
}

fn with_record(source: Str, record: Str) -> Text {
  source.replace(`"final_load_kpa"`, "\"record\": {record}, \"final_load_kpa\"")
}

// Runs the example, with a record.
fn forecast(record: Str) -> CommandResult { run_command("-", input: with_record(example, record)) }

test "a record that can't be true, or that no pace fits, is refused" with scenarios {
  with_tool(() => {
    expect forecast(`{"today": "2027-03-01", "lift_dates": ["2027-02-01", "2027-03-01"]}`)
      == CommandResult {
        exit_code: 2,
        stderr: "preload: \"record\": lift_dates must be before today\n",
      }

    result = forecast(
      `{"today": "2027-04-05", "lift_dates": ["2027-02-01", "2027-03-01"], "plate": [`
        + `{"date": "2027-02-28", "settled_mm": 54.5}, {"date": "2027-04-04", "settled_mm": 2.0}]}`
    )
    expect result == CommandResult {
      exit_code: 2,
      stderr: "preload: the latest reading in record.plate is less than the forecast, "
        + "even at 1% of cv and ch\n",
    }
  })
}

// The example with four lifts on and sand for no more. It reaches the target on 2027-09-16.
fn short_of_sand_on(today: Str) -> Text {
  lift_dates = `["2027-02-01", "2027-03-01", "2027-05-02", "2027-06-17"]`
  record = "\{\"today\": \"{today}\", \"lift_dates\": {lift_dates}}"
  with_record(example.replace("30000", "26000"), record)
}

fn with_level(source: Str, level_m: Str, final_load_kpa: Kpa = 70) -> CommandResult {
  fields = "\"final_load_kpa\": {final_load_kpa}, \"finished_level_m\": {level_m}"
  run_command("-", input: source.replace(`"final_load_kpa": 70`, fields))
}

// Checks the verdict's sentence, and the calendar from its last row. The level has to leave the
// exit code, the curves and what's still to come as they were.
fn expect_levelling(source: Str, level_m: Str, final_load_kpa: Kpa, verdict: Str, ending: Str) {
  result = with_level(source, level_m, final_load_kpa)
  expect result.exit_code == 0
  expect result.stdout.contains("\n{verdict}\nThe settlement target")
  expect result.stdout.contains("\n{ending}\n\nSETTLEMENT CURVES")

  plain = with_level(source, "null", final_load_kpa)
  expect result.stdout.cut_text("CURVES").1 == plain.stdout.cut_text("CURVES").1
}

test "the builders are told how much fill to remove" with scenarios {
  with_tool(() => {
    expect_levelling(
      example,
      "2",
      70,
      "The fill can be levelled to 2.000 m on Tue 2027-08-17.",
      """
        Sat 2027-07-17  166  Lift 5: add 0.500 m            4.750        28,500         24.98           1.50
        Tue 2027-08-17  197  Remove 2.080 m (12,480 m³)     2.670
        The safety factor must be at least 1.50. The plan uses 28,500 of 30,000 m³ of sand.
        """,
    )
  })
}

test "a top-up counts toward the sand, and not toward the fill's weight" with scenarios {
  with_tool(() => {
    input = example.replace("30000", "32000")
    expect_levelling(
      input,
      "4.2",
      93,
      "The fill can be levelled to 4.200 m on Tue 2027-08-17.",
      """
        Tue 2027-08-17  197  Top up 0.315 m (1,890 m³)     5.065
        The safety factor must be at least 1.50. The plan uses 30,390 of 32,000 m³ of sand.
        """,
    )
    expect with_level(input, "4.2", 93).stdout
      .contains("Warning: the final load of 93.00 kPa is heavier than the fill's 85.50 kPa.\n")
  })
}

test "fill that's just high enough is left as it is" with scenarios {
  with_tool(() => {
    verdict = "The fill can be levelled to 3.913 m on Tue 2027-08-17."
    expect_levelling(example, "3.913", 90, verdict, """
      Tue 2027-08-17  197  Leave as it is          4.750
      The safety factor must be at least 1.50. The plan uses 28,500 of 30,000 m³ of sand.
      """)
  })
}

test "a level of 0 keeps the fill that has sunk by the removal's morning" with scenarios {
  with_tool(() => {
    input = example.replace("6000", "5912.5").replace(`mm": 650`, `mm": 657`)
    expect_levelling(
      input,
      "0",
      30,
      "The fill can be levelled to 0.000 m on Sat 2027-08-21.",
      """
        Sat 2027-08-21  201  Remove 4.090 m (24,182.125 m³)     0.660
        The height allows for 659.2 mm settled and 0.0 mm to come on Sat 2027-08-21.
        The safety factor must be at least 1.50. The plan uses 28,084.375 of 30,000 m³ of sand.
        """,
    )
  })
}

test "what settles over the holidays before the removal stays in the fill" with scenarios {
  with_tool(() => {
    holidays = List.filled_by(10, at => "\"2027-08-{17 + at}\", ").join("")
    input = example.replace(`"2027-12-16"`, holidays + `"2027-12-16"`)
    expect_levelling(
      input,
      "2",
      60,
      "The fill can be levelled to 2.000 m on Sat 2027-08-28.",
      """
        Sat 2027-08-28  208  Remove 2.076 m (12,456 m³)     2.674
        The height allows for 673.4 mm settled and 0.0 mm to come on Sat 2027-08-28.
        The safety factor must be at least 1.50. The plan uses 28,500 of 30,000 m³ of sand.
        """,
    )
    expect with_level(input, "2", 60).stdout.contains("""
      SETTLEMENT STILL TO COME, on Tue 2027-08-17
      Settled so far                             650.4 mm
      """)
  })
}

test "with a record, the fill to move goes by the lifts that went on" with scenarios {
  with_tool(() => {
    verdict = "The fill can be levelled to 1.500 m on Thu 2027-09-16."
    expect_levelling(short_of_sand_on("2027-09-16"), "1.5", 70, verdict, """
      Thu 2027-09-16  227  Remove 2.088 m (12,528 m³)     2.162
      Lift 5 is left out: lift 5 needs 2,500 m³ more sand than there is.
      The safety factor must be at least 1.50. The plan uses 25,500 of 26,000 m³ of sand.
      """)
  })
}

test "fill that has sunk with a plate that's ahead isn't taken off" with scenarios {
  with_tool(() => {
    input = with_record(example, """
      \{"today": "2027-08-17",
        "lift_dates": ["2027-02-01", "2027-03-01", "2027-05-02", "2027-06-17", "2027-07-17"],
        "plate": [\{"date": "2027-08-17", "settled_mm": 715}]}
      """)
    result = with_level(input, "2")
    expect result.exit_code == 0 and not result.stdout.contains("Warning")
    expect result.stdout.contains("""
      Tue 2027-08-17  197  Remove 2.015 m (12,090 m³)     2.735
      The height allows for the plate's lead of 64.6 mm.
      The safety factor must be at least 1.50. The plan uses 28,500 of 30,000 m³ of sand.
      """)
    expect result.stdout.contains("Settled so far                             650.4 mm\n")
  })
}

// The pace is 49%, and the 2.650 m that stays weighs just the final load.
test "the plate's lead counts below full pace too" with scenarios {
  with_tool(() => {
    input = with_record(example, """
      \{"today": "2027-04-05", "lift_dates": ["2027-02-01", "2027-03-01"], "plate": [
        \{"date": "2027-02-28", "settled_mm": 55}, \{"date": "2027-03-28", "settled_mm": 133},
        \{"date": "2027-04-04", "settled_mm": 150.5}]}
      """)
    result = with_level(input, "1.998", 47.7)
    expect result.exit_code == 0
    expect result.stdout.contains("""
      The settlement target of 650.0 mm is reached on Thu 2028-02-24.
      Warning: lift 2 went on with a safety factor of 1.38, below 1.50.

      CALENDAR
      """)
    expect result.stdout.contains("""
      Thu 2028-02-24  388  Remove 2.100 m (12,600 m³)     2.650
      The height allows for the plate's lead of 1.3 mm.
      The safety factor must be at least 1.50. The plan uses 28,500 of 30,000 m³ of sand.
      """)
  })
}

test "a top-up that's short of sand doesn't go on, and no fill comes off" with scenarios {
  with_tool(() => {
    verdict = "The fill can't be levelled to 4.200 m on Tue 2027-08-17."
    expect_levelling(example, "4.2", 93, verdict, """
      Tue 2027-08-17  197  Leave as it is          4.750
      The top-up of 0.315 m can't go on: it needs 390 m³ more sand than there is.
      The safety factor must be at least 1.50. The plan uses 28,500 of 30,000 m³ of sand.
      """)
  })
}

// The clay's 27.56 kPa gives 5.670 m of fill a safety factor of 1.38.
test "nobody is sent for a top-up's sand without hearing that it's unsafe" with scenarios {
  with_tool(() => {
    verdict = "The fill can't be levelled to 5.000 m on Tue 2027-08-17."
    expect_levelling(example.replace("30000", "34019.95"), "5", 70, verdict, """
      Tue 2027-08-17  197  Leave as it is          4.750
      The top-up of 0.920 m can't go on: it needs 0.05 m³ more sand than there is.
      The top-up of 0.920 m can't go on: it would have a safety factor of 1.38.
      The safety factor must be at least 1.50. The plan uses 28,500 of 34,019.95 m³ of sand.
      """)
  })
}

// The 4.778 m that's needed weighs 86.004 kPa.
test "a top-up that's held back still has its warning and its allowances" with scenarios {
  with_tool(() => {
    input = with_record(example.replace("30000", "28600"), """
      \{"today": "2027-08-20",
        "lift_dates": ["2027-02-01", "2027-03-01", "2027-05-02", "2027-06-17", "2027-07-10"],
        "plate": [\{"date": "2027-08-15", "settled_mm": 705}]}
      """)
    result = with_level(input, "4.05")
    expect result.exit_code == 0
    expect result.stdout.contains("""
      The fill can't be levelled to 4.050 m on Sat 2027-08-21.
      The settlement target of 650.0 mm is reached on Sun 2027-08-15.
      Warning: the final load of 70.00 kPa is lighter than the 86.01 kPa of fill that the level needs.
      Warning: lift 5 went on with a safety factor of 1.46, below 1.50.
      """)
    expect result.stdout.contains("""
      Sat 2027-08-21  201  Leave as it is            4.750
      The height allows for the plate's lead of 53.8 mm.
      The height allows for 664.1 mm settled and 10.1 mm to come on Sat 2027-08-21.
      The top-up of 0.028 m can't go on: it needs 68 m³ more sand than there is.
      The safety factor must be at least 1.50. The plan uses 28,500 of 28,600 m³ of sand.
      """)
  })
}

test "with no removal date, a finished level changes nothing" with scenarios {
  with_tool(() => {
    input = example.replace("2028-03-31", "2027-07-31")
    result = with_level(input, "2")
    expect result.exit_code == 1 and result == run_command("-", input: input)
  })
}

test "a finished level below the ground is refused by name" with scenarios {
  with_tool(() => {
    expect with_level(example, "-0.5") == CommandResult {
      exit_code: 2,
      stderr: "preload: \"finished_level_m\": must be from 0 to 1000\n",
    }
  })
}

fn expect_plan_is_printed(given: site.Site) {
  planned = plan.make(given)
  with_tool(() => {
    result = run_command("-", input: json.encode(given))
    expect result.exit_code == if planned.removal is none { 1 } else { 0 }
    expect result.stderr == ""
    expect_report_of(given, planned, result.stdout)
  })
}

test "any site's printed calendar and exit code are its plan's" (sample: SampleSite)
    with scenarios {
  expect_plan_is_printed(sample.site())
}

test "so are those of any site with a record" (sample: SampleRecord) with scenarios {
  expect_plan_is_printed(sample.site())
}

test "bad input exits with 2, and prints no plan" with scenarios {
  with_tool(() => {
    expect run_command("x")
      == CommandResult { exit_code: 2, stderr: "preload: \"x\": no such file or folder\n" }
    expect run_command("-", input: example.replace(`"area_m2": 6000,`, ""))
      == CommandResult { exit_code: 2, stderr: "preload: \"fill.area_m2\": is needed\n" }
    expect run_command("").exit_code == 2
  })
}

test "drains whose smear zones touch exit with 2, and print no plan" with scenarios {
  result = run_on_json(example.replace(`"spacing_m": 1.2`, `"spacing_m": 0.12`))
  expect result.exit_code == 2 and result.stdout == "" and result.stderr.contains("smear")
}

test "an unknown field is refused by name, wherever it is" with scenarios {
  (beside, name, path) = each(
    ("target_settlement_mm", "comment", "comment"),
    ("drainage", "মন্তব্য", "soil.মন্তব্য"),
    ("ch_m2_per_year", "ch", "soil.layers[1].ch"),
    ("pattern", "maker", "soil.drains.maker"),
    ("area_m2", "area", "fill.area"),
    ("deadline", "holiday", "calendar.holiday"),
    ("today", "readings", "record.readings"),
    ("settled_mm", "read by", "record.plate[0].read by"),
  )
  with_tool(() => {
    input = with_record(example, """
      \{"today": "2027-02-01", "lift_dates": [],
        "plate": [\{"date": "2027-02-01", "settled_mm": 0}]}
      """)
    result = run_command("-", input: input.replace("\"{beside}\"", "\"{name}\": 3, \"{beside}\""))
    expect result.exit_code == 2 and result.stdout == ""
    expect result.stderr.starts_with("preload: \"{path}\": line ")
    expect result.stderr.contains("isn't allowed here")
  })
}

test "an unknown field's name can't send commands to the terminal" with scenarios {
  with_tool(() => {
    result = run_command("-", input: example.replace("area_m2", each(`x\u001b[2J`, "x\u{9b}2J")))
    expect result.exit_code == 2 and result.stderr.starts_with(`preload: "fill.x`)
    expect not result.stderr.trim().chars.any(char => char.is_unsafe_to_print())
  })
}

test "a reader that goes away ends the tool with 141" with scenarios {
  with_tool(() => {
    process = start_command("site.json")
    process.close_output()
    expect process.wait_for_exit(1m) == 141
  })
}
